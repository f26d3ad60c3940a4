import ../test_helpers/fixtures { company, person, plain_basis, stub }
import ./cause { Cause }
import ./faults { Change }
import ./statement { statements_of }

// Each correction as its box's position, its new figure and its reasons.
fn corrections_for(box_1: Usd, box_3: Usd, changes: [Change]) -> List<(Int, Usd, List<Int>)> {
  checks = [
    stub(1, "2026-03-01", [("Pay", 4900)]),
    stub(2, "2026-04-01", [("Pay", 200)], is_void: true),
    stub(3, "2027-01-04", [("Pay", 300)]),
  ]

  books = company([person("Ann", checks, box_1, box_3)])
  entries = changes.map(change => review.Entry.fault(Cause { kind: :voided, changes: [change] }))
  accepted = Review { supplied_rules: plain_basis().rules, entries }
  corrections(books, accepted, statements_of(books, accepted.basis()))
    .map(it => (it.box, corrected(it.cell), it.reasons))
}

test "a correction names the entries that move its figure, even behind a cap, and no others" {
  changes: List<Change> = [
    :recount("Ann", 2, :once),
    :for_all(:feed("1", "Life", :ignore)),
    :recount("Ann", 3, :once),
  ]

  expect corrections_for(5400, 5000, changes) == [(0, 4900, [0, 2]), (1, 4900, [0, 2])]
}

test "a box that's only partly explained isn't corrected" {
  expect corrections_for(5400, 5000, [:recount("Ann", 2, :once)]) == [(1, 4900, [0])]
}

// Ann is over the cap without either code, and under it without both. So no entry moves box 3
// alone, and each has a twin that covers for it.
test "a correction has reasons even when no one entry makes the difference" {
  checks = [stub(1, "2026-03-01", [("Pay", 5200), ("Life", 5100)])]
  books = company([person("Ann", checks, 10300, 0)])
  entries = ["Pay", "Life", "Pay", "Life"].map(code => {
    review.Entry.fault(cause.for_everyone(:proposed, [:feed("3", code, :ignore)]))
  })

  accepted = Review { supplied_rules: plain_basis().rules, entries }
  listed = corrections(books, accepted, statements_of(books, accepted.basis()))
  expect listed.map(it => (it.box, it.reasons)) == [(1, [0, 1, 2, 3])]
}
