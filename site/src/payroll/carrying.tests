import ../test_helpers/fixtures { company, person, plain_basis, stub }
import ./cause { Cause }
import ./corrections { corrections }
import ./faults { Change }
import ./money { Usd }
import ./statement { statements_of }

// Box 3 is capped at 5,000. Checks 2 and 3 are voided, and for 100 each.
fn ann_with(pay: Usd, life: Usd, box_1: Usd, box_3: Usd) -> Books {
  checks = [
    stub(1, "2026-03-06", [("Pay", pay), ("Life", life)]),
    stub(2, "2026-03-20", [("Pay", 100)], is_void: true),
    stub(3, "2026-04-03", [("Pay", 100)], is_void: true),
  ]

  company([person("Ann", checks, box_1, box_3)])
}

// The changes that stay on the list, and then each figure to change as its box and its reasons.
fn left_after(
  earlier: Books,
  accepted: [Change],
  books: Books,
) -> (List<Change>, List<(Int, List<Int>)>) {
  entries = accepted.map(change => Entry.fault(Cause { kind: :proposed, changes: [change] }))
  sent = Review { supplied_rules: plain_basis().rules, entries }
  review = carried_over(Revision { earlier, review: sent, books })
  listed = corrections(books, review, statements_of(books, review.basis()))
  (review.basis().faults.flat_map(it => it.changes), listed.map(it => (it.box, it.reasons)))
}

test "if several reasons explain a partly made box, it keeps the earliest accepted" {
  (first, second) = (Change.recount("Ann", 3, :once), Change.recount("Ann", 2, :once))
  expect left_after(ann_with(1000, 0, 1200, 1200), [first, second], ann_with(1000, 0, 1100, 1000))
    == ([first], [(0, [0])])
}

test "a cause leaves if it moves nothing in the boxes that keep it" {
  (voided, slip) = (Change.recount("Ann", 2, :once), Change.slip("Ann", "3", 9))
  expect left_after(ann_with(6000, 0, 6100, 5009), [voided, slip], ann_with(6000, 0, 6000, 5009))
    == ([slip], [(1, [0])])
}

// She's over the cap without either code, and under it without both.
test "causes that cover for each other don't all leave, and take a missed correction with them" {
  twice = ["Pay", "Life", "Pay", "Life"].map(code => Change.for_all(:feed("3", code, :ignore)))
  books = ann_with(5200, 5100, 10300, 0)
  expect left_after(books, twice, books) == (twice[..2], [(1, [0, 1])])
}
