import ../test_helpers/fixtures { company, person, plain_basis, stub }
import ./cause { Cause }
import ./faults { Change }
import ./review { Entry }

const void_counted: Change = :recount("Ann", 2, :once)
const life_ignored: Change = :for_all(:feed("1", "Life", :ignore))

fn accepting(changes: [Change]) -> Review {
  entries = changes.map(change => Entry.fault(Cause { kind: :proposed, changes: [change] }))
  Review { supplied_rules: plain_basis().rules, entries }
}

// Her box 1 should be 2,010. Her box 3 is right, unless the void is thought to have been counted.
fn ann_with(box_1: Usd) -> Books {
  checks = [
    stub(1, "2026-03-06", [("Pay", 2000), ("Life", 10)]),
    stub(2, "2026-03-20", [("Pay", 1500)], is_void: true),
  ]

  company([person("Ann", checks, box_1, 2010)])
}

fn results(earlier: Usd, accepted: [Change], revised: Usd) -> List<Result> {
  Revision {
    earlier: ann_with(earlier),
    review: accepting(accepted),
    books: ann_with(revised),
  }.comparison().map(row => row.result)
}

test "a listed box is missed, partly made, changed wrongly or made, to the cent" {
  both = [void_counted, life_ignored]
  expect results(3500, both, 3500) == [:missed]
  expect results(3500, both, 2000) == [:partly_made]
  expect results(3500, both, 3510) == [:partly_made]
  expect results(3500, both, 2000.01) == [:changed_wrongly]
  expect results(3500, both, 2009.99) == [:changed_wrongly]
  expect results(3500, both, 2010) == [:made]
}

test "a wrong box that wasn't listed is still unexplained or put right" {
  expect results(3500, [void_counted], each(3500, 3510, 2000)) == [:still_unexplained]
  expect results(3500, [void_counted], 2010) == [:put_right]
}

test "a box that was correct is only compared if it's now wrong, whatever was accepted" {
  expect results(2010, [void_counted], 2010).is_empty()
  expect results(2010, [void_counted], 3510) == [:newly_wrong]
}

test "rows go by result, then alphabetically by ID, then by the earlier draft's boxes" {
  earlier = company([person("b", [], 1, 1), person("E2", [], 0, 0), person("Z", [], 0, 0)])
  revised = company(["Z", "E2", "a", "E10"].map(id => person(id, [], 7, 8)))
  books = Books { ..revised, boxes: revised.boxes.reversed() }
  rows = Revision { earlier, review: accepting([]), books }.comparison()
  expect rows.map(row => "{row.id}/{row.box}").join(" ")
    == "a/1 a/3 E10/1 E10/3 E2/1 E2/3 Z/1 Z/3 b/1 b/3"
}

test "someone who's absent from a draft has zeros in it, and the name from the other" {
  (di, ed) = (person("E4", [], 500, 0), person("E5", [], 0, 60))
  revision = Revision {
    earlier: company([Employee { ..di, name: "Di" }]),
    review: accepting([]),
    books: company([Employee { ..ed, name: "Ed" }]),
  }

  expect revision.comparison()
      .map(row => (row.name, row.box, row.earlier, row.revised, row.correct))
    == [("Ed", "3", 0, 60, 0), ("Di", "1", 500, 0, 0)]
}
