import ../payroll/money { Usd }
import ../test_helpers/fixtures { lopsided_books }
import ./reading { read_draft }

fn revised_by(draft: Str, has_only_changes: Bool) -> List<(Text, Int, Usd)> {
  revised(lopsided_books(), read_draft(draft), has_only_changes).employees
    .map(it => (it.name, it.checks.size, it.drafted("1")))
}

test "a revised draft replaces every statement, and everyone keeps their stubs" {
  expect revised_by("Employee ID,2,1\n4,0,40\n2,0,20", false)
    == [("4", 0, 40), ("Bo", 2, 20), ("Ann", 1, 0)]
}

test "one that has only the changes leaves the others' statements as they were" {
  expect revised_by("Employee ID,2,1\n4,0,40\n1,0,0", true)
    == [("Ann", 1, 0), ("3", 0, 30), ("4", 0, 40), ("Bo", 2, 0)]
}

fn mismatch_with(ids: [Text]) -> Text? {
  box_mismatch(lopsided_books().boxes, ids.map(id => Box { id, title: "Retitled" }))
}

test "a revised draft needs the same boxes, in any order" {
  needs = "A revised draft needs the same boxes, but"
  expect mismatch_with(["2", "1"]) is none
  expect mismatch_with(["2"]) == "{needs} box 1 is missing."
  expect mismatch_with(["1", "2", "5"]) == "{needs} box 5 is added."
  expect mismatch_with(["3", "12D"])
    == "{needs} boxes 3 and 12D are added and boxes 1 and 2 are missing."
}
