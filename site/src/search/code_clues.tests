import ../test_helpers/fixtures { company, person, plain_basis, stub }
import ./worksheet { worksheet }

// By the rules, box 1 is 960 and box 3 is 1,010. The voided check mustn't be in a code's total.
fn clues_for(box_1: Usd, box_3: Usd) -> List<RuleChange> {
  lines: List<(Text, Usd)> = [("Pay", 1000), ("Life", 10), ("401k", 50), ("Gym", 3)]
  checks = [stub(1, "2026-05-05", lines), stub(2, "2026-06-05", lines, is_void: true)]
  ann = person("Ann", checks, box_1, box_3)
  books = Books { ..company([ann]), codes: lines.map(line => line.0) }
  code_clues(books, ann, worksheet(books, ann, plain_basis())).map(clue => clue.change())
}

test "a code that's left out, put in or given the wrong sign is found" {
  expect clues_for(950, 1000) == [:feed("1", "Life", :ignore), :feed("3", "Life", :ignore)]
  expect clues_for(960, 1013) == [:feed("3", "Gym", :add)]
  expect clues_for(1060, 1010) == [:feed("1", "401k", :add)]
}

test "two codes that are wrong together are found" {
  expect clues_for(1000, 1010) == [:feed("1", "Life", :ignore), :feed("1", "401k", :ignore)]
}

test "of two codes that fit, the first column's comes first, whichever check is listed first" {
  checks = [stub(1, "2026-05-05", [("Life", 10)]), stub(2, "2026-06-05", [("Pay", 10)])]
  ann = person("Ann", each(checks.list(), checks.reversed()), 10, 20)
  books = company([ann])
  expect code_clues(books, ann, worksheet(books, ann, plain_basis())).map(clue => clue.code)
    == ["Pay", "Life"]
}

test "a difference that no code accounts for gives no clue" {
  expect clues_for(950.01, 1010).is_empty()
}
