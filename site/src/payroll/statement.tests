import ../test_helpers/fixtures { company, person, plain_basis, stub }

fn ann() -> Employee {
  checks = [
    stub(1, "2026-03-01", [("Pay", 3000), ("Life", 10), ("401k", 100)]),
    stub(2, "2026-04-01", [("Pay", 2500)], is_void: true),
  ]

  person("Ann", checks, 5410, 5000)
}

fn expected_with(changes: [Change]) -> List<Usd> {
  statement = statement_of(company([ann()]), ann(), plain_basis().with_fault(changes))
  expect statement.cells.map(cell => cell.rebuilt) == [2910, 3010]
  statement.cells.map(cell => cell.expected)
}

test "each kind of change changes what's expected, and never what's rebuilt" {
  expect expected_with([]) == [2910, 3010]
  expect expected_with([:for_all(:feed("1", "401k", :ignore))]) == [3010, 3010]
  expect expected_with([:for_one("Ann", :feed("3", "Life", :subtract))]) == [2910, 2990]
  expect expected_with([:for_all(:cap("1", 2000))]) == [2000, 3010]
  expect expected_with([:recount("Ann", 1, :left_out)]) == [0, 0]
  expect expected_with([:slip("Ann", "3", 0.09)]) == [2910, 3010.09]
}

test "a check that's counted by mistake is still under the one yearly cap" {
  expect expected_with([:recount("Ann", 2, :once)]) == [5410, 5000]
  expect expected_with([:recount("Ann", 1, :twice)]) == [5820, 5000]
}

test "a draft's own cap is for the year too, the later of two holds, and a slip comes after it" {
  both_checks = Change.recount("Ann", 2, :once)
  expect expected_with([both_checks, :for_one("Ann", :cap("3", 4000))]) == [5410, 4000]
  expect expected_with([:for_one("Ann", :cap("3", 4000)), both_checks, :for_all(:cap("3", none))])
    == [5410, 5510]
  expect expected_with([:slip("Ann", "3", 0.09), both_checks]) == [5410, 5000.09]
}

test "changes for someone else make no difference" {
  expect expected_with([:recount("Bo", 2, :once), :slip("Bo", "1", 5)]) == [2910, 3010]
  expect expected_with([:for_one("Bo", :cap("1", 0))]) == [2910, 3010]
}

test "a statement is explained only when every box is, to the cent" {
  books = company([ann()])
  voided = plain_basis().with_fault([:recount("Ann", 2, :once)])
  expect statement_of(books, ann(), plain_basis()).status() == :open
  expect statement_of(books, ann(), voided).status() == :explained
  expect statement_of(books, ann(), voided.with_fault([:slip("Ann", "3", 0.01)])).status() == :open
}

test "a second slip in a box closes what the first left open" {
  first = plain_basis().with_fault([:slip("Ann", "1", 100)])
  second = first.with_fault([first.slip("Ann", "1", cell_of(ann(), "1", 2026, first).gap())])
  expect cell_of(ann(), "1", 2026, second).status() == :explained
}
