import ../payroll/basis { Basis }
import ../payroll/statement { statements_of }
import ../sample/larkspur { sample_books, sample_rules }
import ./joining

fn read_back(books: Books, rules: Rules) -> Books {
  draft = statements_csv(books, statements_of(books, Basis { rules }), cell => cell.draft)
  stubs = reading.read_stubs(stubs_csv(books))
  var read = joining.join(books.company, books.year, stubs, reading.read_draft(draft))

  // A check that's read has its line in the file for an id.
  for edit employee in read.employees {
    for i, edit check in employee.checks { check.id = i }
  }

  read
}

test "the sample's files read back as the sample" {
  expect read_back(sample_books(), sample_rules()) == sample_books()
  expect reading.read_rules(rules_csv(sample_books(), sample_rules())) == sample_rules()
}

test "a name that a spreadsheet would run is marked, and it and a negative figure read back" {
  var books = sample_books()
  books.employees[0].name = "=HYPERLINK(\"x\", \"y\")"
  books.employees[0].draft["1"] = -12.34
  expect stubs_csv(books).contains("'=HYPERLINK")
  expect read_back(books, sample_rules()) == books
}
