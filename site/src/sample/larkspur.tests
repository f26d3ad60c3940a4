import ../payroll/basis { Basis }
import ../payroll/statement { statements_of }

test "the sample's draft is right for five people" {
  books = sample_books()
  var matching = List<Text>()
  for i, statement in statements_of(books, Basis { rules: sample_rules() }) {
    if statement.status() == :matches { matching.push(books.employees[i].name) }
  }

  expect matching
    == ["Carmen Ruiz", "Elsie Thornton", "Jonah Whitfield", "Noor Siddiqui", "Otis Freeman"]
}

test "Social Security tax stops at the wage base" {
  tax = sample_books().employees[0].drafted("4")
  expect (tax - 11_439).abs() <= 0.12  // Each of the checks rounds its own tax.
}
