import ../test_helpers/fixtures { lopsided_books }

test "everyone in either file is in the books" {
  expect lopsided_books().employees.map(it => (it.name, it.checks.size, it.drafted("1")))
    == [("Ann", 1, 10), ("3", 0, 30), ("Bo", 2, 0)]
}

test "books come apart and go back together" {
  books = lopsided_books()
  expect join("Tiny Co", 2026, stubs_of(books), draft_of(books)) == books
}
