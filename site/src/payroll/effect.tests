import ../test_helpers/fixtures { company, person, plain_basis, stub }
import ./amending { amended }
import ./basis { Basis }
import ./money { Usd }
import ./statement { statements_of }

// The draft leaves Life out of box 1 for Ann, Cy and Di, but not for Bo. Cy's box 3 is wrong too,
// Di's box 1 has a second mistake, and Ed has no Life.
fn outcomes(before: Basis, after: Basis) -> List<Outcome> {
  insured = stub(1, "2026-03-01", [("Pay", 100), ("Life", 10)])
  books = company([
    person("Ann", [insured], 100, 110),
    person("Bo", [insured], 110, 110),
    person("Cy", [insured], 100, 7),
    person("Di", [insured], 99.99, 110),
    person("Ed", [stub(1, "2026-03-01", [("Pay", 100)])], 100, 100),
  ])

  effect(statements_of(books, before), statements_of(books, after)).map(impact => impact.outcome)
}

test "a rule change reports what it breaks beside what it fixes" {
  changed = Basis { rules: amended(plain_basis().rules, [:feed("1", "Life", :ignore)]) }
  expect outcomes(plain_basis(), changed) == [:fixed, :broken, :improved, :shifted, :unchanged]
}

test "an accepted fault doesn't hide what a later rule change breaks" {
  before = plain_basis().with_fault([:for_all(:cap("3", none))])
  after = Basis { ..before, rules: amended(before.rules, [:cap("3", 105)]) }
  expect outcomes(before, after) == [:broken, :broken, :shifted, :broken, :unchanged]
}

test "a statement with one box fixed and another broken is broken" {
  cell = Cell { draft: 5, rebuilt: 5, expected: 5 }
  off = Cell { ..cell, rebuilt: Usd(6), expected: 6 }
  expect outcome_of(Statement { cells: [off, cell] }, Statement { cells: [cell, off] }) == :broken
}
