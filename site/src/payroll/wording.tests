import ../test_helpers/fixtures { company, person, plain_basis, stub }
import ./faults { Change }

fn told(kind: Kind, changes: List<Change>) -> (Text, Text) {
  checks = [
    stub(7, "2026-01-02", [], worked: "2025-12-27"),
    Check { ..stub(8, "2026-05-01", []), number: "" },
  ]

  books = company([person("Ann", checks, 0, 0), person("Bo", checks, 0, 0)])
  cause = Cause { kind, changes }
  (title(books, cause), detail(books, plain_basis().rules, cause))
}

test "a change to the rules is told beside what the rules say now" {
  expect told(:pay_code, [
    :for_all(:feed("3", "Life", :ignore)), :for_all(:feed("1", "Life", :ignore)),
  ]) == ("Life is ignored in boxes 1 and 3", "Your rules say: Life is added to boxes 1 and 3.")
  expect told(:cap, [:for_all(:cap("3", none))])
    == (
      "Box 3 has no yearly cap",
      "Your rules say: Box 3 is capped at $5,000.00. Limits often change, so look up 2026’s.",
    )
}

test "one check is named by number or by date, and several by their dates" {
  expect told(:missing_check, [:recount("Ann", 7, :left_out)]).0 == "Check 7 was left out"
  expect told(:doubled_check, [:recount("Ann", 8, :twice)]).0
    == "Check of May 1, 2026 was counted twice"
  expect told(:voided, [:recount("Ann", 7, :once), :recount("Bo", 7, :once)]).0
    == "2 voided checks dated Jan 2, 2026 were counted"
  expect told(:worked_outside_year, [:recount("Bo", 7, :left_out)])
    == (
      "Pay dated Jan 2, 2026 was left out of 2026",
      "It’s for work through Dec 27, 2025, but wages belong to the year in which they’re paid.",
    )
}

test "a long list of names is cut short" {
  expect some_of([]) == "" and some_of(["A"]) == "A"
  expect some_of(["A", "B", "C", "D"]) == "A, B, C and D"
  expect some_of(["A", "B", "C", "D", "E"]) == "A, B, C and 2 others"
}

test "a long list of pay dates is cut short too, but someone's own checks are all named" {
  checks = List.filled_by(5, i => stub(i + 1, "2026-0{5 - i}-01", [], is_void: true))
  books = company([person("Ann", checks, 0, 0)])
  cause = Cause { kind: :voided, changes: checks.map(it => :recount("Ann", it.id, :once)) }
  expect title(books, cause)
    == "5 voided checks dated Jan 1, 2026, Feb 1, 2026, Mar 1, 2026 and 2 others were counted"
  expect reason(books, cause).given_to("Ann") == "Voided checks 5, 4, 3, 2 and 1 were counted"
}
