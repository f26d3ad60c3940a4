import ../payroll/faults { Fault }
import ../payroll/statement { statements_of }
import ../test_helpers/fixtures { company, person, plain_basis, stub }
import ./finding { Inquiry }
import ./ties { check_findings }

// Each cause that the clues lead to, as its kind and its checks, for a draft that has this figure
// in both boxes.
fn clues_for(checks: List<Check>, drafted: Usd) -> List<(Kind, List<Int>)> {
  ann = person("Ann", checks, drafted, drafted)
  (books, basis) = (company([ann]), plain_basis())
  statements = statements_of(books, basis)
  clues = check_clues(ann, 2026, worksheet(books, ann, basis))
  check_findings(Inquiry { books, basis, statements }, clues).map(finding => {
    ids = finding.cause.changes.filter_map(it => if it is :recount(_, id, _) { id } else { none })
    (finding.cause.kind, ids)
  })
}

// These add up to 1,110 for the year.
fn varied_checks() -> List<Check> {
  [
    stub(1, "2026-01-05", [("Pay", 10)], worked: "2025-12-31"),
    stub(2, "2026-05-05", [("Pay", 100)]),
    stub(3, "2026-06-05", [("Pay", 1000)]),
    stub(4, "2026-07-05", [("Pay", 1)], is_void: true),
    stub(5, "2026-08-05", [("Pay", 2)], is_void: true),
    stub(6, "2027-01-05", [("Pay", 30)], worked: "2026-12-31"),
  ]
}

test "each way of miscounting a check is found" {
  expect clues_for(varied_checks(), 1111) == [(:voided, [4])]
  expect clues_for(varied_checks(), 1113) == [(:voided, [4, 5])]
  expect clues_for(varied_checks(), 1140) == [(:paid_outside_year, [6])]
  expect clues_for(varied_checks(), 1100) == [(:worked_outside_year, [1])]
  expect clues_for(varied_checks(), 1130) == [(:by_work_date, [1, 6])]
  expect clues_for(varied_checks(), 1010) == [(:missing_check, [2])]
  expect clues_for(varied_checks(), 2110) == [(:doubled_check, [3])]
}

test "a check that's a cent off the difference is no clue" {
  expect clues_for(varied_checks(), 1140.01).is_empty()
  expect clues_for(varied_checks(), 1110).is_empty()
}

test "among checks that are all alike, those on a boundary are blamed, or else the latest" {
  checks = [
    stub(1, "2026-05-05", [("Pay", 100)]),
    stub(2, "2026-06-05", [("Pay", 100)]),
    stub(3, "2026-07-05", [("Pay", 100)], is_void: true),
    stub(4, "2027-01-05", [("Pay", 100)], worked: "2026-12-31"),
  ]

  expect clues_for(checks, 300) == [(:voided, [3]), (:paid_outside_year, [4])]
  expect clues_for(checks, 100) == [(:missing_check, [2])]

  // The second look supposes these in turn, so their order mustn't follow the rows' either.
  expect clues_for(checks.reversed(), 300) == [(:voided, [3]), (:paid_outside_year, [4])]
}

test "a check that would spoil one box isn't blamed for another" {
  ann = person("Ann", varied_checks(), 1111, 1110)
  expect check_clues(ann, 2026, worksheet(company([ann]), ann, plain_basis())).is_empty()
}

test "a check that's carried over in one box can still be blamed for another" {
  ann = person("Ann", varied_checks(), 1111, 1111)
  carried = Fault {
    changes: [:recount("Ann", 4, :once)],
    only_in: Set<(Text, Text)>.of([("Ann", "1")]),
  }

  sheet = worksheet(company([ann]), ann, Basis { ..plain_basis(), faults: [carried] })
  voided = Miscount { employee: "Ann", kind: :voided, checks: [ann.checks[3]] }
  expect check_clues(ann, 2026, sheet) == [:alone([voided])]
  expect miscounts_by_boxes(ann, 2026, sheet).keys() == [["3"]]
}
