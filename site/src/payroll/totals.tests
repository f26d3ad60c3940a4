import ../sample/larkspur { sample_books, sample_rules }
import ../test_helpers/fixtures { company, person, plain_basis, stub }
import ./books { Employee }

// Box 1 has no cap, and box 3's is 5,000.
fn totals_for(employees: List<Employee>) -> List<Total> {
  totals_of(company(employees), plain_basis().rules)
}

fn paid(name: Str, pay: [(Text, Usd)]) -> Employee {
  person(name, List.filled_by(pay.size, i => stub(i, pay[i].0, [("Pay", pay[i].1)])), 0, 0)
}

test "the first and last day of each quarter are in it, and other years are in none" {
  ann = paid("Ann", [
    ("2025-12-31", 1000), ("2026-01-01", 0.01), ("2026-03-31", 0.02), ("2026-04-01", 0.04),
    ("2026-06-30", 0.08), ("2026-07-01", 0.16), ("2026-09-30", 0.32), ("2026-10-01", 0.64),
    ("2026-12-31", 1.28), ("2027-01-01", 2000), ("9999-05-01", 4000),
  ])

  expect totals_for([ann])[0].quarters == [0.03, 0.12, 0.48, 1.92]
}

test "a check goes by the day it was paid, and a voided one is in no quarter" {
  checks: List<Check> = [
    stub(0, "2026-04-01", [("Pay", 100), ("401k", 5)], worked: "2026-03-27"),
    stub(1, "2026-08-01", [("Pay", 700)], is_void: true),
  ]

  expect totals_for([person("Ann", checks, 0, 0)]).map(total => total.quarters)
    == [[0, 95, 0, 0], [0, 100, 0, 0]]
}

test "each employee's cap is used up once, from the start of the year" {
  ann = paid("Ann", [
    ("2026-11-01", 3000), ("2026-08-01", 3000), ("2026-05-01", 3000), ("2026-02-01", 3000),
  ])

  bob = paid("Bob", [("2026-08-01", 4999.99), ("2026-11-01", 10)])
  expect totals_for([ann])[1].quarters == [3000, 2000, 0, 0]
  expect totals_for([ann, bob])[1].quarters == [3000, 2000, 4999.99, 0.01]
}

test "pay that's taken back lowers a capped box only once it's below the cap" {
  ann = paid("Ann", [
    ("2026-02-01", 6000), ("2026-05-01", -400), ("2026-08-01", -900), ("2026-11-01", 1000),
  ])

  expect totals_for([ann]).map(total => total.quarters)
    == [[6000, -400, -900, 1000], [5000, 0, -300, 300]]
}

test "with nobody in the books, every figure is zero" {
  expect totals_for([]).map(it => it.quarters + [it.year(), it.draft, it.difference()])
    == List.filled(2, List.filled(7, Usd(0)))
}

test "the sample's totals" {
  totals = totals_of(sample_books(), sample_rules())
  (wages, deferrals) = (totals[0], totals[6])
  expect wages.quarters == [356_909.32, 357_500.78, 356_946.05, 377_944.02]
  expect [wages.year(), wages.draft, wages.difference()] == [1_449_300.17, 1_456_345.05, 7044.88]
  expect deferrals.box.id == "12D" and deferrals.year() == 88_864.08
  expect deferrals.difference() == 126.50
}
