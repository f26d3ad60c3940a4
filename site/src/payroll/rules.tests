import ../test_helpers/fixtures { stub, wages_rule }

test "a box adds and subtracts its codes, and ignores the rest" {
  checks = [
    stub(1, "2026-01-15", [("Pay", 1000.10), ("401k", 50.01), ("Tax", 200)]),
    stub(2, "2026-12-31", [("Pay", 1000.20), ("Life", 0.07)]),
  ]

  expect wages_rule().rebuild(checks, 2026) == 1950.36
  expect wages_rule().rebuild([], 2026) == 0
}

test "a check counts in the year that it's paid, unless it's voided" {
  checks = [
    stub(1, "2025-12-31", [("Pay", 1)]),
    stub(2, "2026-01-02", [("Pay", 10)], worked: "2025-12-27"),
    stub(3, "2026-06-15", [("Pay", 100)], is_void: true),
    stub(4, "2027-01-01", [("Pay", 1000)], worked: "2026-12-26"),
  ]

  expect wages_rule().rebuild(checks, 2026) == 10
}

test "the cap is for the year, and not for each check" {
  rule = Rule { ..wages_rule(), cap: 1000 }
  checks = [stub(1, "2026-03-01", [("Pay", 600)]), stub(2, "2026-04-01", [("Pay", 600)])]
  expect rule.rebuild(checks, 2026) == 1000

  // Pay that's taken back comes out of the excess first, so the box falls by only 100.
  expect rule.rebuild(checks + [stub(3, "2026-05-01", [("Pay", -300)])], 2026) == 900
}
