import ../test_helpers/fixtures { lopsided_stubs }
import ./reading { read_stubs }

test "the year is the one with most checks" {
  expect busiest_year(read_stubs(lopsided_stubs)) == 2026
}

test "of two years with as many checks, it's the earlier, though the later is listed first" {
  stubs = read_stubs("Employee ID,Paid on,Pay\n1,2027-01-05,5\n1,2026-12-30,10")
  expect busiest_year(stubs) == 2026
}
