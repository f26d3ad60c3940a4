// Guesses which tax year some stubs are for.
import ./reading { Stubs }

// The year in which most of the checks were paid. A tie goes to the earlier year, so that the order
// of the rows plays no part.
pub fn busiest_year(stubs: Stubs) -> Int? {
  var counts = Map<Int, Int>()
  for employee in stubs.employees {
    for check in employee.checks { counts.increment(check.paid_on.year) }
  }

  counts.keys().max_by(year => (counts[year], -year))
}
