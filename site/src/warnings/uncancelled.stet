// A Void row that cancels nothing can't be told from the void of a check that was then reissued. So
// the Paid row counts, and a draft that counted it matches.
import text_search
import ../payroll/books { Books, Check, Employee }

// `employee` is a position in the books.
pub data Uncancelled { employee: Int, check: Check }

// The checks that count in the tax year although they're also listed as Void, by ID and pay date.
pub fn uncancelled_checks(books: Books) -> List<Uncancelled> {
  // None is left out, and no other is named.
  claim every at, employee in books.employees {
    every check in employee.checks {
      if counts_though_void(check, employee, books.year) {
        result.has(Uncancelled { employee: at, check })
      }
    }
  }

  claim every it in result {
    books.employees.get(it.employee) is some(employee)
      and employee.checks.has(it.check)
      and counts_though_void(it.check, employee, books.year)
  }

  var found = List<Uncancelled>()
  for at, employee in books.employees {
    for check in employee.checks {
      if not check.belongs_in(books.year) or check.number == "" { continue }
      if employee.checks.any(other => other.is_void and other.number == check.number) {
        found.push(Uncancelled { employee: at, check })
      }
    }
  }

  found.sorted_by(it => {
    id = books.employees[it.employee].id
    (text_search.fold(id), Text(id), it.check.order())
  })
}

spec fn counts_though_void(check: Check, employee: Employee, year: Int) -> Bool {
  not check.is_void
    and check.paid_on.year == year
    and check.number != ""
    and any voided in employee.checks { voided.is_void and voided.number == check.number }
}
