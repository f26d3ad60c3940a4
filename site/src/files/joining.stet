// Puts stubs and a draft together as books, and takes books apart again.
import ../payroll/books { Books, Employee }
import ./reading { Draft, Stubs }

// Someone who's in only one of the files is kept, since that's a difference to explain too.
pub fn join(company: Str, year: Int, stubs: Stubs, draft: Draft) -> Books {
  spec are_listed_once =
    stubs.employees.all_distinct(it => it.id) and draft.employees.all_distinct(it => it.id)

  claim result.year == year and result.codes == stubs.codes and result.boxes == draft.boxes
  claim result.employees.all_distinct(employee => employee.id)

  // Everyone keeps their own checks and their own figures, and nobody gets anyone else's.
  claim if are_listed_once {
    every paid in stubs.employees {
      any it in result.employees { it.id == paid.id and it.checks == paid.checks }
    }
  }

  claim if are_listed_once {
    every drafted in draft.employees {
      any it in result.employees { it.id == drafted.id and it.draft == drafted.draft }
    }
  }

  claim every employee in result.employees { is_from(employee, stubs, draft) }

  var employees = Map.of(draft.employees, employee => (employee.id, employee))
  for at, paid in stubs.employees {
    invariant every id, employee in employees {
      employee.id == id and is_from(employee, stubs, draft)
    }

    invariant if are_listed_once {
      every done in stubs.employees[..at] {
        employees.get(done.id) is some(it) and it.checks == done.checks
      }
    }

    invariant if are_listed_once {
      every drafted in draft.employees {
        employees.get(drafted.id) is some(it) and it.draft == drafted.draft
      }
    }

    edit employee = employees.get_or_insert(paid.id, Employee { ..paid, checks: [] })
    employee.checks = paid.checks
    if employee.name == employee.id { employee.name = paid.name }
  }

  var stub_names = copy stubs.names
  stub_names.retain((id, names) => names != [employees[id].name])
  Books {
    company,
    year,
    codes: stubs.codes,
    boxes: draft.boxes,
    employees: employees.values(),
    stub_names,
  }
}

pub spec fn is_from(employee: Employee, stubs: Stubs, draft: Draft) -> Bool {
  namesakes = (stubs.employees + draft.employees).filter(it => it.id == employee.id)
  namesakes.any(it => it.checks == employee.checks)
    and namesakes.any(it => it.draft == employee.draft)
}

pub fn stubs_of(books: Books) -> Stubs {
  claim are_stubs_of(result, books)
  claim if books.employees.all_distinct(it => it.id) { result.employees.all_distinct(it => it.id) }

  paid = books.employees.filter(employee => not employee.checks.is_empty())
  Stubs {
    codes: books.codes,
    employees: paid.map(it => Employee { ..it, draft: Map() }),
    names: Map.of(paid, it => (it.id, books.stub_names.get(it.id) else [it.name].list())),
  }
}

pub spec fn are_stubs_of(stubs: Stubs, books: Books) -> Bool {
  (every paid in stubs.employees {
    any it in books.employees { it.id == paid.id and it.checks == paid.checks }
  })
    and every it in books.employees {
      it.checks.is_empty() or any paid in stubs.employees { paid.id == it.id }
    }
}

pub fn draft_of(books: Books) -> Draft {
  drafted = books.employees.filter(employee => not employee.draft.is_empty())
  Draft { boxes: books.boxes, employees: drafted.map(it => Employee { ..it, checks: [] }) }
}
