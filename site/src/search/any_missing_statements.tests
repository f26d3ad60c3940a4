// Years in which anyone may be missing from the draft.
import ../payroll/basis { Basis }
import ../payroll/faults { Count }
import ../payroll/statement { statements_of }
import ../payroll/wording
import ../test_helpers/drawn_years { Year, drawn_rules, ids }
import ../test_helpers/fixtures { findings_in }

fn missing_in(year: Year) -> List<Text> {
  people = year.people()
  List
    .filled_by(ids.size, who => who)
    .filter(who => people[who].drafted() == [0, 0, 0] and people[who].figures([]) != [0, 0, 0])
    .map(who => ids[who])
}

// What she may already have accepted about Ann. Neither need be true.
type Earlier = by_hand(box: u8) | miscount(pick: u8, count: Count)

test "just those whose statement is missing have that cause, which explains all their boxes" (
  year: Year,
  earlier: Earlier?,
  seed: u8,
) {
  books = year.books(seed)
  ann = books.employees.first_where(it => it.id == "Ann") else panic("she has a check")
  var basis = Basis { rules: drawn_rules() }
  match earlier {
    some(:by_hand(box)) => basis = basis.with_fault([:slip("Ann", books.boxes[box % 3].id, -7)])
    some(:miscount(pick, count)) => {
      basis = basis.with_fault([:recount("Ann", ann.checks[pick % ann.checks.size].id, count)])
    }
    none => {}
  }

  (before, findings) = (statements_of(books, basis), findings_in(books, basis))
  for at, employee in books.employees {
    told = findings.filter(it => {
      wording.title(books, it.cause) == "{employee.id} was left out of the draft"
    })

    expect told.size == Int(missing_in(year).has(employee.id) and before[at].status() == :open)
    for finding in told {
      expect finding.impacts.map(it => (it.employee, it.outcome)) == [(at, :fixed)]
    }
  }
}

test "no pay code is blamed for missing statements alone" (year: Year, seed: u8) {
  (books, missing, basis) = (year.books(seed), missing_in(year), Basis { rules: drawn_rules() })
  (statements, findings) = (statements_of(books, basis), findings_in(books, basis))
  others = List.filled_by(statements.size, at => at).filter(at => {
    statements[at].status() == :open and not missing.has(books.employees[at].id)
  })

  // A code may be on a check that only counts with another cause.
  supposed = [basis].list() + findings.map(it => basis.with_fault(it.cause.changes))
  for finding in findings.filter(it => it.cause.kind is :pay_code | :own_pay_code) {
    expect not finding.cause.changes.any(it => it is :for_one(id, _) and missing.has(id))
    expect supposed.any(without => {
      before = statements_of(books, without)
      after = statements_of(books, without.with_fault(finding.cause.changes))
      others.any(at => before[at] != after[at])
    })
  }
}
