// Puts stubs and a draft together as books, and says where the files don't fit each other.
import ../payroll/books { Books, Box, Employee, have_same_stubs, person_in }
import ../payroll/money
import ../payroll/rules { Rules }
import ../payroll/uncancelled { uncancelled_checks }
import ../payroll/unfed { unfed_codes }
import ../payroll/wording
import ./names { ids_with_different_names }
import ./reading { Draft, Stubs }

// Someone who's in only one of the files is kept, since that's a difference to explain too.
pub fn join(company: Str, year: Int, stubs: Stubs, draft: Draft) -> Books {
  spec are_listed_once =
    stubs.employees.all_distinct(it => it.id) and draft.employees.all_distinct(it => it.id)

  claim result.year == year and result.codes == stubs.codes and result.boxes == draft.boxes
  claim result.employees.all_distinct(employee => employee.id)

  // Everyone keeps their own checks and their own figures, and nobody gets anyone else's.
  claim if are_listed_once {
    every paid in stubs.employees {
      any it in result.employees { it.id == paid.id and it.checks == paid.checks }
    }
  }

  claim if are_listed_once {
    every drafted in draft.employees {
      any it in result.employees { it.id == drafted.id and it.draft == drafted.draft }
    }
  }

  claim every employee in result.employees { is_from(employee, stubs, draft) }

  var employees = Map.of(draft.employees, employee => (employee.id, employee))
  for at, paid in stubs.employees {
    invariant every id, employee in employees {
      employee.id == id and is_from(employee, stubs, draft)
    }

    invariant if are_listed_once {
      every done in stubs.employees[..at] {
        employees.get(done.id) is some(it) and it.checks == done.checks
      }
    }

    invariant if are_listed_once {
      every drafted in draft.employees {
        employees.get(drafted.id) is some(it) and it.draft == drafted.draft
      }
    }

    edit employee = employees.get_or_insert(paid.id, Employee { ..paid, checks: [] })
    employee.checks = paid.checks
    if employee.name == employee.id { employee.name = paid.name }
  }

  var stub_names = copy stubs.names
  stub_names.retain((id, names) => names != [employees[id].name])
  Books {
    company,
    year,
    codes: stubs.codes,
    boxes: draft.boxes,
    employees: employees.values(),
    stub_names,
  }
}

spec fn is_from(employee: Employee, stubs: Stubs, draft: Draft) -> Bool {
  namesakes = (stubs.employees + draft.employees).filter(it => it.id == employee.id)
  namesakes.any(it => it.checks == employee.checks)
    and namesakes.any(it => it.draft == employee.draft)
}

pub fn stubs_of(books: Books) -> Stubs {
  claim are_stubs_of(result, books)
  claim if books.employees.all_distinct(it => it.id) { result.employees.all_distinct(it => it.id) }

  paid = books.employees.filter(employee => not employee.checks.is_empty())
  Stubs {
    codes: books.codes,
    employees: paid.map(it => Employee { ..it, draft: Map() }),
    names: Map.of(paid, it => (it.id, books.stub_names.get(it.id) else [it.name].list())),
  }
}

spec fn are_stubs_of(stubs: Stubs, books: Books) -> Bool {
  (every paid in stubs.employees {
    any it in books.employees { it.id == paid.id and it.checks == paid.checks }
  })
    and every it in books.employees {
      it.checks.is_empty() or any paid in stubs.employees { paid.id == it.id }
    }
}

pub fn draft_of(books: Books) -> Draft {
  drafted = books.employees.filter(employee => not employee.draft.is_empty())
  Draft { boxes: books.boxes, employees: drafted.map(it => Employee { ..it, checks: [] }) }
}

// The books with a revised draft in place of theirs. If it has only the statements that changed,
// everyone else keeps the one that they had.
pub fn revised(books: Books, draft: Draft, has_only_changes: Bool) -> Books {
  spec are_well_formed = books.employees.all_distinct(it => it.id)
    and draft.employees.all_distinct(it => it.id)
    and draft.employees.all(it => it.checks.is_empty())

  claim result.boxes == draft.boxes and result.employees.all_distinct(it => it.id)
  claim if are_well_formed { have_same_stubs(result, books) }

  earlier = if has_only_changes { draft_of(books).employees } else { [] }
  prove earlier.all(it => it.checks.is_empty())
  employees = Map.of(earlier + draft.employees, it => (it.id, it)).values()
  (stubs, whole) = (stubs_of(books), Draft { ..draft, employees })
  joined = join(books.company, books.year, stubs, whole)
  prove whole.employees.all_distinct(it => it.id)
  prove if are_well_formed { whole.employees.all(it => it.checks.is_empty()) }
  prove if are_well_formed { stubs.employees.all_distinct(it => it.id) }
  prove every id: Text {
    if are_well_formed { person_in(joined, id).checks == person_in(books, id).checks }
  } by {
    checks_are_kept(books, stubs, whole, joined, id)
  }

  joined
}

proof fn checks_are_kept(books: Books, stubs: Stubs, draft: Draft, joined: Books, id: Text) {
  require books.employees.all_distinct(it => it.id) and joined.employees.all_distinct(it => it.id)
  require are_stubs_of(stubs, books) and draft.employees.all(it => it.checks.is_empty())
  require every employee in joined.employees { is_from(employee, stubs, draft) }
  require every paid in stubs.employees {
    any it in joined.employees { it.id == paid.id and it.checks == paid.checks }
  }

  claim person_in(joined, id).checks == person_in(books, id).checks
}

// Why a draft with these boxes can't be a revision of the earlier one, or none if it can.
pub fn box_mismatch(earlier: [Box], boxes: [Box]) -> Text? {
  (before, after) = (earlier.map(box => box.id), boxes.map(box => box.id))
  differences = [
    (after.filter(id => not before.has(id)), "added"),
    (before.filter(id => not after.has(id)), "missing"),
  ]

  said = differences
    .filter(((ids, _)) => not ids.is_empty())
    .map(
      ((ids, how)) => "{wording.boxes_named(ids)} {if ids.size == 1 { "is" } else { "are" }} {how}"
    )
  if said.is_empty() { return none }
  "A revised draft needs the same boxes, but {said.join(" and ")}."
}

// The year in which most of the checks were paid. A tie goes to the earlier year, so that the order
// of the rows plays no part.
pub fn busiest_year(stubs: Stubs) -> Int? {
  var counts = Map<Int, Int>()
  for employee in stubs.employees {
    for check in employee.checks { counts.increment(check.paid_on.year) }
  }

  counts.keys().max_by(year => (counts[year], -year))
}

// None of these stops a year from being opened, but each is likely to be a mistake in a file.
pub fn warnings(books: Books, rules: Rules) -> List<Text> {
  boxes = books.boxes.map(box => box.id)
  ruled_codes = Set.of(rules.boxes.values().flat_map(rule => rule.feeds.keys()))
  oddities: List<(Text, List<Text>)> = [
    ("Paid, but not in the draft", books.labels_where(it => it.draft.is_empty())),
    (
      "In the draft, but not paid in {books.year}",
      books.labels_where(it => {
        not it.draft.is_empty() and not it.checks.any(check => check.belongs_in(books.year))
      }),
    ),
    ("IDs with different names", ids_with_different_names(books)),
    ("Boxes that have no rule", boxes.filter(box => rules.for_box(box).feeds.is_empty())),
    (
      "Boxes in the rules, but not in the draft",
      rules.boxes.keys().filter(box => not boxes.has(box)),
    ),
    (
      "Codes in the rules, but not on the stubs",
      ruled_codes.keys().filter(code => not books.codes.has(code)),
    ),
  ]

  var found = oddities
    .filter(((_, names)) => not names.is_empty())
    .map(((what, names)) => "{what}: {wording.some_of(names)}.")
  if void_warning(books) is some(warning) { found.push(warning) }
  if unfed_warning(books, rules) is some(warning) { found.push(warning) }
  found
}

// This list is never shortened, since any check on it may be pay that was never made.
fn void_warning(books: Books) -> Text? {
  labels = books.labels()
  checks = uncancelled_checks(books).map(it => "{it.check.number} ({labels[it.employee]})")
  if checks.is_empty() { return none }
  "Checks that still count, though also listed as Void: {wording.listed(checks)}."
}

// This list is never shortened, since any code on it may leave a statement short.
pub fn unfed_warning(books: Books, rules: Rules) -> Text? {
  codes = unfed_codes(books, rules).map(it => "{it.code} {money.dollars(it.total)}")
  if codes.is_empty() { return none }
  "Pay codes that feed no box: {wording.listed(codes)}."
}
