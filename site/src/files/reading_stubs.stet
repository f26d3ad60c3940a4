part of reading

data StubColumns { id: Int, paid: Int, name: Int?, number: Int?, worked: Int?, status: Int? }

// One row of the stubs. `id` and `name` are the employee's.
data Listing { id: Text, name: Text, check: Check }

// There's a row for each check or reversal. Any column that isn't a known one is a pay code.
pub fn read_stubs(text: Str) -> Stubs {
  file = sheet.read(text, id_heading)
  at = StubColumns {
    id: file.required_column(id_heading),
    paid: file.required_column(paid_heading),
    name: file.column(name_heading),
    number: file.column(number_heading),
    worked: file.column(worked_heading),
    status: file.column(status_heading),
  }

  code_columns = file.other_columns([at.id, at.paid, at.name, at.number, at.worked, at.status])
  if code_columns.is_empty() or file.rows.is_empty() {
    fail Problem { message: "There has to be at least one check, and a column for each pay code." }
  }

  listings = file.rows.map(row => listing_in(row, file, at, code_columns))
  Stubs {
    codes: code_columns.map(i => file.headings[i]),
    names: names_by_id(listings),
    employees: settled(by_employee(listings)),
  }
}

fn names_by_id(listings: [Listing]) -> Map<Text, List<Text>> {
  var names = Map<Text, List<Text>>()
  for listing in listings {
    edit known = names.get_or_insert(listing.id, [])
    if not known.has(listing.name) { known.push(listing.name) }
  }

  names
}

fn listing_in(row: Row, file: Sheet, at: StubColumns, code_columns: [Int]) -> Listing {
  claim if succeeds {
    result.id == row.text(at.id) and is_headed_by(result.check, row, at)
  }

  claim if succeeds { are_lines_of(result.check.lines, row, file, code_columns) }

  named = employee_in(row, at.id, at.name)
  Listing {
    id: named.id,
    name: named.name,
    check: check_in(row, at, lines_in(row, file, code_columns)),
  }
}

fn by_employee(take listings: List<Listing>) -> List<Employee> {
  // Nobody is left out or there twice, and each has all their own checks, and no others.
  claim result.all_distinct(employee => employee.id)
  claim every listing in old listings {
    any employee in result { employee.id == listing.id }
  }

  claim every employee in result {
    employee.checks == checks_for(employee.id, old listings) and employee.draft.is_empty()
  }

  var employees = Map<Text, Employee>()
  for at, listing in take listings {
    invariant every done in (old listings)[..at] { employees.has(done.id) }
    invariant every id, it in employees {
      it.id == id and it.draft.is_empty() and it.checks == checks_for(id, (old listings)[..at])
    }

    Listing { id, name, check } = take listing
    employees.get_or_insert(id, Employee { id, name, checks: [], draft: Map() }).checks.push(check)
  }

  employees.values()
}

spec fn checks_for(id: Str, listings: [Listing]) -> [Check] {
  listings.filter(listing => listing.id == id).map(listing => listing.check)
}

// The check has the row's line, number, status and pay date.
spec fn is_headed_by(check: Check, row: Row, at: StubColumns) -> Bool {
  opaque
  status = row.text(at.status).bytes.lower_ascii()
  check.id == row.line
    and check.number == row.text(at.number)
    and check.is_void == (status == "void" or status == "voided")
    and row.date(at.paid) returns paid_on
    and check.paid_on == paid_on
}

// There's a line for each code whose cell isn't zero, with just the amount in that cell.
spec fn are_lines_of(lines: [Line], row: Row, file: Sheet, code_columns: [Int]) -> Bool {
  opaque
  paid = code_columns.filter(column => not row.holds(column, 0))
  lines.size == paid.size and every i, column in paid {
    file.headings.get(column) == lines[i].code and row.holds(column, lines[i].amount)
  }
}

fn lines_in(row: Row, file: Sheet, code_columns: [Int]) -> List<Line> {
  claim if succeeds { are_lines_of(result, row, file, code_columns) }

  var lines = List<Line>()
  for column in code_columns {
    amount = row.amount(column)
    if amount != 0 { lines.push(Line { code: file.headings[column], amount }) }
  }

  lines
}

// Voids come first, since one may cancel either of two rows that would otherwise be repeats. A
// check's id is its line in the file.
fn settled(take employees: List<Employee>) -> List<Employee> {
  claim if succeeds { result.size == (old employees).size }
  claim if succeeds {
    every i, listed in old employees {
      cancel_by_reversals(listed.checks) returns checks
        and result[i] == Employee { ..listed, checks: cancel_by_voided_checks(checks) }
    }
  }

  for edit employee in employees {
    checks = cancel_by_reversals(employee.checks) catch stray {
      fail sheet.problem_on(
        stray.reversal.id,
        "this reversal has no check to cancel with the same employee, the same number and opposite amounts. Add the original check or remove the row",
      )
    }

    employee.checks = cancel_by_voided_checks(checks)
  }

  repeats = employees.filter_map(employee => first_repeat(employee.checks))
  if repeats.min_by(check => check.id) is some(repeat) {
    fail sheet.problem_on(repeat.id, "check {repeat.number} is listed a second time")
  }

  employees
}

fn check_in(row: Row, at: StubColumns, take lines: List<Line>) -> Check {
  claim if succeeds { is_headed_by(result, row, at) and result.lines == old lines }

  paid_on = row.date(at.paid)
  worked_through = if at.worked is some(i) and row.text(i) != "" { row.date(i) } else { paid_on }
  is_void = match row.text(at.status).lower_ascii() {
    "" | "paid" => false
    "void" | "voided" => true
    else => fail row.problem("the status “{row.text(at.status)}” isn’t Paid, Void or blank")
  }

  Check { id: row.line, number: row.text(at.number), worked_through, paid_on, is_void, lines }
}

fn first_repeat(checks: [Check]) -> Check? {
  for i, check in checks {
    if checks[..i].any(earlier => is_repeat(earlier, check)) { return check }
  }

  none
}

// A number alone doesn't make a repeat, since a reissue or an adjustment may keep the first one's.
fn is_repeat(earlier: Check, check: Check) -> Bool {
  check.number != ""
    and earlier.number == check.number
    and earlier.paid_on == check.paid_on
    and earlier.is_void == check.is_void
    and earlier.lines == check.lines
}
