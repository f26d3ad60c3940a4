// Reads the three files that a year is checked from: its pay stubs, its draft and its rules.
import ../payroll/books { Box, Check, Employee, Line }
import ../payroll/rules { Cap, Feed, Rule, Rules }
import ./reversals { apply_reversals }
import ./sheet { Problem, Row, Sheet }

pub const id_heading = "Employee ID"
pub const name_heading = "Name"
pub const number_heading = "Check"
pub const worked_heading = "Work through"
pub const paid_heading = "Paid on"
pub const status_heading = "Status"
pub const code_heading = "Pay code"
pub const cap_label = "Yearly cap"

// These employees have no draft figures yet.
pub data Stubs { codes: List<Text>, employees: List<Employee> }

// These employees have no checks yet.
pub data Draft { boxes: List<Box>, employees: List<Employee> }

data StubColumns { id: Int, paid: Int, name: Int?, number: Int?, worked: Int?, status: Int? }

// There's a row for each check or reversal. Any column that isn't a known one is a pay code.
pub fn read_stubs(text: Str) -> Stubs {
  file = sheet.read(text)
  at = StubColumns {
    id: file.required_column(id_heading),
    paid: file.required_column(paid_heading),
    name: file.column(name_heading),
    number: file.column(number_heading),
    worked: file.column(worked_heading),
    status: file.column(status_heading),
  }

  code_columns = file.other_columns([at.id, at.paid, at.name, at.number, at.worked, at.status])
  if code_columns.is_empty() or file.rows.is_empty() {
    fail Problem { message: "There has to be at least one check, and a column for each pay code." }
  }

  var employees = Map<Text, Employee>()
  for row in file.rows {
    named = employee_in(row, at.id, at.name)
    lines = code_columns.map(i => Line { code: file.headings[i], amount: row.amount(i) })
    check = check_in(row, at, lines.filter(line => line.amount != 0))
    employees.get_or_insert(named.id, named).checks.push(check)
  }

  Stubs { codes: code_columns.map(i => file.headings[i]), employees: settled(employees.values()) }
}

// Reversals come first, since one may void either of two rows that would otherwise be repeats. A
// check's id is its line in the file.
fn settled(take employees: List<Employee>) -> List<Employee> {
  for edit employee in employees {
    employee.checks = apply_reversals(employee.checks) catch stray {
      fail sheet.problem_on(
        stray.reversal.id,
        "this reversal has no check to cancel with the same employee, the same number and opposite amounts. Add the original check or remove the row",
      )
    }
  }

  repeats = employees.filter_map(employee => first_repeat(employee.checks))
  if repeats.min_by(check => check.id) is some(repeat) {
    fail sheet.problem_on(repeat.id, "check {repeat.number} is listed a second time")
  }

  employees
}

fn employee_in(row: Row, id_column: Int, name_column: Int?) -> Employee {
  (id, name) = (row.text(id_column), row.text(name_column))
  if id == "" { fail row.problem("the employee’s ID is blank") }
  Employee { id, name: if name == "" { id } else { name }, checks: [], draft: Map() }
}

fn check_in(row: Row, at: StubColumns, take lines: List<Line>) -> Check {
  paid_on = row.date(at.paid)
  worked_through = if at.worked is some(i) and row.text(i) != "" { row.date(i) } else { paid_on }
  is_void = match row.text(at.status).lower_ascii() {
    "" | "paid" => false
    "void" | "voided" => true
    else => fail row.problem("the status “{row.text(at.status)}” isn’t Paid, Void or blank")
  }

  Check { id: row.line, number: row.text(at.number), worked_through, paid_on, is_void, lines }
}

fn first_repeat(checks: [Check]) -> Check? {
  for i, check in checks {
    if checks[..i].any(earlier => is_repeat(earlier, check)) { return check }
  }

  none
}

// A number alone doesn't make a repeat, since a reissue or an adjustment may keep the first one's.
fn is_repeat(earlier: Check, check: Check) -> Bool {
  check.number != ""
    and earlier.number == check.number
    and earlier.paid_on == check.paid_on
    and earlier.is_void == check.is_void
    and earlier.lines == check.lines
}

// There's a row for each employee, and a column for each box.
pub fn read_draft(text: Str) -> Draft {
  file = sheet.read(text)
  (id_column, name_column) = (file.required_column(id_heading), file.column(name_heading))
  boxes = boxes_in(file, [id_column, name_column])
  if file.rows.is_empty() {
    fail Problem { message: "There has to be at least one statement." }
  }

  var employees = Map<Text, Employee>()
  for row in file.rows {
    var employee = employee_in(row, id_column, name_column)
    if employees.has(employee.id) { fail row.problem("{employee.id} has a second statement") }
    for column, box in boxes { employee.draft[box.id] = row.amount(column) }
    employees[employee.id] = employee
  }

  Draft { boxes: boxes.values(), employees: employees.values() }
}

// There's a row for each pay code and one for the caps, and a column for each box.
pub fn read_rules(text: Str) -> Rules {
  file = sheet.read(text)
  code_column = file.required_column(code_heading)
  boxes = boxes_in(file, [code_column])
  var rules = Rules {}, seen = Set<Text>()
  for row in file.rows {
    code = row.text(code_column)
    is_cap = code.equals_no_case_ascii(cap_label)
    if code == "" { fail row.problem("the pay code is blank") }
    if not seen.add(if is_cap { cap_label } else { code }) {
      fail row.problem("“{code}” has a second row")
    }

    for column, box in boxes {
      if row.text(column) == "" { continue }
      edit rule = rules.boxes.get_or_insert(box.id, Rule {})
      if is_cap { rule.cap = cap_in(row, column) } else { rule.feeds[code] = feed_in(row, column) }
    }
  }

  rules
}

fn cap_in(row: Row, column: Int) -> Cap {
  Cap.of(row.amount(column)) else fail row.problem("a cap is negative")
}

fn feed_in(row: Row, column: Int) -> Feed {
  match row.text(column).lower_ascii() {
    "add" | "+" => :add
    "subtract" | "-" => :subtract
    "ignore" => :ignore
    else => fail row.problem("“{row.text(column)}” isn’t Add, Subtract or blank")
  }
}

// The boxes by their columns, which are all but the known ones.
fn boxes_in(file: Sheet, known: [Int?]) -> Map<Int, Box> {
  var boxes = Map<Int, Box>()
  for column in file.other_columns(known) {
    box = box_headed(file.headings[column])
    if boxes.any((_, other) => other.id == box.id) {
      fail Problem { message: "There are two columns for box {box.id}." }
    }

    boxes[column] = box
  }

  if boxes.is_empty() {
    fail Problem { message: "There has to be a column for each box." }
  }

  boxes
}

// "Box 12D Deferrals" and "12d" are the same box. A heading with no number is all id.
fn box_headed(heading: Str) -> Box {
  name = if heading.lower_ascii().starts_with("box ") { heading[4..].trim() } else { heading }
  (first, rest) = name.cut(' ')
  if not first[0].is_digit() { return Box { id: name, title: "" } }
  Box { id: first.upper_ascii(), title: (rest else "").trim() }
}
