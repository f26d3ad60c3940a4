// Reads the three files that a year is checked from: its pay stubs, its draft and its rules.
import ../payroll/books { Box, Check, Employee, Line }
import ../payroll/rules { Cap, Feed, Rule, Rules }
import ./reversals { apply_reversals }
import ./sheet { Problem, Row, Sheet }

pub const id_heading = "Employee ID"
pub const name_heading = "Name"
pub const number_heading = "Check"
pub const worked_heading = "Work through"
pub const paid_heading = "Paid on"
pub const status_heading = "Status"
pub const code_heading = "Pay code"
pub const cap_label = "Yearly cap"

// These employees have no draft figures yet.
pub data Stubs { codes: List<Text>, employees: List<Employee> }

// These employees have no checks yet.
pub data Draft { boxes: List<Box>, employees: List<Employee> }

data StubColumns { id: Int, paid: Int, name: Int?, number: Int?, worked: Int?, status: Int? }

// One row of the stubs. `id` and `name` are the employee's.
data Listing { id: Text, name: Text, check: Check }

// There's a row for each check or reversal. Any column that isn't a known one is a pay code.
pub fn read_stubs(text: Str) -> Stubs {
  file = sheet.read(text)
  at = StubColumns {
    id: file.required_column(id_heading),
    paid: file.required_column(paid_heading),
    name: file.column(name_heading),
    number: file.column(number_heading),
    worked: file.column(worked_heading),
    status: file.column(status_heading),
  }

  code_columns = file.other_columns([at.id, at.paid, at.name, at.number, at.worked, at.status])
  if code_columns.is_empty() or file.rows.is_empty() {
    fail Problem { message: "There has to be at least one check, and a column for each pay code." }
  }

  listings = file.rows.map(row => listing_in(row, file, at, code_columns))
  Stubs {
    codes: code_columns.map(i => file.headings[i]),
    employees: settled(by_employee(listings)),
  }
}

fn listing_in(row: Row, file: Sheet, at: StubColumns, code_columns: [Int]) -> Listing {
  claim if succeeds {
    result.id == row.text(at.id) and is_headed_by(result.check, row, at)
  }

  claim if succeeds { are_lines_of(result.check.lines, row, file, code_columns) }

  named = employee_in(row, at.id, at.name)
  Listing {
    id: named.id,
    name: named.name,
    check: check_in(row, at, lines_in(row, file, code_columns)),
  }
}

fn by_employee(take listings: List<Listing>) -> List<Employee> {
  // Nobody is left out or there twice, and each has all their own checks, and no others.
  claim result.all_distinct(employee => employee.id)
  claim every listing in old listings {
    any employee in result { employee.id == listing.id }
  }

  claim every employee in result {
    employee.checks == checks_for(employee.id, old listings) and employee.draft.is_empty()
  }

  var employees = Map<Text, Employee>()
  for at, listing in take listings {
    invariant every done in (old listings)[..at] { employees.has(done.id) }
    invariant every id, it in employees {
      it.id == id and it.draft.is_empty() and it.checks == checks_for(id, (old listings)[..at])
    }

    Listing { id, name, check } = take listing
    employees.get_or_insert(id, Employee { id, name, checks: [], draft: Map() }).checks.push(check)
  }

  employees.values()
}

spec fn checks_for(id: Str, listings: [Listing]) -> [Check] {
  listings.filter(listing => listing.id == id).map(listing => listing.check)
}

// The check has the row's line, number, status and pay date.
spec fn is_headed_by(check: Check, row: Row, at: StubColumns) -> Bool {
  opaque
  status = row.text(at.status).bytes.lower_ascii()
  check.id == row.line
    and check.number == row.text(at.number)
    and check.is_void == (status == "void" or status == "voided")
    and row.date(at.paid) returns paid_on
    and check.paid_on == paid_on
}

// There's a line for each code whose cell isn't zero, with just the amount in that cell.
spec fn are_lines_of(lines: [Line], row: Row, file: Sheet, code_columns: [Int]) -> Bool {
  opaque
  paid = code_columns.filter(column => not row.holds(column, 0))
  lines.size == paid.size and every i, column in paid {
    file.headings.get(column) == lines[i].code and row.holds(column, lines[i].amount)
  }
}

fn lines_in(row: Row, file: Sheet, code_columns: [Int]) -> List<Line> {
  claim if succeeds { are_lines_of(result, row, file, code_columns) }

  var lines = List<Line>()
  for done, column in code_columns {
    invariant are_lines_of(lines, row, file, code_columns[..done])

    amount = row.amount(column)
    if amount != 0 { lines.push(Line { code: file.headings[column], amount }) }
  }

  lines
}

// Reversals come first, since one may void either of two rows that would otherwise be repeats. A
// check's id is its line in the file.
fn settled(take employees: List<Employee>) -> List<Employee> {
  claim if succeeds { result.size == (old employees).size }
  claim if succeeds {
    every i, listed in old employees {
      apply_reversals(listed.checks) returns checks and result[i] == Employee { ..listed, checks }
    }
  }

  for done, edit employee in employees {
    invariant employees.size == (old employees).size
    invariant every i, listed in old employees {
      if i < done {
        apply_reversals(listed.checks) returns checks
          and employees[i] == Employee { ..listed, checks }
      } else {
        identical(employees[i], listed)
      }
    }

    employee.checks = apply_reversals(employee.checks) catch stray {
      fail sheet.problem_on(
        stray.reversal.id,
        "this reversal has no check to cancel with the same employee, the same number and opposite amounts. Add the original check or remove the row",
      )
    }
  }

  repeats = employees.filter_map(employee => first_repeat(employee.checks))
  if repeats.min_by(check => check.id) is some(repeat) {
    fail sheet.problem_on(repeat.id, "check {repeat.number} is listed a second time")
  }

  employees
}

fn employee_in(row: Row, id_column: Int, name_column: Int?) -> Employee {
  claim if succeeds {
    result.id == row.text(id_column) and result.checks.is_empty() and result.draft.is_empty()
  }

  (id, name) = (row.text(id_column), row.text(name_column))
  if id == "" { fail row.problem("the employee’s ID is blank") }
  Employee { id, name: if name == "" { id } else { name }, checks: [], draft: Map() }
}

fn check_in(row: Row, at: StubColumns, take lines: List<Line>) -> Check {
  claim if succeeds { is_headed_by(result, row, at) and result.lines == old lines }

  paid_on = row.date(at.paid)
  worked_through = if at.worked is some(i) and row.text(i) != "" { row.date(i) } else { paid_on }
  is_void = match row.text(at.status).lower_ascii() {
    "" | "paid" => false
    "void" | "voided" => true
    else => fail row.problem("the status “{row.text(at.status)}” isn’t Paid, Void or blank")
  }

  Check { id: row.line, number: row.text(at.number), worked_through, paid_on, is_void, lines }
}

fn first_repeat(checks: [Check]) -> Check? {
  for i, check in checks {
    if checks[..i].any(earlier => is_repeat(earlier, check)) { return check }
  }

  none
}

// A number alone doesn't make a repeat, since a reissue or an adjustment may keep the first one's.
fn is_repeat(earlier: Check, check: Check) -> Bool {
  check.number != ""
    and earlier.number == check.number
    and earlier.paid_on == check.paid_on
    and earlier.is_void == check.is_void
    and earlier.lines == check.lines
}

// There's a row for each employee, and a column for each box.
pub fn read_draft(text: Str) -> Draft {
  file = sheet.read(text)
  (id_column, name_column) = (file.required_column(id_heading), file.column(name_heading))
  boxes = boxes_in(file, [id_column, name_column])
  if file.rows.is_empty() {
    fail Problem { message: "There has to be at least one statement." }
  }

  Draft {
    boxes: boxes.values(),
    employees: statements_in(file.rows, id_column, name_column, boxes),
  }
}

fn statements_in(
  rows: [Row],
  id_column: Int,
  name_column: Int?,
  boxes: Map<Int, Box>,
) -> List<Employee> {
  proved require are_different(boxes)

  // Each row is the one statement of its employee, and each box has the amount in its own column.
  claim if succeeds {
    result.size == rows.size and result.all_distinct(employee => employee.id)
  }

  claim if succeeds {
    every i, row in rows {
      result[i].id == row.text(id_column) and has_figures(result[i], row, boxes)
    }
  }

  var employees = List<Employee>(), seen = Set<Text>()
  for row in rows {
    var employee = employee_in(row, id_column, name_column)
    if not seen.add(employee.id) { fail row.problem("{employee.id} has a second statement") }
    for column, box in boxes { employee.draft[box.id] = row.amount(column) }
    employees.push(employee)
  }

  employees
}

spec fn has_figures(employee: Employee, row: Row, boxes: Map<Int, Box>) -> Bool {
  every column, box in boxes {
    employee.draft.get(box.id) is some(figure) and row.holds(column, figure)
  }
}

// There's a row for each pay code and one for the caps, and a column for each box.
pub fn read_rules(text: Str) -> Rules {
  file = sheet.read(text)
  code_column = file.required_column(code_heading)
  rules_in(file.rows, code_column, boxes_in(file, [code_column]))
}

fn rules_in(rows: [Row], code_column: Int, boxes: Map<Int, Box>) -> Rules {
  proved require are_different(boxes)

  // Each cell is in its box's rule, and a box has no feed or cap that no row gives it.
  claim if succeeds {
    every row in rows {
      every column, box in boxes {
        has_setting(result.for_box(box.id), row, code_column, column)
      }
    }
  }

  claim if succeeds {
    every box: Text, code: Text {
      is_unset(result.for_box(box), code)
        or any row in rows { label_of(row.text(code_column)) == label_of(code) }
    }
  }

  var rules = Rules {}, seen = Set<Text>()
  for at, row in rows {
    invariant every label in seen {
      any done in rows[..at] { label_of(done.text(code_column)) == label }
    }

    invariant every done in rows[..at] { seen.has(label_of(done.text(code_column))) }
    invariant every done in rows[..at] {
      every column, box in boxes {
        has_setting(rules.for_box(box.id), done, code_column, column)
      }
    }

    invariant every box: Text, code: Text {
      seen.has(label_of(code)) or is_unset(rules.for_box(box), code)
    }

    code = row.text(code_column)
    if code == "" { fail row.problem("the pay code is blank") }
    if not seen.add(label_of(code)) { fail row.problem("“{code}” has a second row") }
    add_row(edit rules, row, code_column, boxes)
  }

  rules
}

fn add_row(edit rules: Rules, row: Row, code_column: Int, boxes: Map<Int, Box>) {
  proved require are_different(boxes)
  proved require every box: Text { is_unset(rules.for_box(box), row.text(code_column)) }

  claim if succeeds {
    every column, box in boxes { has_setting(rules.for_box(box.id), row, code_column, column) }
  }

  claim every box: Text {
    differ_only_in(rules.for_box(box), (old rules).for_box(box), row.text(code_column))
  }

  code = row.text(code_column)
  for column, box in boxes {
    invariant every id: Text {
      differ_only_in(rules.for_box(id), (old rules).for_box(id), code)
    }

    invariant every its_column, other in boxes {
      if _rest.has(its_column) {
        is_unset(rules.for_box(other.id), code)
      } else {
        has_setting(rules.for_box(other.id), row, code_column, its_column)
      }
    }

    if row.text(column) == "" { continue }
    edit rule = rules.boxes.get_or_insert(box.id, Rule {})
    if is_cap_label(code) {
      rule.cap = cap_in(row, column)
    } else {
      rule.feeds[code] = feed_in(row, column)
    }
  }
}

fn label_of(code: Str) -> Text {
  if is_cap_label(code) { cap_label } else { code }
}

spec fn is_unset(rule: Rule, code: Str) -> Bool {
  if is_cap_label(code) { rule.cap is none } else { rule.feed(code) == :ignore }
}

spec fn differ_only_in(rule: Rule, other: Rule, code: Str) -> Bool {
  (is_cap_label(code) or rule.cap == other.cap) and every its_code: Text {
    (its_code == code and not is_cap_label(code)) or rule.feed(its_code) == other.feed(its_code)
  }
}

fn is_cap_label(code: Str) -> Bool { code.equals_no_case_ascii(cap_label) }

spec fn has_setting(rule: Rule, row: Row, code_column: Int, column: Int) -> Bool {
  (code, cell) = (row.text(code_column), row.text(column))
  if is_cap_label(code) {
    return if rule.cap is some(cap) { cell != "" and row.holds(column, cap) } else { cell == "" }
  }

  word = cell.bytes.lower_ascii()
  (rule.feed(code) == :add) == (word == "add" or word == "+")
    and (rule.feed(code) == :subtract) == (word == "subtract" or word == "-")
}

fn cap_in(row: Row, column: Int) -> Cap {
  claim if succeeds { row.holds(column, result) }

  Cap.of(row.amount(column)) else fail row.problem("a cap is negative")
}

fn feed_in(row: Row, column: Int) -> Feed {
  match row.text(column).lower_ascii() {
    "add" | "+" => :add
    "subtract" | "-" => :subtract
    "ignore" => :ignore
    else => fail row.problem("“{row.text(column)}” isn’t Add, Subtract or blank")
  }
}

// The boxes by their columns, which are all but the known ones.
fn boxes_in(file: Sheet, known: [Int?]) -> Map<Int, Box> {
  claim if succeeds { are_different(result) }
  claim if succeeds {
    every column in file.other_columns(known) {
      result.get(column) == box_headed(file.headings[column])
    }
  }

  claim if succeeds {
    every column, _ in result { file.other_columns(known).has(column) }
  }

  var boxes = Map<Int, Box>()
  for column in file.other_columns(known) {
    box = box_headed(file.headings[column])
    if boxes.any((_, other) => other.id == box.id) {
      fail Problem { message: "There are two columns for box {box.id}." }
    }

    boxes[column] = box
  }

  if boxes.is_empty() {
    fail Problem { message: "There has to be a column for each box." }
  }

  boxes
}

spec fn are_different(boxes: Map<Int, Box>) -> Bool {
  every column, box in boxes {
    every other_column, other in boxes { column == other_column or box.id != other.id }
  }
}

// "Box 12D Deferrals" and "12d" are the same box. A heading with no number is all id.
fn box_headed(heading: Str) -> Box {
  name = if heading.lower_ascii().starts_with("box ") { heading[4..].trim() } else { heading }
  (first, rest) = name.cut(' ')
  if not first[0].is_digit() { return Box { id: name, title: "" } }
  Box { id: first.upper_ascii(), title: (rest else "").trim() }
}
