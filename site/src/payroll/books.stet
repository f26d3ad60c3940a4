// What the specialist starts with: a year of pay stubs, and the draft statements to check.
import json { Json }
import text_search
import time { Date }
import ./money { Usd }

// One earning, deduction or tax on a stub. A deduction's amount is positive, as a stub prints it.
pub data Line { code: Text, amount: Usd }

// Printed numbers can repeat or be blank, so a check is known by its `id`. If it was a Paid row
// that a voided check cancelled, `negated_on` has that one's pay date.
pub data Check {
  id: Int,
  number: Text,
  worked_through: Date,
  paid_on: Date,
  is_void: Bool = false,
  negated_on: Date? = none,
  lines: List<Line>,
}

// `draft` has the draft statement's figures by box id, and is empty if there's no statement.
pub data Employee { id: Text, name: Text, checks: List<Check>, draft: Map<Text, Usd> }

// The id is the number on the form, such as "1" or "12D".
pub data Box { id: Text, title: Text }

// `stub_names` has all that the stubs call an ID, unless that's just the employee's `name`.
pub data Books {
  company: Text,
  year: Int,
  codes: List<Text>,
  boxes: List<Box>,
  employees: List<Employee>,
  stub_names: Map<Text, List<Text>> = Map(),
}

pub Books is Json

// Wages belong to the year in which they're paid, whenever the work was done.
pub fn Check.belongs_in(self, year: Int) -> Bool { not @is_void and @paid_on.year == year }

pub type CheckOrder = (Date, Text, Text, Date, List<(Text, Usd)>)

// Checks go by pay date, and then alphabetically by number. Numbers can repeat, so then it's by
// what else is on the check, and never by its line in the file.
pub fn Check.order(self) -> CheckOrder {
  amounts = @lines.map(line => (line.code, line.amount))
  (@paid_on, text_search.fold(@number), @number, @worked_through, amounts)
}

pub fn Check.amount_of(self, code: Str) -> Usd {
  @lines.sum(line => if line.code == code { line.amount } else { 0 })
}

pub fn Check.opposite_lines(self) -> List<Line> {
  @lines.map(line => Line { ..line, amount: -line.amount })
}

pub fn Employee.drafted(self, box: Str) -> Usd { @draft.get(box) else 0 }

// Someone who isn't in the books has no stubs, and zeros in the draft.
pub fn absent(id: Str) -> Employee { Employee { id, name: id, checks: [], draft: Map() } }

pub spec fn person_in(books: Books, id: Str) -> Employee {
  books.employees.last_where(it => it.id == id) else absent(id)
}

// Everyone has just the checks that they had, for the same tax year.
pub spec fn have_same_stubs(a: Books, b: Books) -> Bool {
  a.year == b.year and every id: Text { person_in(a, id).checks == person_in(b, id).checks }
}

// What the screens call each employee, which is their name, with their ID if anyone shares it.
pub fn Books.labels(self) -> List<Text> {
  var bearers = Map<Text, Int>()
  for employee in @employees { bearers.increment(employee.name) }
  @employees.map(it => if bearers[it.name] > 1 { "{it.name} ({it.id})" } else { it.name })
}

// The labels of just these employees.
pub fn Books.labels_where(self, is_wanted: fn(Employee) -> Bool) -> List<Text> {
  var wanted = List<Text>()
  for i, label in @labels() {
    if is_wanted(@employees[i]) { wanted.push(label) }
  }

  wanted
}
