// The CSV files that can be downloaded.
import csv
import ../payroll/books { Books, Box, Check, Employee }
import ../payroll/comparison { Compared }
import ../payroll/corrections { Correction }
import ../payroll/money { Usd }
import ../payroll/review { Review }
import ../payroll/rules { Feed, Rules }
import ../payroll/statement { Cell, Statement }
import ../payroll/totals { Total }
import ../payroll/wording { Reason }
import ./reading

// The mark at the start tells Excel that the file is UTF-8.
fn csv_of(rows: [List<Text>]) -> Text {
  var writer = csv.Writer.for_people(',')
  for row in rows { writer.write_row(row) }
  "\u{feff}{writer.take_text()}"
}

fn row_of(first: [Text], rest: [Text]) -> List<Text> { first.list() + rest }

fn box_headings(boxes: [Box]) -> List<Text> { boxes.map(box => "Box {box.id} {box.title}".trim()) }

pub fn corrections_csv(books: Books, review: Review, listed: [Correction]) -> Text {
  reasons = review.entries.map(entry => entry.cause().map(cause => wording.reason(books, cause)))
  var rows: List<List<Text>> = [["Employee ID", "Name", "Box", "Draft", "Correct", "Change", "Why"]]
  rows.append(correction_rows(books, listed, reasons))

  // The rule changes come last, and are about no one employee.
  for entry in review.entries {
    if entry is :new_rules(_) {
      rows.push(["", "", "", "", "", "", "Rule changed: {wording.entry_title(books, entry)}"])
    }
  }

  csv_of(rows)
}

// `reasons` has one for each entry that's a cause.
fn correction_rows(books: Books, listed: [Correction], reasons: [Reason?]) -> List<List<Text>> {
  // Each correction has a row, with its own employee and box, and every cent of its figures.
  claim result.size == listed.size
  claim every i, correction in listed {
    if not correction.cell.is_open() { is_row_for(result[i], correction, books) }
  }

  listed.map(correction => {
    employee = books.employees[correction.employee]
    (draft, correct) = (correction.cell.draft, corrections.corrected(correction.cell))
    why = correction.reasons.map(at => {
      reason = reasons[at] else panic("a rule change is never a reason")
      reason.given_to(employee.id)
    })

    box = books.boxes[correction.box].id
    [employee.id, employee.name, box, "{draft}", "{correct}", "{correct - draft}", why.join("; ")]
  })
}

spec fn is_row_for(row: [Text], correction: Correction, books: Books) -> Bool {
  [id, name, box, draft, correct, change, _] = row else return false
  employee = books.employees.get(correction.employee) else return false
  cell = correction.cell
  id == employee.id
    and name == employee.name
    and books.boxes.get(correction.box)?.id == box
    and draft == fixed_point_text(cell.draft.units, 2)
    and correct == fixed_point_text(cell.rebuilt.units, 2)
    and change == fixed_point_text(cell.rebuilt.units - cell.draft.units, 2)
}

pub fn comparison_csv(compared: [Compared]) -> Text {
  var rows: List<List<Text>> = [
    ["Employee ID", "Name", "Box", "Earlier", "Revised", "Correct", "Result"],
  ]
  for it in compared {
    rows.push([
      it.id,
      it.name,
      it.box,
      "{it.earlier}",
      "{it.revised}",
      "{it.correct}",
      it.result.label,
    ])
  }

  csv_of(rows)
}

pub fn totals_csv(totals: [Total]) -> Text {
  var rows: List<List<Text>> = [["Box", "Q1", "Q2", "Q3", "Q4", "Year", "Draft", "Difference"]]
  rows.append(totals.map(total_row))
  csv_of(rows)
}

fn total_row(total: Total) -> List<Text> {
  spec year = total.quarters.sum()

  // It has its own box, and every cent of each figure, in the order of the headings.
  claim result.size == 8 and result[0] == total.box.id
  claim every i, figure in total.quarters + [year, total.draft, total.draft - year] {
    result[1 + i] == fixed_point_text(figure.units, 2)
  }

  figures = total.quarters + [total.year(), total.draft, total.difference()]
  row_of([total.box.id], figures.map(figure => "{figure}"))
}

// Writes a draft file, with the figure that `figure_in` picks from each box.
pub fn statements_csv(books: Books, statements: [Statement], figure_in: fn(Cell) -> Usd) -> Text {
  figures = statements.map(statement => statement.cells.map(cell => figure_in(cell)))
  var rows = [row_of([reading.id_heading, reading.name_heading], box_headings(books.boxes))].list()
  rows.append(statement_rows(books.employees, figures))
  csv_of(rows)
}

fn statement_rows(employees: [Employee], figures: [List<Usd>]) -> List<List<Text>> {
  require figures.size == employees.size

  // Everyone who's due a statement has just one row, with every cent of their own figures.
  claim are_rows_for(result, employees, figures, employees.size)

  var rows = List<List<Text>>()
  for i, employee in employees {
    // Someone who isn't in the draft only gets a statement once there's something to put on it.
    if employee.draft.is_empty() and figures[i].all(figure => figure == 0) { continue }
    rows.push(statement_row(employee, figures[i]))
  }

  rows
}

fn statement_row(employee: Employee, figures: [Usd]) -> List<Text> {
  claim is_statement_of(result, employee, figures)

  row_of([employee.id, employee.name], figures.map(figure => "{figure}"))
}

// These are the rows of the first `count` employees.
spec fn are_rows_for(
  rows: [List<Text>],
  employees: [Employee],
  figures: [List<Usd>],
  count: Int,
) -> Bool {
  require 0 <= count <= employees.size and figures.size == employees.size

  due = range_list(0, count).filter(i => is_due_a_statement(employees[i], figures[i]))
  rows.size == due.size
    and every at, i in due { is_statement_of(rows[at], employees[i], figures[i]) }
}

spec fn is_due_a_statement(employee: Employee, figures: [Usd]) -> Bool {
  employee.draft.size > 0 or any figure in figures { figure != 0 }
}

spec fn is_statement_of(row: [Text], employee: Employee, figures: [Usd]) -> Bool {
  opaque
  row.size == 2 + figures.size
    and row[0] == employee.id
    and row[1] == employee.name
    and every box, figure in figures { row[2 + box] == fixed_point_text(figure.units, 2) }
}

pub fn stubs_csv(books: Books) -> Text {
  headings: List<Text> = [
    reading.id_heading, reading.name_heading, reading.number_heading, reading.worked_heading,
    reading.paid_heading, reading.status_heading,
  ]

  var rows = [row_of(headings, books.codes)].list()
  for employee in books.employees {
    for check in employee.checks.flat_map(it => as_listed(it)) {
      status = if check.is_void { "Void" } else { "Paid" }
      rows.push(
        row_of(
          [
            employee.id,
            employee.name,
            check.number,
            "{check.worked_through}",
            "{check.paid_on}",
            status,
          ],
          books.codes.map(code => "{check.amount_of(code)}"),
        )
      )
    }
  }

  csv_of(rows)
}

// A check that a voided one cancelled is written as the two rows that it came from. As one Void
// row, it would be taken for a reversal, or could cancel another check.
fn as_listed(check: Check) -> List<Check> {
  paid_on = check.negated_on else return [check]
  [Check { ..check, is_void: false }, Check { ..check, paid_on, lines: check.opposite_lines() }]
}

table feed_cell(feed: Feed) -> Text {
  :ignore   => ""
  :add      => "Add"
  :subtract => "Subtract"
}

// The rules outlast a year, so those for a box or a code that these books lack are written too.
pub fn rules_csv(books: Books, rules: Rules) -> Text {
  undrafted = rules.boxes.keys().filter(id => not books.boxes.any(box => box.id == id))
  boxes = books.boxes + undrafted.map(id => Box { id, title: "" })
  by_box = boxes.map(box => rules.for_box(box.id))
  var rows = [row_of([reading.code_heading], box_headings(boxes))].list()
  for code in Set.of(books.codes + by_box.flat_map(rule => rule.feeds.keys())) {
    rows.push(row_of([code], by_box.map(rule => feed_cell(rule.feed(code)))))
  }

  rows.push(row_of([reading.cap_label], by_box.map(rule => rule.cap.map(cap => "{cap}") else "")))
  csv_of(rows)
}
