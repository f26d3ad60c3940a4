// The CSV files that can be downloaded.
import csv
import ../payroll/books { Books }
import ../payroll/corrections { Correction }
import ../payroll/money { Usd }
import ../payroll/review { Review }
import ../payroll/rules { Feed, Rules }
import ../payroll/statement { Cell, Statement }
import ../payroll/wording
import ./reading

// The mark at the start tells Excel that the file is UTF-8.
fn csv_of(rows: [List<Text>]) -> Text {
  var writer = csv.Writer.for_people(',')
  for row in rows { writer.write_row(row) }
  "\u{feff}{writer.take_text()}"
}

fn row_of(first: [Text], rest: [Text]) -> List<Text> { first.list() + rest }

fn box_headings(books: Books) -> List<Text> {
  books.boxes.map(box => "Box {box.id} {box.title}".trim())
}

// The rule changes come last, and are about no one employee.
pub fn corrections_csv(books: Books, review: Review, listed: [Correction]) -> Text {
  titles = review.entries.map(entry => wording.entry_title(books, entry))
  var rows: List<List<Text>> = [["Employee ID", "Name", "Box", "Draft", "Correct", "Change", "Why"]]
  for correction in listed {
    employee = books.employees[correction.employee]
    (draft, correct) = (correction.cell.draft, corrections.corrected(correction.cell))
    why = correction.reasons.map(reason => titles[reason]).join("; ")
    box = books.boxes[correction.box].id
    rows.push([employee.id, employee.name, box, "{draft}", "{correct}", "{correct - draft}", why])
  }

  for i, entry in review.entries {
    if entry is :new_rules(_) {
      rows.push(["", "", "", "", "", "", "Rule changed: {titles[i]}"])
    }
  }

  csv_of(rows)
}

// Writes a draft file, with the figure that `figure_in` picks from each box.
pub fn statements_csv(books: Books, statements: [Statement], figure_in: fn(Cell) -> Usd) -> Text {
  var rows = [row_of([reading.id_heading, reading.name_heading], box_headings(books))].list()
  for i, employee in books.employees {
    figures = statements[i].cells.map(cell => figure_in(cell))

    // Someone who isn't in the draft only gets a statement once there's something to put on it.
    if employee.draft.is_empty() and figures.all(figure => figure == 0) { continue }
    rows.push(row_of([employee.id, employee.name], figures.map(figure => "{figure}")))
  }

  csv_of(rows)
}

pub fn stubs_csv(books: Books) -> Text {
  headings: List<Text> = [
    reading.id_heading, reading.name_heading, reading.number_heading, reading.worked_heading,
    reading.paid_heading, reading.status_heading,
  ]

  var rows = [row_of(headings, books.codes)].list()
  for employee in books.employees {
    for check in employee.checks {
      status = if check.is_void { "Void" } else { "Paid" }
      rows.push(
        row_of(
          [
            employee.id,
            employee.name,
            check.number,
            "{check.worked_through}",
            "{check.paid_on}",
            status,
          ],
          books.codes.map(code => "{check.amount_of(code)}"),
        )
      )
    }
  }

  csv_of(rows)
}

table feed_cell(feed: Feed) -> Text {
  :ignore   => ""
  :add      => "Add"
  :subtract => "Subtract"
}

pub fn rules_csv(books: Books, rules: Rules) -> Text {
  by_box = books.boxes.map(box => rules.for_box(box.id))
  var rows = [row_of([reading.code_heading], box_headings(books))].list()
  for code in books.codes {
    rows.push(row_of([code], by_box.map(rule => feed_cell(rule.feed(code)))))
  }

  rows.push(row_of([reading.cap_label], by_box.map(rule => rule.cap.map(cap => "{cap}") else "")))
  csv_of(rows)
}
