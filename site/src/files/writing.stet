// The CSV files that can be downloaded.
import csv
import ../payroll/books { Books }
import ../payroll/corrections { Correction }
import ../payroll/review { Review }
import ../payroll/statement { Statement }
import ../payroll/wording

// The mark at the start tells Excel that the file is UTF-8.
fn csv_of(rows: [List<Text>]) -> Text {
  var writer = csv.Writer.for_people(',')
  for row in rows { writer.write_row(row) }
  "\u{feff}{writer.take_text()}"
}

fn box_headings(books: Books) -> List<Text> {
  books.boxes.map(box => "Box {box.id} {box.title}".trim())
}

// The rule changes come last, and are about no one employee.
pub fn corrections_csv(books: Books, review: Review, listed: [Correction]) -> Text {
  titles = review.entries.map(entry => wording.entry_title(books, entry))
  var rows: List<List<Text>> = [["Employee ID", "Name", "Box", "Draft", "Correct", "Change", "Why"]]
  for correction in listed {
    employee = books.employees[correction.employee]
    (draft, correct) = (correction.cell.draft, corrections.corrected(correction.cell))
    why = correction.reasons.map(reason => titles[reason]).join("; ")
    box = books.boxes[correction.box].id
    rows.push([employee.id, employee.name, box, "{draft}", "{correct}", "{correct - draft}", why])
  }

  for i, entry in review.entries {
    if entry is :new_rules(_) {
      rows.push(["", "", "", "", "", "", "Rule changed: {titles[i]}"])
    }
  }

  csv_of(rows)
}

// The draft with the corrections made.
pub fn statements_csv(books: Books, statements: [Statement]) -> Text {
  var rows: List<List<Text>> = [["Employee ID", "Name"]]
  rows[0].extend(box_headings(books))
  for i, employee in books.employees {
    var row: List<Text> = [employee.id, employee.name]
    row.extend(statements[i].cells.map(cell => "{corrections.corrected(cell)}"))
    rows.push(row)
  }

  csv_of(rows)
}
