// Reads the three files that a year is checked from: its pay stubs, its draft and its rules.
import ../payroll/books { Box, Check, Employee, Line }
import ../payroll/rules { Cap, Feed, Rule, Rules }
import ./sheet { Problem, Row, Sheet }
import ./voids { cancel_by_reversals, cancel_by_voided_checks }

part reading_stubs, reading_draft, reading_rules

pub const id_heading = "Employee ID"
pub const name_heading = "Name"
pub const number_heading = "Check"
pub const worked_heading = "Work through"
pub const paid_heading = "Paid on"
pub const status_heading = "Status"
pub const code_heading = "Pay code"
pub const cap_label = "Yearly cap"

// These employees have no draft figures yet. `names` has every name that's on each ID's rows.
pub data Stubs { codes: List<Text>, employees: List<Employee>, names: Map<Text, List<Text>> }

// These employees have no checks yet.
pub data Draft { boxes: List<Box>, employees: List<Employee> }

fn employee_in(row: Row, id_column: Int, name_column: Int?) -> Employee {
  claim if succeeds {
    result.id == row.text(id_column) and result.checks.is_empty() and result.draft.is_empty()
  }

  (id, name) = (row.text(id_column), row.text(name_column))
  if id == "" { fail row.problem("the employee’s ID is blank") }
  Employee { id, name: if name == "" { id } else { name }, checks: [], draft: Map() }
}

// The boxes by their columns, which are all but the known ones.
fn boxes_in(file: Sheet, known: [Int?]) -> Map<Int, Box> {
  claim if succeeds { are_different(result) }
  claim if succeeds {
    every column in file.other_columns(known) {
      result.get(column) == box_headed(file.headings[column])
    }
  }

  claim if succeeds {
    every column, _ in result { file.other_columns(known).has(column) }
  }

  var boxes = Map<Int, Box>()
  for column in file.other_columns(known) {
    box = box_headed(file.headings[column])
    if boxes.any((_, other) => other.id == box.id) {
      fail Problem { message: "There are two columns for box {box.id}." }
    }

    boxes[column] = box
  }

  if boxes.is_empty() {
    fail Problem { message: "There has to be a column for each box." }
  }

  boxes
}

spec fn are_different(boxes: Map<Int, Box>) -> Bool {
  every column, box in boxes {
    every other_column, other in boxes { column == other_column or box.id != other.id }
  }
}

// "Box 12D Deferrals" and "12d" are the same box. A heading with no number is all id, and a line
// break in one is just a space.
fn box_headed(heading: Str) -> Box {
  words = heading.words().list().join(" ")
  name = if words.lower_ascii().starts_with("box ") { words[4..] } else { words[..] }
  (first, rest) = name.cut(' ')
  if not first[0].is_digit() { return Box { id: name, title: "" } }
  Box { id: first.upper_ascii(), title: rest else "" }
}
