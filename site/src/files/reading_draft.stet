part of reading

// There's a row for each employee, and a column for each box.
pub fn read_draft(text: Str) -> Draft {
  file = sheet.read(text, id_heading)
  (id_column, name_column) = (file.required_column(id_heading), file.column(name_heading))
  boxes = boxes_in(file, [id_column, name_column])
  if file.rows.is_empty() {
    fail Problem { message: "There has to be at least one statement." }
  }

  Draft {
    boxes: boxes.values(),
    employees: statements_in(file.rows, id_column, name_column, boxes),
  }
}

fn statements_in(
  rows: [Row],
  id_column: Int,
  name_column: Int?,
  boxes: Map<Int, Box>,
) -> List<Employee> {
  proved require are_different(boxes)

  // Each row is the one statement of its employee, and each box has the amount in its own column.
  claim if succeeds {
    result.size == rows.size and result.all_distinct(employee => employee.id)
  }

  claim if succeeds {
    every i, row in rows {
      result[i].id == row.text(id_column) and has_figures(result[i], row, boxes)
    }
  }

  var employees = List<Employee>(), seen = Set<Text>()
  for row in rows {
    var employee = employee_in(row, id_column, name_column)
    if not seen.add(employee.id) { fail row.problem("{employee.id} has a second statement") }
    for column, box in boxes { employee.draft[box.id] = row.amount(column) }
    employees.push(employee)
  }

  employees
}

spec fn has_figures(employee: Employee, row: Row, boxes: Map<Int, Box>) -> Bool {
  every column, box in boxes {
    employee.draft.get(box.id) is some(figure) and row.holds(column, figure)
  }
}
