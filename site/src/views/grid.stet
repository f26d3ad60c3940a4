// Every box of every statement, with how far the draft is off.
import fields
import icons { Icon }
import extra/data_table { Column }
import ../desk
import ../payroll/books { Box }
import ../payroll/money
import ../payroll/statement { Cell }

data Row { position: Int, id: Text, name: Text, status: Text }
Row is fields.Fields

// A box's column is named by the box's position.
pub fn box_columns(boxes: [Box]) -> List<Column> {
  List.filled_by(boxes.size, i => {
    data_table.column("{i}", "Box {boxes[i].id}", numeric: true, cell_class: "box", has_data: false)
  })
}

pub view Grid() {
  live rows = List.filled_by(desk.statements.size, position => {
    employee = desk.books.employees[position]
    status = desk.statements[position].status().label
    Row { position, id: employee.id, name: employee.name, status }
  })

  live columns = [
    data_table.column("name", "Employee", also_shows: ["id"]),
    data_table.column("status", "Status", filter: true, hidden: true),
  ] + box_columns(desk.books.boxes)

  live table = data_table.table(@rows, row => row.id, @columns)

  <section class="statements" aria-labelledby="statements">
    <header>
      <h2 id="statements">"Draft minus stubs"</h2>
      <data_table.Search table={@table} label="Find an employee"/>
    </header>
    <data_table.Table table={@table} label="Statements" cards={false} class="pin-first">
      view cell(row, field) {
        statement = desk.statements.get(row.position) else return
        if field.to_int() is some(box) {
          figures = statement.cells.get(box) else return
          <Difference cell={figures}/>
        } else {
          <span class="who is-{statement.status().name}">{row.name}</span>
        }
      }
    </data_table.Table>
    if @table.page_count > 1 { <data_table.Footer table={@table}/> }
  </section>
}

// An open box shows what's left to explain, and an explained one shows what's to be corrected.
view Difference(cell: Cell) {
  <span class="difference is-{cell.status().name}">
    match cell.status() {
      :matches => {
        <Icon name={icons.check}/>
        <span class="sr-only">"Matches"</span>
      }
      :explained => {
        <span class="sr-only">"Explained: "</span>
        {money.signed(cell.draft - cell.rebuilt)}
      }
      :open => "{money.signed(cell.gap())}"
    }
  </span>
}
