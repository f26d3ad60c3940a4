// Every box of every statement, with how far the draft is off.
import fields
import icons { Icon }
import extra/data_table { Column }
import ../desk
import ../payroll/books { Box }
import ../payroll/effect { Outcome }
import ../search/finding { Finding, Place }
import ../payroll/money
import ../payroll/statement { Cell }

data Row { position: Int, id: Text, name: Text, status: Text }
Row is fields.Fields

// A box's column is named by the box's position.
pub fn box_columns(boxes: [Box]) -> List<Column> {
  List.filled_by(boxes.size, i => {
    data_table.column("{i}", "Box {boxes[i].id}", numeric: true, cell_class: "box", has_data: false)
  })
}

pub view Grid(spotlight: Finding?) {
  live rows = List.filled_by(desk.statements.size, position => {
    employee = desk.books.employees[position]
    status = desk.statements[position].status().label
    Row { position, id: employee.id, name: employee.name, status }
  })

  live columns = [
    data_table.column("name", "Employee", also_shows: ["id"]),
    data_table.column("status", "Status", filter: true, hidden: true),
  ] + box_columns(desk.books.boxes)

  live table = data_table.table(@rows, row => row.id, @columns)

  <section class="statements" class.spotlit={spotlight is not none} aria-labelledby="statements">
    <header>
      <div>
        <h2 id="statements">"Draft minus stubs"</h2>
        <p class="muted">"A plus means that the draft is too high."</p>
      </div>
      <data_table.Search table={@table} label="Find an employee"/>
    </header>
    <data_table.Table table={@table} label="Statements" cards={false} class="sheet pin-first">
      view cell(row, field) {
        statement = desk.statements.get(row.position) else return
        if field.to_int() is some(box) {
          figures = statement.cells.get(box) else return
          outcome = spotlight?.outcome_at(Place { employee: row.position, box }) else :unchanged
          <Difference cell={figures} outcome={outcome}/>
        } else {
          <span class="who is-{statement.status().name}">{row.name}</span>
        }
      }
    </data_table.Table>
    if @table.page_count > 1 { <data_table.Footer table={@table}/> }
  </section>
}

// An open box shows what's left to explain, and an explained one shows what's to be corrected.
view Difference(cell: Cell, outcome: Outcome) {
  <span class="difference is-{cell.status().name} would-be-{outcome.name}">
    match cell.status() {
      :matches => {
        <Icon name={icons.check}/>
        <span class="sr-only">"Matches"</span>
      }
      :explained => {
        <span class="sr-only">"Explained: "</span>
        {money.signed(cell.draft - cell.rebuilt)}
      }
      :open => "{money.signed(cell.gap())}"
    }
  </span>
}
