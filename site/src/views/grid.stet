// Every box of every statement, with how far the draft is off.
import fields
import extra/data_table
import ../desk
import ../search/finding { Finding, Place }
import ./difference { Difference, box_column }

data Row { position: Int, id: Text, name: Text, status: Text }
Row is fields.Fields

pub view Grid(spotlight: Finding?) {
  live rows = List.filled_by(desk.statements.size, position => {
    id = desk.books.employees[position].id
    status = desk.statements[position].status().label
    Row { position, id, name: desk.labels[position], status }
  })

  live columns = [
    data_table.column("name", "Employee", also_shows: ["id"]),
    data_table.column("status", "Status", filter: true, hidden: true),
  ] + List.filled_by(desk.books.boxes.size, i => box_column(i, desk.books.boxes[i]))

  live table = data_table.table(@rows, row => row.id, @columns)

  <section class="statements" class.spotlit={spotlight is not none} aria-labelledby="statements">
    <header>
      <div>
        <h2 id="statements">"Draft minus stubs"</h2>
        <p class="muted">"A plus means that the draft is too high. Open a box to see it add up."</p>
      </div>
      <data_table.Filter table={@table} field="status"/>
      <data_table.Search table={@table} label="Find an employee"/>
    </header>
    <data_table.Table table={@table} label="Statements" cards={false} class="sheet pin-first">
      view header(index, column) {
        if column.field.to_int() is some(position) {
          box = desk.books.boxes.get(position) else return
          <th class="box" scope="col">{column.label} " " <small>{box.title}</small></th>
        } else {
          <data_table.Header table={@table} index={index} column={column}/>
        }
      }
      view cell(row, field) {
        statement = desk.statements.get(row.position) else return
        if field.to_int() is some(box) {
          figures = statement.cells.get(box) else return
          outcome = spotlight?.outcome_at(Place { employee: row.position, box }) else :unchanged
          id = desk.books.boxes.get(box)?.id else return
          // The name is the row's one stop for the Tab key, and a box is a shortcut for the
          // pointer.
          <a href="/employees?id={row.id}&box={id}" tabindex="-1">
            <Difference cell={figures} outcome={outcome}/>
          </a>
        } else {
          <a class="who is-{statement.status().name}" href="/employees?id={row.id}">{row.name}</a>
        }
      }
    </data_table.Table>
    if @table.page_count > 1 { <data_table.Footer table={@table}/> }
  </section>
}
