// A change's effect on every employee, box by box.
import fields
import icons { Icon }
import extra/data_table
import ../payroll/books { Books }
import ../payroll/effect { Impact, Outcome }
import ./difference { Difference, box_column }
import ./tally { Tally }

data Row { position: Int, id: Text, name: Text, outcome: Outcome }
Row is fields.Fields

pub view EffectTable(books: Books, impacts: List<Impact>) {
  live labels = books.labels()
  live rows = impacts.map(impact => {
    at = impact.employee
    Row { position: at, id: books.employees[at].id, name: @labels[at], outcome: impact.outcome }
  })

  live touched_boxes = List
    .filled_by(books.boxes.size, box => box)
    .filter(box => impacts.any(impact => impact.outcome_at(box) != :unchanged))

  live columns = [data_table.column("name", "Employee"), data_table.column("outcome", "Effect")]
    + @touched_boxes.map(box => box_column(box, books.boxes[box]))

  live table = data_table.table(@rows, row => row.id, @columns, default_sort: "outcome")

  <section class="effect" aria-label="Effect on every employee">
    <Tally books={books} impacts={impacts}/>
    <data_table.Table table={@table} label="Every employee" class="sheet stacks pin-first">
      view cell(row, field) {
        if field.to_int() is some(box) {
          impact = impacts.get(row.position) else return
          <Move impact={impact} box={box}/>
        } else if field == "outcome" {
          <span class="outcome would-be-{row.outcome.name}">{row.outcome.label}</span>
        } else {
          {row.name}
        }
      }
    </data_table.Table>
    if @table.page_count > 1 { <data_table.Footer table={@table}/> }
  </section>
}

// The box's difference as it is now, and as it would be.
view Move(impact: Impact, box: Int) {
  before = impact.before.cells.get(box) else return
  after = impact.after.cells.get(box) else return

  if before == after { return }
  <span class="move">
    <Difference cell={before}/>
    <span class="after">
      <Icon name={icons.arrow_right}/>
      <span class="sr-only">" becomes "</span>
      if before.is_open() and after.status() == :explained {
        <span class="outcome is-explained">"Explained"</span>
      } else {
        <Difference cell={after} outcome={impact.outcome_at(box)}/>
      }
    </span>
  </span>
}
