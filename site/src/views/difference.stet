// How a box is shown in a table that has a row for each employee.
import icons { Icon }
import extra/data_table { Column }
import ../payroll/books { Box }
import ../payroll/effect { Outcome }
import ../payroll/money
import ../payroll/statement { Cell }

// A box's column is named by the box's position.
pub fn box_column(position: Int, box: Box) -> Column {
  data_table.column("{position}", "Box {box.id}", numeric: true, has_data: false)
}

// An open box shows what's left to explain, and an explained one shows what's to be corrected.
pub view Difference(cell: Cell, outcome: Outcome = :unchanged) {
  <span class="difference is-{cell.status().name} would-be-{outcome.name}">
    match cell.status() {
      :matches => {
        <Icon name={if outcome == :broken { icons.x } else { icons.check }}/>
        <span class="sr-only">"Matches"</span>
      }
      :explained => {
        <span class="sr-only">"Explained: "</span>
        {money.signed(cell.draft - cell.rebuilt)}
      }
      :open => "{money.signed(cell.gap())}"
    }
  </span>
}
