// The company's total for each box, by quarter, beside the draft's.
import browser
import fields
import icons { Icon }
import extra/data_table
import ../desk
import ../files/writing
import ../payroll/money { Usd }
import ../payroll/totals { Total, totals_of }
import ./frame { Frame }

data Row {
  box: Text,
  title: Text,
  q1: Usd,
  q2: Usd,
  q3: Usd,
  q4: Usd,
  year: Usd,
  draft: Usd,
  difference: Usd,
}

Row is fields.Fields

fn row_of(total: Total) -> Row {
  Row {
    box: total.box.id,
    title: total.box.title,
    q1: total.quarters[0],
    q2: total.quarters[1],
    q3: total.quarters[2],
    q4: total.quarters[3],
    year: total.year(),
    draft: total.draft,
    difference: total.difference(),
  }
}

live columns = [
  ("box", "Box"), ("q1", "Q1"), ("q2", "Q2"), ("q3", "Q3"), ("q4", "Q4"), ("year", "Year"),
  ("draft", "Draft"), ("difference", "Difference"),
].map(((field, label)) => data_table.column(field, label, sortable: false))

pub view TotalsScreen() at "/totals" in Frame {
  live totals = totals_of(desk.books, desk.basis.rules)

  fn download() {
    draft = if desk.round is some(round) { "-draft-{round.number}" } else { "" }
    Files.download(File([writing.totals_csv(@totals)], "totals-{desk.books.year}{draft}.csv"))
  }

  <title>"Totals"</title>
  <header>
    <hgroup>
      <h1>"Totals by quarter"</h1>
      <p>
        "{desk.books.company}, {desk.books.year}"
        if desk.round is not none { ", {desk.draft_name}" }
      </p>
    </hgroup>
    <div class="row no-print">
      <button class="ghost" on.click={Window.print()}><Icon name={icons.printer}/>"Print"</button>
      <button class="primary" on.click={download()}>
        <Icon name={icons.download}/>"Download the totals"
      </button>
    </div>
  </header>
  <TotalsTable rows={@totals.map(row_of)}/>
  <p class="muted note">
    "The quarters go by the date paid and the rules in force, and leave out voided checks. "
    "A cap applies to each employee’s year so far. Difference is Draft minus Year. "
    "Two people’s mistakes can cancel, so 0.00 doesn’t mean that every statement is right."
  </p>
}

view TotalsTable(rows: List<Row>) {
  // Every box is on the one page, so that all of them are printed.
  live table =
    data_table.table(rows, row => row.box, @columns, data_table.Query { page_size: rows.size })

  <data_table.Table table={@table} label="Totals" class="sheet stacks totals">
    view cell(row, field) {
      match field {
        "box" => <span class="box"><b>{row.box}</b> " " <small>{row.title}</small></span>
        "q1" => "{money.figure(row.q1)}"
        "q2" => "{money.figure(row.q2)}"
        "q3" => "{money.figure(row.q3)}"
        "q4" => "{money.figure(row.q4)}"
        "year" => <b>{money.figure(row.year)}</b>
        "draft" => "{money.figure(row.draft)}"
        else => <span class.off={row.difference != 0}>{money.signed(row.difference)}</span>
      }
    }
  </data_table.Table>
}
