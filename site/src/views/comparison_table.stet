// A comparison's counts and rows, both before a revised draft is opened and after.
import extra/data_table
import ../payroll/comparison { Compared, Result }
import ../payroll/money

pub fn verdict_on(rows: [Compared]) -> Text {
  wrong = rows.count(row => row.result.goes_back)
  boxes = if wrong == 0 { "Nothing has" } else { wrong.with_noun("box has", "boxes have") }
  "{boxes} to go back to the provider"
}

table tone(goes_back: Bool) -> Literal {
  true  => "danger"
  false => "success"
}

live columns = [
  data_table.column("name", "Employee"),
  data_table.column("id", "ID"),
  data_table.column("box", "Box"),
  data_table.column("earlier", "Earlier"),
  data_table.column("revised", "Revised"),
  data_table.column("correct", "Correct"),
  data_table.column("result", "Result"),
]

pub view ComparisonTable(rows: List<Compared>) {
  var query = data_table.Query { page_size: 100 }

  // Either id can have spaces in it, so a row's key says how long the first is.
  live table = data_table.table(
    rows,
    row => "{row.id.size} {row.id} {row.box}",
    @columns,
    @query,
    on.query: @query = value,
  )

  <div class="comparison">
    <div class="counts">
      <Counts title="To go back" goes_back={true} rows={rows}/>
      <Counts title="Now correct" goes_back={false} rows={rows}/>
    </div>
    <data_table.Table
      table={@table}
      label="Comparison"
      empty="No box is wrong in either draft."
      class="sheet stacks"
    >
      view cell(row, field) {
        match field {
          "earlier" => <span class="muted">{money.figure(row.earlier)}</span>
          "revised" => <span class.danger={row.result.goes_back}>{money.figure(row.revised)}</span>
          "correct" => <b>{money.figure(row.correct)}</b>
          "result" => <span class="badge {tone(row.result.goes_back)}">{row.result.label}</span>
          else => "{@table.cell_text(row, field)}"
        }
      }
    </data_table.Table>
    if @table.page_count > 1 { <data_table.Footer table={@table}/> }
  </div>
}

// A result that no box has is there too, so that silence never has to be trusted.
view Counts(title: Str, goes_back: Bool, rows: List<Compared>) {
  <div>
    <p class="eyebrow">{title}</p>
    <dl>
      for result in Result.all.filter(it => it.goes_back == goes_back) {
        count = rows.count(row => row.result == result)
        <div class.goes-back={goes_back} class.nobody={count == 0}>
          <dt>{result.label}</dt>
          <dd>"{count.with_commas()}"</dd>
        </div>
      }
    </dl>
  </div>
}
