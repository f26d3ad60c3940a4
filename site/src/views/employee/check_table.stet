// An employee's checks, with what each puts in one box.
import fields
import time { Date }
import extra/data_table
import /site/src/payroll/books { Check }
import /site/src/payroll/breakdown { Posting }
import /site/src/payroll/money { Usd }
import /site/src/payroll/wording

data Row {
  id: Int,
  number: Text,
  worked_through: Date,
  paid_on: Date,
  note: Text,
  counts: Bool,
  share: Usd,
  so_far: Usd,
}

Row is fields.Fields

fn note_on(check: Check, year: Int) -> Text {
  if check.is_void { return "Voided, so not counted" }
  if check.paid_on.year != year { return "Belongs to {check.paid_on.year}" }
  if check.worked_through.year != year { return "{check.worked_through.year} work, counted here" }
  ""
}

live columns = [
  data_table.column("number", "Check"),
  data_table.column("worked_through", "Work through"),
  data_table.column("paid_on", "Paid on"),
  data_table.column("note", "Note"),
  data_table.column("share", "Amount"),
  data_table.column("so_far", "Box so far"),
]

pub view CheckTable(postings: List<Posting>, year: Int) {
  live rows = postings.map(posting => Row {
    id: posting.check.id,
    number: posting.check.number,
    worked_through: posting.check.worked_through,
    paid_on: posting.check.paid_on,
    note: note_on(posting.check, year),
    counts: posting.check.belongs_in(year),
    share: posting.share,
    so_far: posting.so_far,
  })

  var query = data_table.Query { page_size: 100 }
  live table =
    data_table.table(@rows, row => "{row.id}", @columns, @query, on.query: @query = value)

  <data_table.Table
    table={@table}
    label="Checks"
    empty="There are no pay stubs."
    cards={false}
    class="sheet"
  >
    view cell(row, field) {
      match field {
        "worked_through" => "{wording.date(row.worked_through)}"
        "paid_on" => "{wording.date(row.paid_on)}"
        "note" => if row.note != "" { <span class="badge">{row.note}</span> }
        "share" => if row.counts {
          "{money.figure(row.share)}"
        } else {
          <s class="muted">{money.figure(row.share)}</s>
        }
        "so_far" => "{money.figure(row.so_far)}"
        else => "{row.number}"
      }
    }
  </data_table.Table>
  if @table.page_count > 1 { <data_table.Footer table={@table}/> }
}
