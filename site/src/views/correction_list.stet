// The causes that have been accepted, and the figures that they change.
import browser
import fields
import icons { Icon }
import extra/data_table
import ../desk
import ../files/writing
import ../payroll/corrections
import ../payroll/money { Usd }
import ../payroll/review { Entry }
import ../payroll/wording
import ./frame { Frame }

data Row { id: Text, name: Text, box: Text, draft: Usd, correct: Usd, change: Usd, why: List<Int> }
Row is fields.Fields

live listed = corrections.corrections(desk.books, desk.review, desk.statements)

pub view CorrectionList() at "/corrections" in Frame {
  live open = desk.statements.sum(statement => statement.cells.count(cell => cell.is_open()))
  live people = Set.of(@listed.map(correction => correction.employee)).size

  <title>"Corrections"</title>
  <header>
    <hgroup>
      <h1>"Correction list"</h1>
      <p>
        "{@listed.size.with_noun("figure")} to change on {@people.with_noun("statement")} "
        "· {desk.books.company}, {desk.books.year}"
        if desk.round is not none { ", {desk.draft_name}" }
      </p>
    </hgroup>
    if not desk.review.entries.is_empty() { <Downloads/> }
  </header>
  if @open > 0 {
    <p class="alert warning">
      <span>
        "{@open.with_noun("box is", "boxes are")} still unexplained, and not corrected here. "
        <a href="/">"See the likely causes"</a>
      </span>
    </p>
  }
  if desk.review.entries.is_empty() {
    <div class="empty">
      <Icon name={icons.list_checks}/>
      <p>"Nothing has been accepted yet. Each cause that you accept is listed here."</p>
    </div>
  } else {
    <div class="ledger">
      <ol class="entries" tabindex="-1">
        for position, entry in desk.review.entries key position {
          <AcceptedEntry position={position} entry={entry}/>
        }
      </ol>
      <Figures/>
    </div>
  }
}

view Downloads() {
  fn download_list() {
    text = writing.corrections_csv(desk.books, desk.review, @listed)
    Files.download(File([text], "corrections-{desk.books.year}.csv"))
  }

  fn download_statements() {
    text = writing.statements_csv(desk.books, desk.statements, corrections.corrected)
    Files.download(File([text], "corrected-statements-{desk.books.year}.csv"))
  }

  <div class="row no-print">
    <button class="ghost wide-only" on.click={Window.print()}>
      <Icon name={icons.printer}/>"Print"
    </button>
    <button on.click={download_statements()}>
      <Icon name={icons.download}/>"Corrected statements"
    </button>
    <button class="primary" on.click={download_list()}>
      <Icon name={icons.download}/>"Download the list"
    </button>
  </div>
}

view AcceptedEntry(position: Int, entry: Entry) {
  live title = wording.entry_title(desk.books, entry)
  live figures = @listed.count(correction => correction.reasons.has(position))

  <li>
    <span class="reason">"{position + 1}"</span>
    <div>
      <h2>{@title}</h2>
      <small>
        match entry {
          :fault(cause) => "{cause.kind.label} · behind {@figures.with_noun("figure")}"
          :carried(cause, _) => {
            "{cause.kind.label} · carried over · behind {@figures.with_noun("figure")}"
          }
          :new_rules(_) => "A change to your rules"
        }
      </small>
    </div>
    <button
      class="small ghost no-print"
      aria-label="Withdraw: {@title}"
      on.click={desk.open_review(:withdrawal(position))}
    >
      "Withdraw"
    </button>
  </li>
}

view Figures() {
  live rows = @listed.map(correction => {
    (draft, correct) = (correction.cell.draft, corrections.corrected(correction.cell))
    Row {
      id: "{correction.employee}-{correction.box}",
      name: desk.labels[correction.employee],
      box: desk.books.boxes[correction.box].id,
      draft,
      correct,
      change: correct - draft,
      why: correction.reasons,
    }
  })

  live table = data_table.table(
    @rows,
    row => row.id,
    [
      data_table.column("name", "Employee", width: 200),
      data_table.column("box", "Box", width: 72, cell_class: "wrap"),
      data_table.column("draft", "Draft"),
      data_table.column("correct", "Correct"),
      data_table.column("change", "Change"),
      data_table.column("reasons", "Why", width: 128, cell_class: "wrap", has_data: false),
    ],
    is_paged: false,
  )

  <data_table.Table
    table={@table}
    label="Figures to change"
    empty="No figure has to change yet."
    class="sheet stacks figures"
  >
    view cell(row, field) {
      match field {
        "draft" => <span class="muted">{money.figure(row.draft)}</span>
        "correct" => <b>{money.figure(row.correct)}</b>
        "change" => "{money.signed(row.change)}"
        "reasons" => for reason in row.why {
          <span class="reason">"{reason + 1}"</span>
          " "
        }
        else => "{@table.cell_text(row, field)}"
      }
    }
  </data_table.Table>
}
