// The rules, as a table of pay codes against boxes. An edit here is only a proposal, and is shown
// with what it would fix and break until it's accepted or discarded.
import fields
import icons { Icon }
import extra/data_table
import widgets/toasts
import ../desk
import ../payroll/amending { RuleChange, amended }
import ../payroll/cause
import ../payroll/money
import ../payroll/rules { Cap, Feed }
import ../payroll/wording
import ./frame { Frame }
import ./tally { Tally }

// The row that has no code is for the caps.
data Row { code: Text? }
Row is fields.Fields

table feed_label(feed: Feed) -> Str {
  :ignore   => "Ignore"
  :add      => "+ Add"
  :subtract => "− Subtract"
}

live proposed = amended(desk.basis.rules, desk.rule_edits)

fn is_edited(setting: RuleChange) -> Bool { desk.rule_edits.has(setting) }

fn box_in_column(field: Str) -> Text? { desk.books.boxes.get(try field.to_int())?.id }

pub view RuleEditor() at "/rules" in Frame {
  <title>"Rules"</title>
  <hgroup>
    <h1>"What feeds each box"</h1>
    <p>
      "A check counts in the year that it’s paid, unless it’s voided. A cap applies once, to an employee’s whole year."
    </p>
  </hgroup>
  <div class="editor">
    <RuleTable/>
    <aside aria-label="Your proposal">
      if desk.rule_edits.is_empty() {
        <Icon name={icons.flask_conical}/>
        <h2>"Try a change"</h2>
        <p class="muted">
          "Change any cell to see which statements it would fix, and which it would break. Nothing changes until you accept it."
        </p>
      } else {
        <Proposal/>
      }
    </aside>
  </div>
}

view RuleTable() {
  live rows = desk.books.codes.map(code => Row { code }) + [Row { code: none }]
  live columns = [data_table.column("code", "Pay code", sortable: false)]
    + List.filled_by(desk.books.boxes.size, i => {
      box = desk.books.boxes[i]
      data_table.column("{i}", "{box.id} {box.title}", has_data: false)
    })

  var query = data_table.Query { page_size: 100 }
  live table =
    data_table.table(@rows, row => row.code else "", @columns, @query, on.query: @query = value)

  <div class="stack">
    <data_table.Table table={@table} label="Rules" cards={false} class="sheet pin-first">
      view cell(row, field) {
        match (box_in_column(field), row.code) {
          (some(box), some(code)) => <FeedField box={box} code={code}/>
          (some(box), none) => <CapField box={box}/>
          (none, some(code)) => "{code}"
          (none, none) => <b>"Yearly cap"</b>
        }
      }
    </data_table.Table>
    if @table.page_count > 1 { <data_table.Footer table={@table}/> }
  </div>
}

view FeedField(box: Text, code: Text) {
  live feed = @proposed.for_box(box).feed(code)

  <select
    class="setting feed-{@feed.name}"
    class.edited={is_edited(:feed(box, code, @feed))}
    aria-label="{code} in box {box}"
    value={@feed}
    on.change={desk.edit_rule(:feed(box, code, value))}
  >
    for choice in Feed.all {
      <option value={choice.name}>{feed_label(choice)}</option>
    }
  </select>
}

view CapField(box: Text) {
  live cap = @proposed.for_box(box).cap

  fn set_cap(typed: Str) {
    if typed.is_blank() { return desk.edit_rule(:cap(box, none)) }
    if money.read(typed) is some(amount) and Cap.of(amount) is some(valid) {
      desk.edit_rule(:cap(box, valid))
    } else {
      toasts.show(
        "“{typed}” isn’t a cap. Write one like 184,500.00, or leave it blank.",
        kind: :error,
      )
    }
  }

  <input
    class="setting"
    class.edited={is_edited(:cap(box, @cap))}
    aria-label="Yearly cap on box {box}"
    inputmode="decimal"
    size="8"
    placeholder="None"
    value={@cap.map(amount => money.figure(amount)) else ""}
    on.change={set_cap(value)}
  />
}

view Proposal() {
  live impacts = desk.review.preview(desk.books, :accept(:new_rules(desk.rule_edits)))

  <h2>"Your proposal"</h2>
  <ul>
    for sentence in wording.rule_sentences(desk.books, desk.rule_edits) { <li>{sentence}</li> }
  </ul>
  <div role="status"><Tally books={desk.books} impacts={@impacts}/></div>
  <div class="row">
    <button
      class="primary"
      on.click={desk.open_review(:cause(cause.for_everyone(:proposed, desk.rule_edits)))}
    >
      "Review"
    </button>
    <button on.click={desk.discard_rule_edits()}>"Discard"</button>
  </div>
}
