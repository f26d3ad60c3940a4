// One employee's statement, with one box opened up.
import icons { Icon }
import widgets/tabs
import /site/src/desk
import /site/src/payroll/books { Box }
import /site/src/payroll/breakdown
import /site/src/payroll/money
import /site/src/payroll/statement { Cell, Statement }
import /site/src/search/finding { Place }
import ../difference { Difference }
import ../frame { Frame }
import ./chart { Chart }
import ./check_table { CheckTable }
import ./reasons { Reasons }
import ./sum { Sum }

// `id` is in the query, since a path can't hold every ID.
// `box` is a box's id. Without one, the first box that's unexplained is opened.
pub view EmployeeScreen(id: Text = "", edit box: Text = "") at "/employees" in Frame {
  <a class="back" href="/"><Icon name={icons.arrow_left}/>"All statements"</a>
  if desk.books.employees.find_where(employee => employee.id == id) is some(position) {
    <EmployeeStatement key={id} position={position} box={edit @box}/>
  } else {
    <title>"Not found"</title>
    <h1>"Nobody has the id {id}"</h1>
  }
}

view EmployeeStatement(position: Int, edit box: Text) {
  // The opening box is settled once, so that it doesn't jump when a cause is accepted.
  var first_open = desk.statements[position].cells.find_where(cell => cell.is_open()) else 0
  live chosen = desk.books.boxes.find_where(it => it.id == @box) else @first_open

  employee = desk.books.employees.get(position) else return
  statement = desk.statements.get(position) else return

  <title>{employee.name}</title>
  <hgroup>
    <h1>{employee.name}</h1>
    <p>
      "{employee.id} · {employee.checks.size.with_noun("pay stub")} · "
      if employee.draft.is_empty() { "Not in the draft · " }
      <b class="verdict is-{statement.status().name}">{statement.status().label}</b>
    </p>
  </hgroup>
  <tabs.Tabs
    id="boxes"
    class="form"
    aria-label="Boxes"
    items={List.filled_by(statement.cells.size, i => i)}
    selected={@chosen}
    on.select={@box = desk.books.boxes[value].id}
  >
    view label(i) {
      heading = desk.books.boxes.get(i) else return
      cell = statement.cells.get(i) else return
      <Tile box={heading} cell={cell}/>
    }
  </tabs.Tabs>
  <tabs.Panel id="boxes"><OpenBox position={position} box={@chosen}/></tabs.Panel>
}

view Tile(box: Box, cell: Cell) {
  <span class="tile">
    <small><b>{box.id}</b>" {box.title}"</small>
    <span class="drafted">{money.figure(cell.draft)}</span>
    <Difference cell={cell}/>
  </span>
}

view OpenBox(position: Int, box: Int) {
  employee = desk.books.employees.get(position) else return
  id = desk.books.boxes.get(box)?.id else return
  cell = desk.statements.get(position)?.cells.get(box) else return
  rule = desk.basis.rules.for_box(id)
  postings = breakdown.by_check(rule, employee.checks, desk.books.year)

  <div class="opened">
    <div class="stack">
      <h2>"How box {id} adds up"</h2>
      <Sum
        totals={breakdown.by_code(rule, desk.books.codes, employee.checks, desk.books.year)}
        cell={cell}
      />
      if cell.is_open() {
        <Reasons place={Place { employee: position, box }} cell={cell}/>
      }
    </div>
    <div class="stack">
      <h2>"Check by check"</h2>
      <Chart postings={postings} cell={cell} cap={rule.cap} year={desk.books.year}/>
      <CheckTable postings={postings} year={desk.books.year}/>
    </div>
  </div>
}
