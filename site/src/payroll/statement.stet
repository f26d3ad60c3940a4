// An employee's draft statement, set beside what the stubs say.
import ./basis {
  Basis, Change, bearing_on, cap_after, departures, feed_after, held_in, recount_in, slip_in,
  times_counted,
}
import ./books { Books, Check, Employee }
import ./money { Usd }
import ./rules { Feed }

// One box of one statement. `rebuilt` is what it should say, and `expected` is what the draft
// would say if its known faults were the whole story.
pub data Cell { draft: Usd, rebuilt: Usd, expected: Usd }

// These are in order from best to worst.
pub table Status | label: Str {
  matches        | "Matches"
  explained      | "Explained"
  open           | "Unexplained"
}

// The cells are in the order of the books' boxes.
pub data Statement { cells: List<Cell> }

// How much of the draft's figure is still unexplained.
pub fn Cell.gap(self) -> Usd { @draft - @expected }

pub fn Cell.is_open(self) -> Bool { @draft != @expected }

pub fn Cell.status(self) -> Status {
  // There's no tolerance, so a box that's a cent out never passes.
  claim (result == :matches) == (@draft == @rebuilt and @draft == @expected)
  claim (result == :open) == (@draft != @expected)

  if @is_open() { :open } else if @draft == @rebuilt { :matches } else { :explained }
}

// A statement is as bad as its worst box.
pub fn Statement.status(self) -> Status {
  claim (result == :matches) == @cells.all(cell => cell.status() == :matches)
  claim (result == :open) == @cells.any(cell => cell.status() == :open)

  if @cells.any(cell => cell.is_open()) { return :open }
  if @cells.all(cell => cell.status() == :matches) { :matches } else { :explained }
}

pub fn cell_of(employee: Employee, box: Str, year: Int, basis: Basis) -> Cell {
  spec counted = employee.checks.sum(check => as_drafted(basis, employee.id, box, check, year))
  spec held = held_in(basis.faults, employee.id, box)
  spec cap = cap_after(basis.rules.for_box(box).cap, departures(held, employee.id), box)
  spec slip = slip_in(held, employee.id, box)

  claim result.draft == (employee.draft.get(box) else 0)
  claim result.rebuilt == basis.rules.for_box(box).rebuild(employee.checks, year)

  // The draft's cap is applied once too, to all that it counted, and a slip comes on top of that.
  claim result.expected
    == slip + if cap is some(limit) and counted > limit { limit } else { counted }

  // However many checks were miscounted, only a slip can explain a figure that's over the cap.
  claim if cap is some(limit) and slip == 0 { result.expected <= limit }

  // A box with no known faults is expected to be right.
  claim if basis.faults.is_empty() { result.expected == result.rebuilt }
  claim result.expected == result.rebuilt
    or any fault in basis.faults { fault.concerns(employee.id, box) }

  method = basis.method(employee.id, box)
  prove every check in employee.checks {
    method.rule.fed_by(check)
      == drafted_total(basis, employee.id, box, check, :add)
        - drafted_total(basis, employee.id, box, check, :subtract)
  }

  Cell {
    draft: employee.drafted(box),
    rebuilt: basis.rules.for_box(box).rebuild(employee.checks, year),
    expected: method.figure(method.total(employee, year)),
  }
}

// What one check put toward the draft's box, if the known faults are the whole story.
spec fn as_drafted(basis: Basis, employee: Str, box: Str, check: Check, year: Int) -> Usd {
  added = drafted_total(basis, employee, box, check, :add)
  subtracted = drafted_total(basis, employee, box, check, :subtract)
  recount = recount_in(held_in(basis.faults, employee, box), employee, check.id)
  (added - subtracted) * times_counted(recount, check, year)
}

spec fn drafted_total(basis: Basis, employee: Str, box: Str, check: Check, feed: Feed) -> Usd {
  rule = basis.rules.for_box(box)
  changes = departures(held_in(basis.faults, employee, box), employee)
  check.lines.sum(line => {
    if feed_after(rule.feed(line.code), changes, box, line.code) == feed { line.amount } else { 0 }
  })
}

// A box goes by its own stubs, its rule and the changes that have a bearing on it, and nothing
// else.
pub proof fn same_changes_same_figures(
  a: Employee,
  b: Employee,
  box: Str,
  year: Int,
  x: Basis,
  y: Basis,
) {
  require a.id == b.id and a.checks == b.checks and identical(x.rules, y.rules)
  claim cell_of(a, box, year, x).rebuilt == cell_of(b, box, year, y).rebuilt
  claim if bearing_on(x.faults, a.id, box) == bearing_on(y.faults, a.id, box) {
    cell_of(a, box, year, x).expected == cell_of(b, box, year, y).expected
  }
}

pub fn statement_of(books: Books, employee: Employee, basis: Basis) -> Statement {
  Statement { cells: books.boxes.map(box => cell_of(employee, box.id, books.year, basis)) }
}

// Everyone's statements, in the order of the books' employees.
pub fn statements_of(books: Books, basis: Basis) -> List<Statement> {
  claim result.size == books.employees.size
  claim every statement in result { statement.cells.size == books.boxes.size }
  claim every i, employee in books.employees {
    every j, box in books.boxes {
      result[i].cells[j] == cell_of(employee, box.id, books.year, basis)
    }
  }

  books.employees.map(employee => statement_of(books, employee, basis))
}

// The statements as they'd be with more faults. The search asks this of every cause that it thinks
// of, so only the boxes that those faults concern are added up again.
pub fn restated(
  books: Books,
  basis: Basis,
  current: [Statement],
  faults: [Change],
) -> List<Statement> {
  claim if current == statements_of(books, basis) {
    result == statements_of(books, basis.with_faults(faults))
  }

  after = basis.with_faults(faults)
  prove every employee in books.employees {
    every box in books.boxes {
      if not faults.any(fault => fault.concerns(employee.id, box.id)) {
        bearing_on(after.faults, employee.id, box.id)
          == bearing_on(basis.faults, employee.id, box.id)
      }
    }
  }

  List.filled_by(books.employees.size, i => Statement {
    cells: List.filled_by(books.boxes.size, j => {
      employee = books.employees[i]
      box = books.boxes[j].id
      if faults.any(fault => fault.concerns(employee.id, box)) {
        cell_of(employee, box, books.year, after)
      } else {
        current[i].cells[j]
      }
    }),
  })
}
