// An employee's draft statement, set beside what the stubs say.
import ./amending { RuleChange, cap_after, feed_after }
import ./basis { Basis }
import ./books { Books, Check, Employee }
import ./faults { Change, bearing_on, held_in }
import ./method { Method, departures, follows_changes, recount_in, slip_in, times_counted }
import ./money { Usd }
import ./rules { Feed, Rule }

// One box of one statement. `rebuilt` is what it should say, and `expected` is what the draft
// would say if its known faults were the whole story.
pub data Cell { draft: Usd, rebuilt: Usd, expected: Usd }

// These are in order from best to worst.
pub table Status | label: Str {
  matches        | "Matches"
  explained      | "Explained"
  open           | "Unexplained"
}

// The cells are in the order of the books' boxes.
pub data Statement { cells: List<Cell> }

// How much of the draft's figure is still unexplained.
pub fn Cell.gap(self) -> Usd { @draft - @expected }

pub fn Cell.is_open(self) -> Bool { @draft != @expected }

pub fn Cell.status(self) -> Status {
  // There's no tolerance, so a box that's a cent out never passes.
  claim (result == :matches) == (@draft == @rebuilt and @draft == @expected)
  claim (result == :open) == (@draft != @expected)

  if @is_open() { :open } else if @draft == @rebuilt { :matches } else { :explained }
}

// A statement is as bad as its worst box.
pub fn Statement.status(self) -> Status {
  claim (result == :matches) == @cells.all(cell => cell.status() == :matches)
  claim (result == :open) == @cells.any(cell => cell.status() == :open)

  if @cells.any(cell => cell.is_open()) { return :open }
  if @cells.all(cell => cell.status() == :matches) { :matches } else { :explained }
}

// The draft has no statement, or one of zeros, for someone who's due one.
pub fn Statement.is_missing(self) -> Bool {
  @cells.all(cell => cell.draft == 0) and @cells.any(cell => cell.rebuilt != 0)
}

pub fn cell_of(employee: Employee, box: Str, year: Int, basis: Basis) -> Cell {
  spec rule = basis.rules.for_box(box)
  spec held = held_in(basis.faults, employee.id, box)
  spec bearing = bearing_on(basis.faults, employee.id, box)
  spec cap = cap_after(rule.cap, departures(held, employee.id), box)

  claim result.draft == (employee.draft.get(box) else 0)
  claim result.rebuilt == rule.rebuild(employee.checks, year)
  claim result.rebuilt == drafted_with([], rule, employee.id, employee.checks, box, year)

  // What's expected goes by the changes that hold in the box, and those that bear on it are enough.
  claim result.expected == drafted_with(held, rule, employee.id, employee.checks, box, year)
  claim result.expected == drafted_with(bearing, rule, employee.id, employee.checks, box, year)

  // However many checks were miscounted, only a slip can explain a figure that's over the cap.
  claim if cap is some(limit) and slip_in(held, employee.id, box) == 0 { result.expected <= limit }

  // A box that no known fault is about is expected to be right.
  claim result.expected == result.rebuilt
    or any fault in basis.faults { fault.concerns(employee.id, box) }

  method = basis.method(employee.id, box)
  proof is_drafted_with(held, method, rule, employee.id, employee.checks, box, year)
  proof is_drafted_with(bearing, method, rule, employee.id, employee.checks, box, year)
  proof is_drafted_with([], Method { rule }, rule, employee.id, employee.checks, box, year)

  Cell {
    draft: employee.drafted(box),
    rebuilt: basis.rules.for_box(box).rebuild(employee.checks, year),
    expected: method.figure(method.total(employee, year)),
  }
}

// What a draft has in the box, if these changes are the whole story. Its cap is applied once too,
// to all that it counted, and a slip comes on top of that.
pub spec fn drafted_with(
  changes: [Change],
  rule: Rule,
  employee: Str,
  checks: [Check],
  box: Str,
  year: Int,
) -> Usd {
  opaque
  counted = checks.sum(check => as_drafted(changes, rule, employee, box, check, year))
  cap = cap_after(rule.cap, departures(changes, employee), box)
  slip_in(changes, employee, box)
    + if cap is some(limit) and counted > limit { limit } else { counted }
}

// What one check put toward the draft's box.
spec fn as_drafted(
  changes: [Change],
  rule: Rule,
  employee: Str,
  box: Str,
  check: Check,
  year: Int,
) -> Usd {
  added = drafted_total(departures(changes, employee), rule, box, check, :add)
  subtracted = drafted_total(departures(changes, employee), rule, box, check, :subtract)
  (added - subtracted) * times_counted(recount_in(changes, employee, check.id), check, year)
}

spec fn drafted_total(
  changes: [RuleChange],
  rule: Rule,
  box: Str,
  check: Check,
  feed: Feed,
) -> Usd {
  check.lines.sum(line => {
    if feed_after(rule.feed(line.code), changes, box, line.code) == feed { line.amount } else { 0 }
  })
}

proof fn is_drafted_with(
  changes: [Change],
  method: Method,
  rule: Rule,
  employee: Str,
  checks: [Check],
  box: Str,
  year: Int,
) {
  require follows_changes(method, rule, changes, employee, box)

  spec total = checks.sum(
    check => method.rule.fed_by(check) * times_counted(method.counts.get(check.id), check, year)
  )

  claim drafted_with(changes, rule, employee, checks, box, year)
    == method.excess + if method.rule.cap is some(cap) and total > cap { cap } else { total }

  prove every check in checks {
    method.rule.fed_by(check)
      == drafted_total(departures(changes, employee), rule, box, check, :add)
        - drafted_total(departures(changes, employee), rule, box, check, :subtract)
  }
}

pub fn statement_of(books: Books, employee: Employee, basis: Basis) -> Statement {
  Statement { cells: books.boxes.map(box => cell_of(employee, box.id, books.year, basis)) }
}

// Everyone's statements, in the order of the books' employees.
pub fn statements_of(books: Books, basis: Basis) -> List<Statement> {
  claim result.size == books.employees.size
  claim every statement in result { statement.cells.size == books.boxes.size }
  claim every i, employee in books.employees {
    every j, box in books.boxes {
      result[i].cells[j] == cell_of(employee, box.id, books.year, basis)
    }
  }

  books.employees.map(employee => statement_of(books, employee, basis))
}

// The statements as they'd be with one more fault, which has these changes. The search asks this of
// every cause that it thinks of, so only the boxes that they concern are added up again.
pub fn restated(
  books: Books,
  basis: Basis,
  current: [Statement],
  changes: [Change],
) -> List<Statement> {
  claim if current == statements_of(books, basis) {
    result == statements_of(books, basis.with_fault(changes))
  }

  after = basis.with_fault(changes)
  prove every employee in books.employees {
    every box in books.boxes {
      if not changes.any(change => change.concerns(employee.id, box.id)) {
        bearing_on(after.faults, employee.id, box.id)
          == bearing_on(basis.faults, employee.id, box.id)
      }
    }
  }

  // Each person whose statement is missing has a cause with all their checks in it, so the others
  // are passed over without going through those.
  people = Set.of(changes.map(change => change.employee()))
  is_for_all = people.has(none)
  List.filled_by(books.employees.size, i => {
    employee = books.employees[i]
    if not is_for_all and not people.has(employee.id) { return current[i] }
    Statement {
      cells: List.filled_by(books.boxes.size, j => {
        box = books.boxes[j].id
        if changes.any(change => change.concerns(employee.id, box)) {
          cell_of(employee, box, books.year, after)
        } else {
          current[i].cells[j]
        }
      }),
    }
  })
}
