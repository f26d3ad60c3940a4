// The figures that have to change before the statements go out.
import ./amending { RuleChange }
import ./basis { Basis }
import ./books { Books, Employee }
import ./faults { Fault }
import ./money { Usd }
import ./review { Review }
import ./statement { Cell, Statement, cell_of, statements_of }

// `employee` and `box` are positions in the books, and `reasons` are positions in the list of
// accepted entries.
pub data Correction { employee: Int, box: Int, cell: Cell, reasons: List<Int> = [] }

// What the box says once the corrections are made.
pub fn corrected(cell: Cell) -> Usd {
  // A figure is only ever replaced by the rebuilt one, and only when the difference is understood.
  claim result == if cell.is_open() { cell.draft } else { cell.rebuilt }

  if cell.status() == :explained { cell.rebuilt } else { cell.draft }
}

// A correction for each box whose whole difference is explained.
pub fn corrections(books: Books, review: Review, statements: [Statement]) -> List<Correction> {
  // No box is corrected that shouldn't be, none that should be is missed, and none is listed twice.
  claim every listed in result { is_due(listed, statements) }
  claim every employee, statement in statements {
    every box, cell in statement.cells {
      if cell.status() == :explained {
        any listed in result { listed.employee == employee and listed.box == box }
      }
    }
  }

  claim result.all_distinct(listed => (listed.employee, listed.box))

  // A correction is never put down to a rule change, or to a cause that's about another box.
  claim every listed in result {
    every reason in listed.reasons { bears_on(listed, books, review, reason) }
  }

  // Nobody's figure is changed without a reason being given (see `explained_by_an_entry`).
  claim every listed in result {
    if has_a_cause(listed, books, review) { not listed.reasons.is_empty() }
  }

  var found = explained_boxes(statements)
  for position in 0..review.entries.size { credit(edit found, books, review, position) }

  // Entries can cover for each other so well that none stands out, and then they share the blame.
  for edit correction in found {
    if correction.reasons.is_empty() {
      correction.reasons = entries_about(correction, books, review)
    }
  }

  found
}

fn entries_about(listed: Correction, books: Books, review: Review) -> List<Int> {
  claim every position in result { bears_on(listed, books, review, position) }
  claim every position in 0..review.entries.size {
    result.has(position) or not bears_on(listed, books, review, position)
  }

  (employee, box) = (books.employees[listed.employee].id, books.boxes[listed.box].id)
  List.filled_by(review.entries.size, i => i).filter(i => {
    review.entries[i].as_fault() is some(fault) and fault.concerns(employee, box)
  })
}

fn explained_boxes(statements: [Statement]) -> List<Correction> {
  claim every listed in result { is_due(listed, statements) and listed.reasons.is_empty() }
  claim result.all_distinct(listed => (listed.employee, listed.box))
  claim every employee, statement in statements {
    every box, cell in statement.cells {
      if cell.status() == :explained { result.has(Correction { employee, box, cell }) }
    }
  }

  var found = List<Correction>()
  for employee, statement in statements {
    // The boxes are found in order, so none is found twice.
    invariant every listed in found { listed.employee < employee }

    for box, cell in statement.cells {
      if cell.status() == :explained { found.push(Correction { employee, box, cell }) }
    }
  }

  found
}

spec fn is_due(listed: Correction, statements: [Statement]) -> Bool {
  statement = statements.get(listed.employee) else return false
  statement.cells.get(listed.box) == listed.cell and listed.cell.status() == :explained
}

spec fn bears_on(listed: Correction, books: Books, review: Review, position: Int) -> Bool {
  fault = review.entries.get(position)?.as_fault() else return false
  employee = books.employees.get(listed.employee) else return false
  box = books.boxes.get(listed.box) else return false
  fault.concerns(employee.id, box.id)
}

spec fn has_a_cause(listed: Correction, books: Books, review: Review) -> Bool {
  any position in 0..review.entries.size { bears_on(listed, books, review, position) }
}

// A box is only ever explained if an entry on the list is about it.
pub proof fn explained_by_an_entry(
  listed: Correction,
  books: Books,
  review: Review,
  statements: [Statement],
) {
  require is_due(listed, statements)
  claim if statements == statements_of(books, review.basis()) { has_a_cause(listed, books, review) }
}

// An entry moves a figure if that's different without it. Two entries can each take a box to its
// cap, so that neither is missed, and so one also counts if it moves the figure alone.
pub fn is_moved(
  cell: Cell,
  employee: Employee,
  box: Str,
  year: Int,
  alone: Basis,
  without: Basis,
) -> Bool {
  cell_of(employee, box, year, alone).expected != cell.rebuilt
    or cell_of(employee, box, year, without).expected != cell.expected
}

// A cause that's about everyone, with what can show that it doesn't hold for someone. `missing` has
// the faults that say whose statement is missing, and `later` has those accepted after this cause.
data GeneralCause { changes: List<RuleChange>, missing: List<Fault>, later: Basis }

// None unless the entry at this position is a cause that's the same for everyone.
fn general_cause_at(review: Review, position: Int) -> GeneralCause? {
  changes = try review.entries[position].cause()?.as_rule_changes()
  missing = review.entries.filter(entry => entry.cause()?.kind == :missing_statement)
  GeneralCause {
    changes,
    missing: missing.filter_map(entry => entry.as_fault()),
    later: Review { ..review, entries: review.entries[position + 1..] }.basis(),
  }
}

fn GeneralCause.holds_for(self, employee: Str, box: Str) -> Bool {
  not @is_statement_missing(employee, box) and not @is_overridden(employee, box)
}

fn GeneralCause.is_statement_missing(self, employee: Str, box: Str) -> Bool {
  @missing.any(fault => fault.concerns(employee, box))
}

// Whether the person's own later causes feed all the same codes to the box in another way.
fn GeneralCause.is_overridden(self, employee: Str, box: Str) -> Bool {
  (later, rules) = (@later.changes_in(employee, box), @later.rules)
  @changes.filter(general => general.box() == box).all(general => later.any(change => {
    change is :for_one(_, own) and own != general and own.as_in(rules) == general.as_in(rules)
  }))
}

// An entry is a reason for each correction whose figure it moves, unless it's only others' mistake.
fn credit(edit corrections: List<Correction>, books: Books, review: Review, position: Int) {
  claim corrections.size == (old corrections).size
  claim every i, was in old corrections {
    corrections[i] == Correction { ..was, reasons: corrections[i].reasons }
  }

  claim every i, was in old corrections {
    corrections[i].reasons == was.reasons
      or (corrections[i].reasons == was.reasons + [position]
        and bears_on(was, books, review, position))
  }

  fault = review.entries[position].as_fault() else return
  without = review.after(:withdraw(position)).basis()
  alone = Basis { rules: without.rules, faults: [fault] }
  general = general_cause_at(review, position)
  for edit correction in corrections {
    employee = books.employees[correction.employee]
    box = books.boxes[correction.box].id
    if not fault.concerns(employee.id, box) { continue }
    if general is some(cause) and not cause.holds_for(employee.id, box) { continue }
    if is_moved(correction.cell, employee, box, books.year, alone, without) {
      correction.reasons.push(position)
    }
  }
}
