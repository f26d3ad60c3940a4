// What a revised draft did with each box that's wrong in it, or in the draft before it.
import fields
import text_search
import ./basis { Basis }
import ./books { Books, Employee, absent, person_in }
import ./corrections { corrections }
import ./faults { BoxKey, Fault, bearing_on }
import ./money { Usd }
import ./review { Review }
import ./statement { Cell, cell_of, drafted_with, statements_of }

// These are in the order in which a comparison lists them.
pub table Result    | label: Str          | goes_back: Bool {
  newly_wrong       | "Newly wrong"       | true
  changed_wrongly   | "Changed wrongly"   | true
  missed            | "Missed"            | true
  partly_made       | "Partly made"       | true
  still_unexplained | "Still unexplained" | true
  made              | "Made"              | false
  put_right         | "Put right"         | false
}

// A row has all that it shows, since it's kept as a record while the books and the rules move on.
pub data Compared {
  id: Text,
  name: Text,
  box: Text,
  earlier: Usd,
  revised: Usd,
  correct: Usd,
  result: Result,
}

pub Compared is fields.Fields

// `reason_left` is the position of the entry that explains a box which is partly made.
pub data Verdict { row: Compared, reason_left: Int? }

// Whether the box keeps the entry at this position. One that's in a comparison and unchanged is
// still wrong.
pub fn Verdict.keeps(self, position: Int) -> Bool {
  @row.revised == @row.earlier or @reason_left == position
}

// A revised draft that's about to be opened. `books` has it, with the same stubs as `earlier`, and
// `review` is the correction list that was sent.
pub data Revision { earlier: Books, review: Review, books: Books }

pub fn Revision.comparison(self) -> List<Compared> {
  // Every box that's wrong in either draft is there once, with its own figures.
  claim every employee in @earlier.employees + @books.employees {
    every box in @earlier.boxes {
      if @is_ever_wrong(employee.id, box.id) {
        any row in result { row.id == employee.id and row.box == box.id }
      }
    }
  }

  claim result.all_distinct(row => (row.id, row.box))
  claim every row in result { @is_true(row) }

  // A figure that's a cent out is never ticked off, and a correct one is never sent back.
  claim every row in result {
    (row.result is :made | :put_right) == (row.revised == row.correct)
      and row.result.goes_back == (row.revised != row.correct)
  }

  // The sort is stable, so each person's boxes stay in the earlier draft's order.
  @verdicts()
    .map(verdict => verdict.row)
    .sorted_by(row => (Int(row.result), text_search.fold(row.id), Text(row.id)))
}

// What the earlier draft would have in the box with these faults, which with none is what's
// correct.
pub spec fn Revision.figure_with(self, faults: [Fault], id: Str, box: Str) -> Usd {
  (rule, checks) = (@review.basis().rules.for_box(box), person_in(@earlier, id).checks)
  drafted_with(bearing_on(faults, id, box), rule, id, checks, box, @earlier.year)
}

pub spec fn Revision.correct(self, id: Str, box: Str) -> Usd { @figure_with([], id, box) }

pub spec fn Revision.is_ever_wrong(self, id: Str, box: Str) -> Bool {
  person_in(@earlier, id).drafted(box) != @correct(id, box)
    or person_in(@books, id).drafted(box) != @correct(id, box)
}

pub spec fn Revision.is_true(self, row: Compared) -> Bool {
  @is_ever_wrong(row.id, row.box)
    and row.earlier == person_in(@earlier, row.id).drafted(row.box)
    and row.revised == person_in(@books, row.id).drafted(row.box)
    and row.correct == @correct(row.id, row.box)
    and fits(row, @figure_with(@review.basis().faults, row.id, row.box))
}

// The table in README.md, but for what tells a partly made box from one that's changed wrongly.
pub spec fn fits(row: Compared, expected: Usd) -> Bool {
  (was_correct, is_correct) = (row.earlier == row.correct, row.revised == row.correct)
  was_listed = not was_correct and row.earlier == expected
  match row.result {
    :newly_wrong => was_correct and not is_correct
    :changed_wrongly | :partly_made => was_listed and row.revised != row.earlier and not is_correct
    :missed => was_listed and row.revised == row.earlier
    :still_unexplained => not was_correct and not was_listed and not is_correct
    :made => was_listed and is_correct
    :put_right => not was_correct and not was_listed and is_correct
  }
}

pub fn Revision.verdicts(self) -> List<Verdict> {
  claim every employee in @earlier.employees + @books.employees {
    every box in @earlier.boxes { @is_judged(result, employee.id, box.id) }
  }

  claim result.all_distinct(it => (it.row.id, it.row.box))
  claim every verdict in result { @is_fair(verdict) }

  (basis, reasons) = (@review.basis(), @reasons_by_box())
  (before, after) = (by_id(@earlier), by_id(@books))
  ids = Set.of(before.keys() + after.keys()).keys()
  boxes = Set.of(@earlier.boxes.map(it => it.id)).keys()
  prove every employee in @earlier.employees { before.has(employee.id) and ids.has(employee.id) }
  prove every employee in @books.employees { after.has(employee.id) and ids.has(employee.id) }
  prove every box in @earlier.boxes { boxes.has(box.id) }

  var found = List<Verdict>()
  for i, id in ids {
    invariant every done in ids[..i] {
      every box in boxes { @is_judged(found, done, box) }
    }

    invariant every verdict in found { @is_fair(verdict) and ids[..i].has(verdict.row.id) }
    invariant found.all_distinct(it => (it.row.id, it.row.box))

    (was, now) = (before.get(id) else absent(id), after.get(id) else absent(id))
    for j, box in boxes {
      invariant every done in ids[..i] {
        every other in boxes { @is_judged(found, done, other) }
      }

      invariant every done in boxes[..j] { @is_judged(found, id, done) }
      invariant every verdict in found {
        @is_fair(verdict)
          and (ids[..i].has(verdict.row.id)
            or (verdict.row.id == id and boxes[..j].has(verdict.row.box)))
      }

      invariant found.all_distinct(it => (it.row.id, it.row.box))

      if @verdict_on(was, now, box, basis, reasons) is some(verdict) { found.push(verdict) }
    }
  }

  found
}

pub spec fn Revision.is_judged(self, verdicts: [Verdict], id: Str, box: Str) -> Bool {
  not @is_ever_wrong(id, box) or any it in verdicts { it.row.id == id and it.row.box == box }
}

// A reason is left in just the boxes that are partly made, and alone it explains them to the cent.
pub spec fn Revision.is_fair(self, verdict: Verdict) -> Bool {
  row = verdict.row
  if not @is_true(row) { return false }
  position = verdict.reason_left else return row.result != :partly_made
  fault = @review.entries.get(position)?.as_fault() else return false
  row.result == :partly_made and @figure_with([fault], row.id, row.box) == row.revised
}

// None if the box is correct in both drafts.
fn Revision.verdict_on(
  self,
  was: Employee,
  now: Employee,
  box: Str,
  basis: Basis,
  reasons: Map<BoxKey, List<Int>>,
) -> Verdict? {
  proved require identical(basis, @review.basis())
  proved require identical(was, person_in(@earlier, was.id))
    and identical(now, person_in(@books, was.id))
  claim (result is not none) == @is_ever_wrong(was.id, box)
  claim if result is some(verdict) {
    verdict.row.id == was.id and verdict.row.box == box and @is_fair(verdict)
  }

  (id, cell, revised) = (was.id, cell_of(was, box, @earlier.year, basis), now.drafted(box))
  if cell.draft == cell.rebuilt and revised == cell.rebuilt { return none }
  var outcome = result_of(cell, revised), reason_left: Int? = none
  if outcome == :changed_wrongly {
    reason_left =
      reasons.get((id, box))?.first_where(it => @figure_by(it, basis, was, box) == revised)
    if reason_left is not none { outcome = :partly_made }
  }

  name = if now.name == id { was.name } else { now.name }
  row = Compared {
    id,
    name,
    box,
    earlier: cell.draft,
    revised,
    correct: cell.rebuilt,
    result: outcome,
  }

  Verdict { row, reason_left }
}

fn by_id(books: Books) -> Map<Text, Employee> {
  claim every id: Text {
    identical(result.get(id), books.employees.last_where(it => it.id == id))
  }

  Map.of(books.employees, it => (it.id, it))
}

// The reasons that the correction list gives for each figure to change, with the earliest first.
fn Revision.reasons_by_box(self) -> Map<BoxKey, List<Int>> {
  listed = corrections(@earlier, @review, statements_of(@earlier, @review.basis()))
  Map.of(
    listed,
    it => ((@earlier.employees[it.employee].id, @earlier.boxes[it.box].id), it.reasons),
  )
}

// What a draft would have in the box if this entry were its only fault.
fn Revision.figure_by(self, position: Int, basis: Basis, employee: Employee, box: Str) -> Usd {
  fault = @review.entries[position].as_fault() else panic("a rule change is never a reason")
  cell_of(employee, box, @earlier.year, Basis { rules: basis.rules, faults: [fault] }).expected
}

// For a box that's wrong in either draft. One that's changed wrongly may yet prove partly made.
fn result_of(earlier: Cell, revised: Usd) -> Result {
  is_listed = earlier.status() == :explained
  if revised == earlier.rebuilt {
    return if is_listed { :made } else { :put_right }
  }

  if earlier.draft == earlier.rebuilt { return :newly_wrong }
  if not is_listed { return :still_unexplained }
  if revised == earlier.draft { :missed } else { :changed_wrongly }
}
