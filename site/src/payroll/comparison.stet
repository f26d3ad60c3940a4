// What a revised draft did with each box that's wrong in it, or in the draft before it.
import fields
import text_search
import ./basis { Basis, BoxKey }
import ./books { Books, Employee }
import ./corrections { corrections }
import ./money { Usd }
import ./review { Review }
import ./statement { Cell, cell_of, statements_of }

// These are in the order in which a comparison lists them.
pub table Result    | label: Str          | goes_back: Bool {
  newly_wrong       | "Newly wrong"       | true
  changed_wrongly   | "Changed wrongly"   | true
  missed            | "Missed"            | true
  partly_made       | "Partly made"       | true
  still_unexplained | "Still unexplained" | true
  made              | "Made"              | false
  put_right         | "Put right"         | false
}

// A row has all that it shows, since it's kept as a record while the books and the rules move on.
pub data Compared {
  id: Text,
  name: Text,
  box: Text,
  earlier: Usd,
  revised: Usd,
  correct: Usd,
  result: Result,
}

pub Compared is fields.Fields

// `reason_left` is the position of the entry that explains a box which is partly made.
pub data Verdict { row: Compared, reason_left: Int? }

// A revised draft that's about to be opened. `books` has it, with the same stubs as `earlier`, and
// `review` is the correction list that was sent.
pub data Revision { earlier: Books, review: Review, books: Books }

pub fn Revision.comparison(self) -> List<Compared> {
  // The sort is stable, so each person's boxes stay in the earlier draft's order.
  @verdicts()
    .map(verdict => verdict.row)
    .sorted_by(row => (Int(row.result), text_search.fold(row.id), Text(row.id)))
}

pub fn Revision.verdicts(self) -> List<Verdict> {
  (basis, reasons) = (@review.basis(), @reasons_by_box())
  (before, after) = (by_id(@earlier), by_id(@books))
  var found = List<Verdict>()
  for id in Set.of(before.keys() + after.keys()) {
    (was, now) = (before.get(id) else absent(id), after.get(id) else absent(id))
    name = if now.name == id { was.name } else { now.name }
    for box in Set.of(@earlier.boxes.map(it => it.id)) {
      (cell, revised) = (cell_of(was, box, @earlier.year, basis), now.drafted(box))
      if cell.draft == cell.rebuilt and revised == cell.rebuilt { continue }
      reason_left = if revised == cell.draft or revised == cell.rebuilt {
        none
      } else {
        reasons.get((id, box))?.first_where(it => @figure_by(it, basis, was, box) == revised)
      }

      result = result_of(cell, revised, reason_left is not none)
      row = Compared { id, name, box, earlier: cell.draft, revised, correct: cell.rebuilt, result }
      found.push(Verdict { row, reason_left })
    }
  }

  found
}

fn by_id(books: Books) -> Map<Text, Employee> { Map.of(books.employees, it => (it.id, it)) }

fn absent(id: Str) -> Employee { Employee { id, name: id, checks: [], draft: Map() } }

// The reasons that the correction list gives for each figure to change, with the earliest first.
fn Revision.reasons_by_box(self) -> Map<BoxKey, List<Int>> {
  listed = corrections(@earlier, @review, statements_of(@earlier, @review.basis()))
  Map.of(
    listed,
    it => ((@earlier.employees[it.employee].id, @earlier.boxes[it.box].id), it.reasons),
  )
}

// What a draft would have in the box if this entry were its only fault.
fn Revision.figure_by(self, position: Int, basis: Basis, employee: Employee, box: Str) -> Usd {
  fault = @review.entries[position].as_fault() else panic("a rule change is never a reason")
  cell_of(employee, box, @earlier.year, Basis { rules: basis.rules, faults: [fault] }).expected
}

// `earlier` or `revised` is wrong.
fn result_of(earlier: Cell, revised: Usd, has_a_reason_left: Bool) -> Result {
  is_listed = earlier.status() == :explained
  if revised == earlier.rebuilt {
    return if is_listed { :made } else { :put_right }
  }

  if earlier.draft == earlier.rebuilt { return :newly_wrong }
  if not is_listed { return :still_unexplained }
  if revised == earlier.draft { return :missed }
  if has_a_reason_left { :partly_made } else { :changed_wrongly }
}
