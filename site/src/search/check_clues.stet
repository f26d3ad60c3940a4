// Looks for checks that the draft counted wrongly.
import ../payroll/basis { Basis }
import ../payroll/books { Books, Check, Employee }
import ../payroll/cause { Kind }
import ../payroll/money { Usd }
import ./miscount { Miscount }
import ./worksheet { Working, worksheet }

pub type Pair = (Miscount, Miscount)

// What would explain some of one employee's boxes. Any one of the miscounts does so `alone`, or any
// one of the pairs `together`. There's at least one, and if there are more, they fit equally well.
pub type CheckClue = alone(List<Miscount>) | together(List<Pair>)

// The ids of some of a statement's boxes, in the draft's order.
type Boxes = List<Text>

// A clue for each set of boxes that a miscount explains, unless another explains those and more.
pub fn check_clues(employee: Employee, year: Int, sheet: [Working]) -> List<CheckClue> {
  by_boxes = miscounts_by_boxes(employee, year, sheet)
  by_boxes.keys()
    .filter(boxes => not by_boxes.any((other, _) => outdoes(other, boxes)))
    .sorted_by(boxes => (-boxes.size, boxes[..]))
    .map(boxes => :alone(by_boxes[boxes]))
}

fn outdoes(better: Boxes, boxes: Boxes) -> Bool {
  better.size > boxes.size and boxes.all(box => better.has(box))
}

// Each way that a boundary check and one other might both be miscounted. There are so many pairs
// that some will fit a box or two by chance, so these have to explain the whole statement.
pub fn pair_clue(books: Books, employee: Employee, basis: Basis) -> CheckClue? {
  var pairs = List<Pair>()
  for first in boundary_miscounts(employee, books.year, worksheet(books, employee, basis)) {
    rest = worksheet(books, employee, basis.with_fault(first.changes(books.year)))
    still_open = rest.filter(box => box.is_open()).map(it => it.box)
    by_boxes = miscounts_by_boxes(employee, books.year, rest)
    seconds = by_boxes.get(still_open) else continue
    for second in seconds { pairs.push((first, second)) }
  }

  if pairs.is_empty() { none } else { CheckClue.together(pairs) }
}

// The miscounts that explain some of the employee's boxes and spoil none, by those boxes.
fn miscounts_by_boxes(
  employee: Employee,
  year: Int,
  sheet: [Working],
) -> Map<Boxes, List<Miscount>> {
  var by_boxes = Map<Boxes, List<Miscount>>()
  for miscount in boundary_miscounts(employee, year, sheet)
      + ordinary_miscounts(employee, year, sheet) {
    if sheet.any(box => box.is_opened_by(extra_in(box, miscount, year))) { continue }
    closed = sheet.filter(box => box.is_closed_by(extra_in(box, miscount, year)))
    if not closed.is_empty() {
      by_boxes.get_or_insert(closed.map(it => it.box), []).push(miscount)
    }
  }

  by_boxes
}

fn extra_in(box: Working, miscount: Miscount, year: Int) -> Usd {
  miscount.checks.sum(check => {
    extra_times = miscount.count_of(check, year).times - box.method.count(check, year).times
    box.method.rule.share(check) * extra_times
  })
}

// The voided checks and those that cross the year's ends, each by itself and then all together.
fn boundary_miscounts(employee: Employee, year: Int, sheet: [Working]) -> List<Miscount> {
  var miscounts = List<Miscount>(), voided = List<Check>(), crossing = List<Check>()
  for check in unquestioned(employee, sheet) {
    kind = boundary_kind(check, year) else continue
    miscounts.push(Miscount { employee: employee.id, kind, checks: [check] })
    if check.is_void {
      voided.push(check)
    } else if check.belongs_in(year) != (check.worked_through.year == year) {
      crossing.push(check)
    }
  }

  for (kind, together) in [(Kind.voided, voided), (Kind.by_work_date, crossing)] {
    if together.size < 2 { continue }
    checks = together.sorted_by(check => check.order())
    miscounts.push(Miscount { employee: employee.id, kind, checks })
  }

  miscounts
}

fn boundary_kind(check: Check, year: Int) -> Kind? {
  if check.is_void { return Kind.voided }
  if check.paid_on.year != year { return Kind.paid_outside_year }
  if check.worked_through.year != year { return Kind.worked_outside_year }
  none
}

fn ordinary_miscounts(employee: Employee, year: Int, sheet: [Working]) -> List<Miscount> {
  checks = unquestioned(employee, sheet).filter(check => check.belongs_in(year))
  checks.flat_map(check => [
    Miscount { employee: employee.id, kind: :missing_check, checks: [check] },
    Miscount { employee: employee.id, kind: :doubled_check, checks: [check] },
  ])
}

// The checks that no accepted cause has already spoken for. One that's carried over only speaks for
// some boxes, so its check may still explain another.
fn unquestioned(employee: Employee, sheet: [Working]) -> List<Check> {
  employee.checks.filter(check => not sheet.all(box => box.method.counts.has(check.id)))
}
