// Looks for checks that the draft counted wrongly.
import ../payroll/basis { Basis, Change, Count }
import ../payroll/books { Books, Check, Employee }
import ../payroll/cause { Kind }
import ../payroll/money { Usd }
import ./worksheet { Working, worksheet }

data Recount { check: Check, count: Count }

// A way in which one employee's checks might have been miscounted. The earliest paid is first.
pub type Miscount { pub readonly kind: Kind, recounts: List<Recount> }

// Any one of the miscounts would explain just the boxes whose ids are in `closes`.
pub data CheckClue { miscounts: List<Miscount>, closes: List<Text> }

// Miscounts of one kind with one pay date are a single cause, however many people they touch.
pub type PayRun = (Kind, Int)

pub fn Miscount.changes(self, employee: Str) -> List<Change> {
  @recounts.map(recount => :recount(employee, recount.check.id, recount.count))
}

pub fn Miscount.size(self) -> Int { @recounts.size }

pub fn Miscount.first_check(self) -> read Check { @recounts[0].check }

pub fn Miscount.pay_run(self) -> PayRun { (@kind, @first_check().paid_on.day_number()) }

pub fn Miscount.shares_a_check_with(self, other: Miscount) -> Bool {
  @recounts.any(mine => other.recounts.any(theirs => mine.check.id == theirs.check.id))
}

// The miscounts that explain some of the employee's boxes and spoil none, unless another explains
// those boxes and more.
pub fn check_clues(employee: Employee, year: Int, sheet: [Working]) -> List<CheckClue> {
  var by_boxes = Map<List<Text>, List<Miscount>>()
  for miscount in boundary_miscounts(employee, year, sheet)
      + plain_miscounts(employee, year, sheet) {
    if sheet.any(box => box.is_opened_by(extra_in(box, miscount, year))) { continue }
    closed = sheet.filter(box => box.is_closed_by(extra_in(box, miscount, year)))
    if not closed.is_empty() {
      by_boxes.get_or_insert(closed.map(it => it.box), []).push(miscount)
    }
  }

  clues = by_boxes.map((closes, miscounts) => CheckClue { miscounts, closes })
  clues
    .filter(clue => not clues.any(better => outdoes(better, clue)))
    .sorted_by(clue => (-clue.closes.size, clue.closes[..]))
}

fn outdoes(better: CheckClue, clue: CheckClue) -> Bool {
  better.closes.size > clue.closes.size and clue.closes.all(box => better.closes.has(box))
}

// Each way that a boundary check and one other might both be miscounted. There are so many pairs
// that some will fit a box or two by chance, so these have to explain the whole statement.
pub fn miscounted_pairs(books: Books, employee: Employee, basis: Basis) -> List<List<Miscount>> {
  var pairs = List<List<Miscount>>()
  for first in boundary_miscounts(employee, books.year, worksheet(books, employee, basis)) {
    rest = worksheet(books, employee, basis.with_faults(first.changes(employee.id)))
    clues = check_clues(employee, books.year, rest)
    best = clues.first() else continue
    if best.closes.size < rest.count(box => box.is_open()) { continue }
    for second in best.miscounts { pairs.push([first, second]) }
  }

  pairs
}

fn extra_in(box: Working, miscount: Miscount, year: Int) -> Usd {
  miscount.recounts.sum(recount => {
    extra_times = recount.count.times - box.method.count(recount.check, year).times
    box.method.rule.share(recount.check) * extra_times
  })
}

// The voided checks and those that cross the year's ends, each by itself and then all together.
fn boundary_miscounts(employee: Employee, year: Int, sheet: [Working]) -> List<Miscount> {
  var miscounts = List<Miscount>(), voided = List<Recount>(), crossing = List<Recount>()
  for check in unquestioned(employee, sheet) {
    kind = boundary_kind(check, year) else continue
    recount = Recount { check, count: if check.belongs_in(year) { :left_out } else { :once } }
    miscounts.push(Miscount { kind, recounts: [recount] })
    if check.is_void {
      voided.push(recount)
    } else if check.belongs_in(year) != (check.worked_through.year == year) {
      crossing.push(recount)
    }
  }

  for (kind, together) in [(Kind.voided, voided), (Kind.by_work_date, crossing)] {
    if together.size < 2 { continue }
    miscounts.push(Miscount { kind, recounts: together.sorted_by(it => it.check.order()) })
  }

  miscounts
}

fn boundary_kind(check: Check, year: Int) -> Kind? {
  if check.is_void { return Kind.voided }
  if check.paid_on.year != year { return Kind.paid_outside_year }
  if check.worked_through.year != year { return Kind.worked_outside_year }
  none
}

fn plain_miscounts(employee: Employee, year: Int, sheet: [Working]) -> List<Miscount> {
  checks = unquestioned(employee, sheet).filter(check => check.belongs_in(year))
  checks.flat_map(check => [
    Miscount { kind: :missing_check, recounts: [Recount { check, count: :left_out }] },
    Miscount { kind: :doubled_check, recounts: [Recount { check, count: :twice }] },
  ])
}

// The checks that no accepted cause has already spoken for. One that's carried over only speaks for
// some boxes, so its check may still explain another.
fn unquestioned(employee: Employee, sheet: [Working]) -> List<Check> {
  employee.checks.filter(check => not sheet.all(box => box.method.counts.has(check.id)))
}
