// Looks for checks that the draft counted wrongly.
import ../payroll/basis { Basis, Change, Count }
import ../payroll/books { Books, Check, Employee }
import ../payroll/cause { Kind }
import ../payroll/money { Usd }
import ./worksheet { Working, worksheet }

data Recount { check: Check, count: Count }

// A way in which one employee's checks might have been miscounted.
pub type Miscount { pub readonly kind: Kind, recounts: List<Recount> }

// `closes` has the ids of the boxes that the miscount would explain.
pub data CheckClue { miscount: Miscount, closes: List<Text> }

pub fn Miscount.changes(self, employee: Str) -> List<Change> {
  @recounts.map(recount => :recount(employee, recount.check.id, recount.count))
}

// Miscounts of one kind in one pay run are a single cause, however many people they touch.
pub fn Miscount.pay_run(self) -> (Kind, Int) { (@kind, @recounts[0].check.paid_on.day_number()) }

// The miscounts that explain some of the employee's boxes and spoil none, without those that
// another tells better.
pub fn check_clues(employee: Employee, year: Int, sheet: [Working]) -> List<CheckClue> {
  var clues = List<CheckClue>()
  for miscount in boundary_miscounts(employee, year, sheet)
      + plain_miscounts(employee, year, sheet) {
    if sheet.any(box => box.is_opened_by(extra_in(box, miscount, year))) { continue }
    closed = sheet.filter(box => box.is_closed_by(extra_in(box, miscount, year)))
    if not closed.is_empty() {
      clues.push(CheckClue { miscount, closes: closed.map(it => it.box) })
    }
  }

  var kept = List<CheckClue>()
  for clue in clues.sorted_by(clue => (-clue.closes.size, Int(clue.miscount.kind))) {
    if not kept.any(better => outdoes(better, clue)) { kept.push(clue) }
  }

  kept
}

// A salaried person's checks are all alike, so an ordinary check is only blamed when no other is.
// But if a voided check and a January one fit equally well, she should hear of both.
fn outdoes(better: CheckClue, clue: CheckClue) -> Bool {
  kind = clue.miscount.kind
  clue.closes.all(box => better.closes.has(box))
    and (better.closes.size > clue.closes.size
      or better.miscount.kind == kind
      or kind is :missing_check | :doubled_check)
}

// A boundary check and one other that are both miscounted, or nothing. There are so many pairs that
// some will fit a box or two by chance, so this one has to explain the whole statement.
pub fn miscounted_pair(books: Books, employee: Employee, basis: Basis) -> List<Miscount> {
  for first in boundary_miscounts(employee, books.year, worksheet(books, employee, basis)) {
    rest = worksheet(books, employee, basis.with_faults(first.changes(employee.id)))
    clues = check_clues(employee, books.year, rest)
    second = clues.first() else continue
    if second.closes.size == rest.count(box => box.is_open()) { return [first, second.miscount] }
  }

  []
}

fn extra_in(box: Working, miscount: Miscount, year: Int) -> Usd {
  miscount.recounts.sum(recount => {
    extra_times = recount.count.times - box.method.count(recount.check, year).times
    box.method.rule.share(recount.check) * extra_times
  })
}

// The voided checks and those that cross the year's ends, each by itself and then all together.
fn boundary_miscounts(employee: Employee, year: Int, sheet: [Working]) -> List<Miscount> {
  var miscounts = List<Miscount>(), voided = List<Recount>(), crossing = List<Recount>()
  for check in unquestioned(employee, sheet) {
    kind = boundary_kind(check, year) else continue
    recount = Recount { check, count: if check.belongs_in(year) { :left_out } else { :once } }
    miscounts.push(Miscount { kind, recounts: [recount] })
    if check.is_void {
      voided.push(recount)
    } else if check.belongs_in(year) != (check.worked_through.year == year) {
      crossing.push(recount)
    }
  }

  if voided.size > 1 { miscounts.push(Miscount { kind: :voided, recounts: voided }) }
  if crossing.size > 1 {
    miscounts.push(Miscount { kind: :by_work_date, recounts: crossing })
  }

  miscounts
}

fn boundary_kind(check: Check, year: Int) -> Kind? {
  if check.is_void { return Kind.voided }
  if check.paid_on.year != year { return Kind.paid_outside_year }
  if check.worked_through.year != year { return Kind.worked_outside_year }
  none
}

// The latest check comes first, since a draft is often run before the year's last payday.
fn plain_miscounts(employee: Employee, year: Int, sheet: [Working]) -> List<Miscount> {
  checks = unquestioned(employee, sheet).filter(check => check.belongs_in(year))
  checks.reversed().flat_map(check => [
    Miscount { kind: :missing_check, recounts: [Recount { check, count: :left_out }] },
    Miscount { kind: :doubled_check, recounts: [Recount { check, count: :twice }] },
  ])
}

// The checks that no accepted cause has already spoken for. One that's carried over only speaks for
// some boxes, so its check may still explain another.
fn unquestioned(employee: Employee, sheet: [Working]) -> List<Check> {
  employee.checks.filter(check => not sheet.all(box => box.method.counts.has(check.id)))
}
