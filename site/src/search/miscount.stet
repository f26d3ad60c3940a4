// One way in which the draft might have counted some of an employee's checks wrongly.
import ../payroll/books { Check }
import ../payroll/cause { Kind }
import ../payroll/faults { Change, Count }

// `employee` is an ID, and `checks` has the earliest paid first.
pub data Miscount { employee: Text, kind: Kind, checks: List<Check> }

// Miscounts of one kind with one pay date are a single cause, however many people they touch.
pub data PayRun { kind: Kind, day: Int }

pub fn Miscount.first_check(self) -> read Check { @checks[0] }

pub fn Miscount.pay_run(self) -> PayRun {
  PayRun { kind: @kind, day: @first_check().paid_on.day_number() }
}

// An ordinary check is one that's neither voided nor across an end of the year.
pub fn Miscount.is_ordinary(self) -> Bool { @kind is :missing_check | :doubled_check }

// How often the draft would have counted this one of its checks.
pub fn Miscount.count_of(self, check: Check, year: Int) -> Count {
  if @kind == :doubled_check { return :twice }
  if check.belongs_in(year) { :left_out } else { :once }
}

pub fn Miscount.changes(self, year: Int) -> List<Change> {
  @checks.map(check => :recount(@employee, check.id, @count_of(check, year)))
}

pub fn Miscount.shares_a_check_with(self, other: Miscount) -> Bool {
  @checks.any(mine => other.checks.any(theirs => mine.id == theirs.id))
}
