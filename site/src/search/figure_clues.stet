// Looks for what a draft's figures give away by themselves: a different cap, a missing statement or
// a typing slip.
import ../payroll/books { Books, Employee }
import ../payroll/faults { Change }
import ../payroll/money { Usd }
import ../payroll/rules { Cap }
import ./worksheet { Working }

// The caps that the draft might have used for a box, where none is no cap at all. Any figure that's
// too low could be called a cap, so it has to be the box's highest, and be round or be shared.
pub fn likely_caps(books: Books, box: Str) -> List<Cap?> {
  figures = books.employees.map(employee => employee.drafted(box))
  highest = Cap.of(figures.max() else 0) else return [none]
  is_telling = highest.units % 10_000 == 0 or figures.count(figure => figure == highest) > 1
  if highest > 0 and is_telling { [highest, none] } else { [none] }
}

// What leaves zeros in every box, whatever has been accepted: no check counts, and no slip is
// added.
pub fn nothing_counted(employee: Employee, sheet: [Working]) -> List<Change> {
  employee.checks.map(check => Change.recount(employee.id, check.id, :left_out))
    + sheet.filter(box => box.method.excess != 0).map(box => Change.slip(employee.id, box.box, 0))
}

// The slips that would explain boxes in which two neighboring digits have changed places.
pub fn swapped_digits(employee: Employee, sheet: [Working]) -> List<Change> {
  sheet.filter(box => are_one_swap_apart(box.draft, box.expected())).map(box => {
    :slip(employee.id, box.box, box.method.excess + box.draft - box.expected())
  })
}

fn are_one_swap_apart(a: Usd, b: Usd) -> Bool {
  (left, right) = ("{a.units}", "{b.units}")
  if left.size != right.size { return false }
  at = left.bytes.common_prefix(right.bytes).size
  at + 1 < left.size
    and left[at] == right[at + 1]
    and left[at + 1] == right[at]
    and left.bytes[at + 2..] == right.bytes[at + 2..]
}
