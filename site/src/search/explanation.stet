// Which of the findings account for one mismatched box.
import ../payroll/statement { cell_of }
import ./finding { Finding, Inquiry, Place }

// Any one of the findings in `alone` explains the box, and it takes both of those in `together`.
pub type Explanation = alone(List<Finding>) | together(Finding, Finding) | unknown

pub fn explain(inquiry: Inquiry, findings: [Finding], place: Place) -> Explanation {
  fixing = findings.filter(finding => finding.outcome_at(place) == :fixed)
  if not fixing.is_empty() { return :alone(fixing) }

  // A cause can do nothing by itself, as when a cap that's too low hides it, and still be needed.
  employee = inquiry.books.employees[place.employee]
  box = inquiry.books.boxes[place.box].id
  relevant =
    findings.filter(it => it.cause.changes.any(change => change.concerns(employee.id, box)))
  for i, first in relevant {
    for second in relevant[i + 1..] {
      both = inquiry.basis.with_fault(first.cause.changes).with_fault(second.cause.changes)
      if not cell_of(employee, box, inquiry.books.year, both).is_open() {
        return :together(first, second)
      }
    }
  }

  :unknown
}
