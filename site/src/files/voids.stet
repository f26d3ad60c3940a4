// Many registers void a check by leaving its row as it was, and adding a Void row with the amounts
// negated. The rest of the page knows a void as one check, so the two rows are made into one here.
// That takes two passes over each employee's rows, and each has a part with its specs and proofs.
//
// 1. `cancel_by_reversals`. A reversal is a Void row that adds up to less than zero. It can't be a
//    check of its own, so it has to cancel a row, Paid or Void, or else the file is refused.
// 2. `cancel_by_voided_checks`. Any other Void row is a voided check, and so is each row that the
//    first pass cancelled. It cancels a Paid row that it negates, if there is one, and else stays.
//
// This file has what both passes go by.
import ../payroll/books { Check }

part voids_by_reversal, voids_by_voided_check

// Every row has its lines in the order of the file's columns, with no zeros.
fn is_opposite_of(row: Check, other: Check) -> Bool {
  claim result == negates(row, other)

  other.number == row.number and other.number != "" and other.lines == row.opposite_lines()
}

// The two have the same number, which isn't blank, and cancel each other code by code, whatever
// their status.
spec fn negates(row: Check, other: Check) -> Bool {
  other.number == row.number
    and other.number != ""
    and other.lines.size == row.lines.size
    and every i, line in other.lines {
      line.code == row.lines[i].code and line.amount + row.lines[i].amount == 0
    }
}

// The two have the same number and amounts, whatever their status, and so negate the same rows.
spec fn have_same_amounts(a: Check, b: Check) -> Bool {
  a.number == b.number and a.lines == b.lines
}

// Of rows that could each be taken, a Void one goes first, then the earliest paid, then the first.
spec fn goes_before(rows: [Check], i: Int, j: Int) -> Bool {
  require 0 <= i < rows.size and 0 <= j < rows.size

  (not rows[i].is_void, rows[i].paid_on, i) < (not rows[j].is_void, rows[j].paid_on, j)
}
