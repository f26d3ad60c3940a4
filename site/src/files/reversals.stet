// Many registers void a check by leaving its row as it was, and adding a Void row with the amounts
// negated. The rest of the page knows a void as one check, so the two rows are made into one here.
import ../payroll/books { Check, Line }

pub data CancelsNothing { reversal: Check }

// The checks that one employee's rows come to. The rows are in the order of the file.
pub fn apply_reversals(rows: [Check]) -> List<Check> {
  originals = rows.filter(row => not is_reversal(row))
  var cancelled = Set<Int>()
  for row in rows {
    if not is_reversal(row) { continue }
    cancelled.add(row_to_cancel(row, originals, cancelled)
      else fail CancelsNothing { reversal: row })
  }

  List.filled_by(originals.size, i => Check {
    ..originals[i],
    is_void: originals[i].is_void or cancelled.has(i),
  })
}

fn is_reversal(row: Check) -> Bool { row.is_void and row.lines.sum(line => line.amount) < 0 }

// The position of the row that the reversal cancels, among those that aren't cancelled yet.
fn row_to_cancel(reversal: Check, rows: [Check], cancelled: Set<Int>) -> Int? {
  List
    .filled_by(rows.size, i => i)
    .filter(i => fits(reversal, rows[i]) and not cancelled.has(i))
    .min_by(i => (not rows[i].is_void, rows[i].paid_on, i))
}

// Every row has its lines in the order of the file's columns, with no zeros.
fn fits(reversal: Check, row: Check) -> Bool {
  row.number == reversal.number
    and row.number != ""
    and row.lines == reversal.lines.map(line => Line { ..line, amount: -line.amount })
}
