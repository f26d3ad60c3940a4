// Many registers void a check by leaving its row as it was, and adding a Void row with the amounts
// negated. The rest of the page knows a void as one check, so the two rows are made into one here.
import ../payroll/books { Check, Line }

pub data CancelsNothing { reversal: Check }

// The checks that one employee's rows come to. The rows are in the order of the file.
pub fn apply_reversals(rows: [Check]) -> List<Check> {
  spec kept = rows.filter(row => not is_reversal(row))

  // Every row but the reversals is kept, with its dates and amounts, and a void stays a void.
  claim if succeeds { result.size == kept.size }
  claim if succeeds {
    every i, row in kept {
      result[i] == row or result[i] == Check { ..row, is_void: true }
    }
  }

  // No reversal is ignored, and nobody loses pay that wasn't reversed.
  claim if succeeds {
    every reversal in rows {
      if is_reversal(reversal) {
        any i, row in kept { fits(reversal, row) and result[i].is_void }
      }
    }
  }

  claim if succeeds {
    every i, row in kept {
      result[i] == row or any reversal in rows { is_reversal(reversal) and fits(reversal, row) }
    }
  }

  originals = rows.filter(row => not is_reversal(row))
  var cancelled = Set<Int>()
  for at, row in rows {
    invariant every done in rows[..at] {
      if is_reversal(done) {
        any i, original in originals { fits(done, original) and cancelled.has(i) }
      }
    }

    invariant every i, original in originals {
      if cancelled.has(i) {
        any other in rows { is_reversal(other) and fits(other, original) }
      }
    }

    if not is_reversal(row) { continue }
    position = row_to_cancel(row, originals, cancelled) else fail CancelsNothing { reversal: row }
    cancelled.add(position)
  }

  List.filled_by(originals.size, i => Check {
    ..originals[i],
    is_void: originals[i].is_void or cancelled.has(i),
  })
}

fn is_reversal(row: Check) -> Bool { row.is_void and row.lines.sum(line => line.amount) < 0 }

// The position of the row that the reversal cancels, among those that aren't cancelled yet.
fn row_to_cancel(reversal: Check, rows: [Check], cancelled: Set<Int>) -> Int? {
  claim (result is none) == every i, row in rows { cancelled.has(i) or not fits(reversal, row) }
  claim if result is some(at) {
    0 <= at < rows.size and fits(reversal, rows[at]) and not cancelled.has(at)
  }

  List
    .filled_by(rows.size, i => i)
    .filter(i => fits(reversal, rows[i]) and not cancelled.has(i))
    .min_by(i => (not rows[i].is_void, rows[i].paid_on, i))
}

// Every row has its lines in the order of the file's columns, with no zeros.
fn fits(reversal: Check, row: Check) -> Bool {
  row.number == reversal.number
    and row.number != ""
    and row.lines == reversal.lines.map(line => Line { ..line, amount: -line.amount })
}
