part of voids

pub data CancelsNothing { reversal: Check }

// The first pass, over one employee's rows in the order of the file. Each reversal is dropped, and
// the row that it cancels is left as a voided check.
pub fn cancel_by_reversals(rows: [Check]) -> List<Check> {
  spec kept = rows.filter(row => not is_reversal(row))

  // Every row but the reversals is kept, with its dates and amounts, and a void stays a void.
  claim if succeeds { result.size == kept.size }
  claim if succeeds {
    every i, row in kept {
      result[i] == row or result[i] == Check { ..row, is_void: true }
    }
  }

  // No reversal is ignored, and nobody loses pay that wasn't reversed.
  claim if succeeds {
    every reversal in rows {
      if is_reversal(reversal) {
        any i, row in kept { negates(reversal, row) and result[i].is_void }
      }
    }
  }

  claim if succeeds {
    every i, row in kept {
      result[i] == row or any reversal in rows { is_reversal(reversal) and negates(reversal, row) }
    }
  }

  // Each reversal takes one row, and no two take the same. Those that are Void already go first, so
  // a reissue is only voided if it has a reversal of its own.
  claim if succeeds {
    every reversal in rows {
      if is_reversal(reversal) {
        voids_for(reversal, result) == max(copies(reversal, rows), voids_for(reversal, kept))
      }
    }
  }

  // Of the Paid rows that a reversal negates, it voids the earliest paid, or else the first.
  claim if succeeds {
    every i, voided in kept {
      every j, spared in kept {
        if result[i].is_void
            and not voided.is_void
            and not result[j].is_void
            and have_same_amounts(voided, spared) {
          (voided.paid_on, i) < (spared.paid_on, j)
        }
      }
    }
  }

  // The rows are refused just when some reversals outnumber the rows that they negate.
  claim fails == any reversal in rows {
    is_reversal(reversal) and copies(reversal, rows) > kept.count(row => negates(reversal, row))
  }

  originals = rows.filter(row => not is_reversal(row))
  var cancelled = Set<Int>()
  for at, row in rows {
    invariant every done in rows[..at] {
      if is_reversal(done) {
        any i, original in originals { negates(done, original) and cancelled.has(i) }
      }
    }

    invariant every i, original in originals {
      if cancelled.has(i) {
        any other in rows { is_reversal(other) and negates(other, original) }
      }
    }

    invariant every reversal in rows {
      taken_by(reversal, originals, cancelled) == copies(reversal, rows[..at])
    }

    invariant are_taken_in_order(originals, cancelled)

    if not is_reversal(row) { continue }
    position = row_to_cancel(row, originals, cancelled) else {
      proof all_are_taken(row, originals, cancelled)
      prove copies(row, rows) > copies(row, rows[..at])
      fail CancelsNothing { reversal: row }
    }

    spec before = cancelled
    cancelled.add(position)
    prove every reversal in rows {
      taken_by(reversal, originals, cancelled)
        == taken_by(reversal, originals, before) + Int(have_same_amounts(row, reversal))
    } by {
      one_more_is_taken(reversal, row, originals, before, cancelled, position)
    }
  }

  checks = List.filled_by(originals.size, i => Check {
    ..originals[i],
    is_void: originals[i].is_void or cancelled.has(i),
  })

  prove every reversal in rows {
    voids_for(reversal, checks)
        == max(taken_by(reversal, originals, cancelled), voids_for(reversal, originals))
      and taken_by(reversal, originals, cancelled) <= originals.count(row => negates(reversal, row))
  } by {
    voids_are_counted(reversal, originals, cancelled, checks)
  }

  checks
}

fn is_reversal(row: Check) -> Bool { row.is_void and row.lines.sum(line => line.amount) < 0 }

// The position of the row that the reversal cancels, among those that aren't cancelled yet.
fn row_to_cancel(reversal: Check, rows: [Check], cancelled: Set<Int>) -> Int? {
  claim (result is none) == every i, row in rows { cancelled.has(i) or not negates(reversal, row) }
  claim if result is some(at) {
    0 <= at < rows.size and negates(reversal, rows[at]) and not cancelled.has(at)
  }

  claim if result is some(at) {
    every i, row in rows {
      if negates(reversal, row) and not cancelled.has(i) { i == at or goes_before(rows, at, i) }
    }
  }

  List
    .filled_by(rows.size, i => i)
    .filter(i => is_opposite_of(reversal, rows[i]) and not cancelled.has(i))
    .min_by(i => (not rows[i].is_void, rows[i].paid_on, i))
}

// How many of the rows are this reversal, or one just like it.
spec fn copies(reversal: Check, rows: [Check]) -> Int {
  rows.count(row => is_reversal(row) and have_same_amounts(row, reversal))
}

// How many of the checks that the reversal negates are void.
spec fn voids_for(reversal: Check, checks: [Check]) -> Int {
  checks.count(check => negates(reversal, check) and check.is_void)
}

// How many of the rows that the reversal negates are cancelled.
spec fn taken_by(reversal: Check, rows: [Check], cancelled: Set<Int>) -> Int {
  range_list(0, rows.size).count(i => negates(reversal, rows[i]) and cancelled.has(i))
}

spec fn are_taken_in_order(rows: [Check], cancelled: Set<Int>) -> Bool {
  every i, taken in rows {
    every j, spared in rows {
      if cancelled.has(i) and not cancelled.has(j) and have_same_amounts(taken, spared) {
        goes_before(rows, i, j)
      }
    }
  }
}

proof fn all_are_taken(reversal: Check, rows: [Check], cancelled: Set<Int>) {
  require every i, row in rows { cancelled.has(i) or not negates(reversal, row) }
  claim taken_by(reversal, rows, cancelled) == rows.count(row => negates(reversal, row))
}

proof fn one_more_is_taken(
  reversal: Check,
  taker: Check,
  rows: [Check],
  before: Set<Int>,
  after: Set<Int>,
  at: Int,
) {
  require 0 <= at < rows.size and negates(taker, rows[at]) and not before.has(at)
  require every i in 0..rows.size { after.has(i) == (before.has(i) or i == at) }
  claim taken_by(reversal, rows, after)
    == taken_by(reversal, rows, before) + Int(have_same_amounts(taker, reversal))

  // Only reversals with the same amounts can want the same row.
  prove negates(reversal, rows[at]) == have_same_amounts(taker, reversal)

  count_differs_at(
    range_list(0, rows.size),
    at,
    i => negates(reversal, rows[i]) and after.has(i),
    i => negates(reversal, rows[i]) and before.has(i),
  )
}

// Void rows are taken first, so either they're all taken or no Paid row is.
proof fn voids_are_counted(reversal: Check, rows: [Check], cancelled: Set<Int>, checks: [Check]) {
  require are_taken_in_order(rows, cancelled) and checks.size == rows.size
  require every i, row in rows {
    checks[i] == Check { ..row, is_void: row.is_void or cancelled.has(i) }
  }

  claim voids_for(reversal, checks)
    == max(taken_by(reversal, rows, cancelled), voids_for(reversal, rows))
  claim taken_by(reversal, rows, cancelled) <= rows.count(row => negates(reversal, row))
}
