// Many registers void a check by leaving its row as it was, and adding a Void row with the amounts
// negated. The rest of the page knows a void as one check, so the two rows are made into one here.
import ../payroll/books { Check }

pub data CancelsNothing { reversal: Check }

// The checks that one employee's rows come to. The rows are in the order of the file.
pub fn apply_reversals(rows: [Check]) -> List<Check> {
  spec kept = rows.filter(row => not is_reversal(row))

  // Every row but the reversals is kept, with its dates and amounts, and a void stays a void.
  claim if succeeds { result.size == kept.size }
  claim if succeeds {
    every i, row in kept {
      result[i] == row or result[i] == Check { ..row, is_void: true }
    }
  }

  // No reversal is ignored, and nobody loses pay that wasn't reversed.
  claim if succeeds {
    every reversal in rows {
      if is_reversal(reversal) {
        any i, row in kept { undoes(reversal, row) and result[i].is_void }
      }
    }
  }

  claim if succeeds {
    every i, row in kept {
      result[i] == row or any reversal in rows { is_reversal(reversal) and undoes(reversal, row) }
    }
  }

  // Each reversal takes one row, and no two take the same. Those that are Void already go first, so
  // a reissue is only voided if it has a reversal of its own.
  claim if succeeds {
    every reversal in rows {
      if is_reversal(reversal) {
        voids_for(reversal, result) == max(copies(reversal, rows), voids_for(reversal, kept))
      }
    }
  }

  // Of the Paid rows that a reversal fits, it voids the earliest paid, or else the first.
  claim if succeeds {
    every i, voided in kept {
      every j, spared in kept {
        if result[i].is_void
            and not voided.is_void
            and not result[j].is_void
            and are_alike(voided, spared) {
          (voided.paid_on, i) < (spared.paid_on, j)
        }
      }
    }
  }

  // The rows are refused just when some reversals outnumber the rows that they fit.
  claim fails == any reversal in rows {
    is_reversal(reversal) and copies(reversal, rows) > kept.count(row => undoes(reversal, row))
  }

  originals = rows.filter(row => not is_reversal(row))
  var cancelled = Set<Int>()
  for at, row in rows {
    invariant every done in rows[..at] {
      if is_reversal(done) {
        any i, original in originals { undoes(done, original) and cancelled.has(i) }
      }
    }

    invariant every i, original in originals {
      if cancelled.has(i) {
        any other in rows { is_reversal(other) and undoes(other, original) }
      }
    }

    invariant every reversal in rows {
      taken_by(reversal, originals, cancelled) == copies(reversal, rows[..at])
    }

    invariant are_taken_in_order(originals, cancelled)

    if not is_reversal(row) { continue }
    position = row_to_cancel(row, originals, cancelled) else {
      proof all_are_taken(row, originals, cancelled)
      prove copies(row, rows) > copies(row, rows[..at])
      fail CancelsNothing { reversal: row }
    }

    spec before = cancelled
    cancelled.add(position)
    prove every reversal in rows {
      taken_by(reversal, originals, cancelled)
        == taken_by(reversal, originals, before) + Int(are_alike(row, reversal))
    } by {
      one_more_is_taken(reversal, row, originals, before, cancelled, position)
    }
  }

  checks = List.filled_by(originals.size, i => Check {
    ..originals[i],
    is_void: originals[i].is_void or cancelled.has(i),
  })

  prove every reversal in rows {
    voids_for(reversal, checks)
        == max(taken_by(reversal, originals, cancelled), voids_for(reversal, originals))
      and taken_by(reversal, originals, cancelled) <= originals.count(row => undoes(reversal, row))
  } by {
    voids_are_counted(reversal, originals, cancelled, checks)
  }

  checks
}

// A Void row that negates a refund adds up to more than zero, so it isn't a reversal. Once those
// are applied, the voided checks and the Paid rows that they negate are paired off in turn.
pub fn apply_voids(rows: [Check]) -> List<Check> {
  spec kept = kept_of(rows, rows.size)

  // A pair becomes one voided check, with the Paid row's dates and amounts. The rest are untouched.
  claim result.size == kept.size
  claim every at, i in kept { is_left_of(result[at], rows, i) }

  // Nothing still counts while a voided check that negates it has cancelled nothing.
  claim every paid in result {
    every voided in result {
      paid.is_void or voided.negated_on is not none or not are_opposed(paid, voided)
    }
  }

  var checks = List<Check>()
  for at, row in rows {
    invariant checks.size == kept_of(rows, at).size
    invariant every j, i in kept_of(rows, at) { is_left_of(checks[j], rows, i) }

    match partner_of(rows, at) {
      none => checks.push(row)
      some(partner) => if not row.is_void {
        checks.push(Check { ..row, is_void: true, negated_on: partner.paid_on })
      }
    }
  }

  prove every i, row in rows {
    every j, other in rows {
      not are_opposed(row, other) or is_paired(rows, i) or is_paired(rows, j)
    }
  } by {
    one_side_runs_out(rows, i, j)
  }

  checks
}

// The earliest of some rows that are alike is paired with the earliest of their opposites, the next
// with the next, and so on.
fn partner_of(rows: [Check], at: Int) -> Check? {
  require 0 <= at < rows.size
  claim (result is not none) == is_paired(rows, at)

  row = rows[at]
  opposites = rows.filter(other => other.is_void != row.is_void and fits(other, row))
  if opposites.is_empty() or row.lines.is_empty() { return none }
  ahead = List.filled_by(rows.size, i => i).count(i => {
    rows[i].is_void == row.is_void
      and rows[i].number == row.number
      and rows[i].lines == row.lines
      and (rows[i].paid_on, i) < (row.paid_on, at)
  })

  opposites.sorted_by(other => other.paid_on).get(ahead)
}

fn is_reversal(row: Check) -> Bool { row.is_void and row.lines.sum(line => line.amount) < 0 }

// The position of the row that the reversal cancels, among those that aren't cancelled yet.
fn row_to_cancel(reversal: Check, rows: [Check], cancelled: Set<Int>) -> Int? {
  claim (result is none) == every i, row in rows { cancelled.has(i) or not undoes(reversal, row) }
  claim if result is some(at) {
    0 <= at < rows.size and undoes(reversal, rows[at]) and not cancelled.has(at)
  }

  claim if result is some(at) {
    every i, row in rows {
      if undoes(reversal, row) and not cancelled.has(i) { i == at or goes_before(rows, at, i) }
    }
  }

  List
    .filled_by(rows.size, i => i)
    .filter(i => fits(reversal, rows[i]) and not cancelled.has(i))
    .min_by(i => (not rows[i].is_void, rows[i].paid_on, i))
}

// Every row has its lines in the order of the file's columns, with no zeros.
fn fits(reversal: Check, row: Check) -> Bool {
  claim result == undoes(reversal, row)

  row.number == reversal.number and row.number != "" and row.lines == reversal.opposite_lines()
}

// The two have the same number, which isn't blank, and cancel each other code by code.
spec fn undoes(reversal: Check, row: Check) -> Bool {
  row.number == reversal.number
    and row.number != ""
    and row.lines.size == reversal.lines.size
    and every i, line in row.lines {
      line.code == reversal.lines[i].code and line.amount + reversal.lines[i].amount == 0
    }
}

spec fn are_alike(a: Check, b: Check) -> Bool { a.number == b.number and a.lines == b.lines }

// One is void and the other is paid, and they cancel each other's amounts, which aren't all zero.
spec fn are_opposed(row: Check, other: Check) -> Bool {
  row.is_void != other.is_void and undoes(other, row) and row.lines.size > 0
}

spec fn are_rivals(a: Check, b: Check) -> Bool { are_alike(a, b) and a.is_void == b.is_void }

// How many rows like this one go before it.
spec fn turn_of(rows: [Check], at: Int) -> Int {
  require 0 <= at < rows.size

  range_list(0, rows.size).count(i => are_rivals(rows[i], rows[at]) and goes_before(rows, i, at))
}

// The row still has an opposite left when its turn comes.
spec fn is_paired(rows: [Check], at: Int) -> Bool {
  require 0 <= at < rows.size

  turn_of(rows, at) < rows.count(other => are_opposed(rows[at], other))
}

// The positions of the first `count` rows, without the voided checks that cancel a row.
spec fn kept_of(rows: [Check], count: Int) -> [Int] {
  require 0 <= count <= rows.size

  range_list(0, count).filter(i => not (rows[i].is_void and is_paired(rows, i)))
}

spec fn is_left_of(check: Check, rows: [Check], at: Int) -> Bool {
  require 0 <= at < rows.size

  if not is_paired(rows, at) { return check == rows[at] }
  check.negated_on is some(day) and check == Check { ..rows[at], is_void: true, negated_on: day }
}

// How many of the rows are this reversal, or one just like it.
spec fn copies(reversal: Check, rows: [Check]) -> Int {
  rows.count(row => is_reversal(row) and are_alike(row, reversal))
}

// How many of the checks that the reversal fits are void.
spec fn voids_for(reversal: Check, checks: [Check]) -> Int {
  checks.count(check => undoes(reversal, check) and check.is_void)
}

// How many of the rows that the reversal fits are cancelled.
spec fn taken_by(reversal: Check, rows: [Check], cancelled: Set<Int>) -> Int {
  range_list(0, rows.size).count(i => undoes(reversal, rows[i]) and cancelled.has(i))
}

spec fn goes_before(rows: [Check], i: Int, j: Int) -> Bool {
  require 0 <= i < rows.size and 0 <= j < rows.size

  (not rows[i].is_void, rows[i].paid_on, i) < (not rows[j].is_void, rows[j].paid_on, j)
}

spec fn are_taken_in_order(rows: [Check], cancelled: Set<Int>) -> Bool {
  every i, taken in rows {
    every j, spared in rows {
      if cancelled.has(i) and not cancelled.has(j) and are_alike(taken, spared) {
        goes_before(rows, i, j)
      }
    }
  }
}

proof fn all_are_taken(reversal: Check, rows: [Check], cancelled: Set<Int>) {
  require every i, row in rows { cancelled.has(i) or not undoes(reversal, row) }
  claim taken_by(reversal, rows, cancelled) == rows.count(row => undoes(reversal, row))
}

proof fn one_more_is_taken(
  reversal: Check,
  taker: Check,
  rows: [Check],
  before: Set<Int>,
  after: Set<Int>,
  at: Int,
) {
  require 0 <= at < rows.size and undoes(taker, rows[at]) and not before.has(at)
  require every i in 0..rows.size { after.has(i) == (before.has(i) or i == at) }
  claim taken_by(reversal, rows, after)
    == taken_by(reversal, rows, before) + Int(are_alike(taker, reversal))

  // Only reversals that are alike can want the same row.
  prove undoes(reversal, rows[at]) == are_alike(taker, reversal)

  count_differs_at(
    range_list(0, rows.size),
    at,
    i => undoes(reversal, rows[i]) and after.has(i),
    i => undoes(reversal, rows[i]) and before.has(i),
  )
}

// Void rows are taken first, so either they're all taken or no Paid row is.
proof fn voids_are_counted(reversal: Check, rows: [Check], cancelled: Set<Int>, checks: [Check]) {
  require are_taken_in_order(rows, cancelled) and checks.size == rows.size
  require every i, row in rows {
    checks[i] == Check { ..row, is_void: row.is_void or cancelled.has(i) }
  }

  claim voids_for(reversal, checks)
    == max(taken_by(reversal, rows, cancelled), voids_for(reversal, rows))
  claim taken_by(reversal, rows, cancelled) <= rows.count(row => undoes(reversal, row))
}

// If neither row were paired, each side would outnumber the other.
proof fn one_side_runs_out(rows: [Check], i: Int, j: Int) {
  require 0 <= i < rows.size and 0 <= j < rows.size
  claim not are_opposed(rows[i], rows[j]) or is_paired(rows, i) or is_paired(rows, j)

  if are_opposed(rows[i], rows[j]) {
    turn_is_within(rows, i, rows[j])
    turn_is_within(rows, j, rows[i])
  }
}

proof fn turn_is_within(rows: [Check], at: Int, other: Check) {
  require 0 <= at < rows.size and are_opposed(other, rows[at])
  claim turn_of(rows, at) < rows.count(row => are_opposed(other, row))

  prove every row in rows { are_opposed(other, row) == are_rivals(row, rows[at]) }
  prove turn_of(rows, at) < range_list(0, rows.size).count(i => are_rivals(rows[i], rows[at]))
}
