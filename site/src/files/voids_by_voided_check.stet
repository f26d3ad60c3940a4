part of voids

// The second pass, in which the voided checks and the Paid rows that they negate are paired off.
// That's how a refund is voided, since its Void row adds up to more than zero and isn't a reversal.
pub fn cancel_by_voided_checks(rows: [Check]) -> List<Check> {
  spec kept = kept_of(rows, rows.size)

  // A pair becomes one voided check, with the Paid row's dates and amounts. The rest are untouched.
  claim result.size == kept.size
  claim every at, i in kept { is_left_of(result[at], rows, i) }

  // Nothing still counts while a voided check that negates it has cancelled nothing.
  claim every paid in result {
    every voided in result {
      paid.is_void or voided.negated_on is not none or not can_be_paired(paid, voided)
    }
  }

  var checks = List<Check>()
  for at, row in rows {
    invariant checks.size == kept_of(rows, at).size
    invariant every j, i in kept_of(rows, at) { is_left_of(checks[j], rows, i) }

    match partner_of(rows, at) {
      none => checks.push(row)
      some(partner) => if not row.is_void {
        checks.push(Check { ..row, is_void: true, negated_on: partner.paid_on })
      }
    }
  }

  prove every i, row in rows {
    every j, other in rows {
      not can_be_paired(row, other) or is_paired(rows, i) or is_paired(rows, j)
    }
  } by {
    one_side_runs_out(rows, i, j)
  }

  checks
}

// The earliest row on one side is paired with the earliest on the other, the next with the next,
// and so on.
fn partner_of(rows: [Check], at: Int) -> Check? {
  require 0 <= at < rows.size
  claim (result is not none) == is_paired(rows, at)

  row = rows[at]
  opposites = rows.filter(other => other.is_void != row.is_void and is_opposite_of(other, row))
  if opposites.is_empty() or row.lines.is_empty() { return none }
  ahead = List.filled_by(rows.size, i => i).count(i => {
    rows[i].is_void == row.is_void
      and rows[i].number == row.number
      and rows[i].lines == row.lines
      and (rows[i].paid_on, i) < (row.paid_on, at)
  })

  opposites.sorted_by(other => other.paid_on).get(ahead)
}

// One is void and the other is paid, and they cancel each other's amounts, which aren't all zero.
spec fn can_be_paired(row: Check, other: Check) -> Bool {
  row.is_void != other.is_void and negates(other, row) and row.lines.size > 0
}

// They have the same number, amounts and status, so they want the same partners.
spec fn are_on_one_side(a: Check, b: Check) -> Bool {
  have_same_amounts(a, b) and a.is_void == b.is_void
}

// How many rows on its side go before this one.
spec fn turn_of(rows: [Check], at: Int) -> Int {
  require 0 <= at < rows.size

  range_list(0, rows.size)
    .count(i => are_on_one_side(rows[i], rows[at]) and goes_before(rows, i, at))
}

// The row still has an opposite left when its turn comes.
spec fn is_paired(rows: [Check], at: Int) -> Bool {
  require 0 <= at < rows.size

  turn_of(rows, at) < rows.count(other => can_be_paired(rows[at], other))
}

// The positions of the first `count` rows, without the voided checks that cancel a row.
spec fn kept_of(rows: [Check], count: Int) -> [Int] {
  require 0 <= count <= rows.size

  range_list(0, count).filter(i => not (rows[i].is_void and is_paired(rows, i)))
}

spec fn is_left_of(check: Check, rows: [Check], at: Int) -> Bool {
  require 0 <= at < rows.size

  if not is_paired(rows, at) { return check == rows[at] }
  check.negated_on is some(day) and check == Check { ..rows[at], is_void: true, negated_on: day }
}

// If neither row were paired, each side would outnumber the other.
proof fn one_side_runs_out(rows: [Check], i: Int, j: Int) {
  require 0 <= i < rows.size and 0 <= j < rows.size
  claim not can_be_paired(rows[i], rows[j]) or is_paired(rows, i) or is_paired(rows, j)

  if can_be_paired(rows[i], rows[j]) {
    turn_is_within(rows, i, rows[j])
    turn_is_within(rows, j, rows[i])
  }
}

proof fn turn_is_within(rows: [Check], at: Int, other: Check) {
  require 0 <= at < rows.size and can_be_paired(other, rows[at])
  claim turn_of(rows, at) < rows.count(row => can_be_paired(other, row))

  prove every row in rows { can_be_paired(other, row) == are_on_one_side(row, rows[at]) }
  prove turn_of(rows, at) < range_list(0, rows.size).count(i => are_on_one_side(rows[i], rows[at]))
}
