// Lays out an employee's checks as a staircase, in which each step is one check's amount. A check
// that doesn't count is drawn where it would stand, so it can be seen to reach the draft's figure.
import /site/src/payroll/breakdown { Posting }
import /site/src/payroll/money { Usd }

pub const width = 820.0
pub const height = 250.0
pub const top = 22.0
pub const bottom = 226.0

// `from` and `to` are heights in the picture, which grow downward. `to` is the upper one.
pub data Step { posting: Posting, x: F64, width: F64, from: F64, to: F64 }

pub type Staircase { pub readonly steps: List<Step>, lowest: Usd, highest: Usd }

// The picture has room for every step, and for each of `levels`.
pub fn Staircase.new(postings: [Posting], levels: [Usd]) -> Staircase {
  reached = postings.map(posting => posting.before_cap + posting.share) + levels
  lowest = min(reached.min() else 0, 0)
  var staircase = Staircase { steps: [], lowest, highest: max(reached.max() else 0, lowest + 1) }
  slot = width / F64(max(postings.size, 1))
  for i, posting in postings {
    ends = (staircase.y(posting.before_cap), staircase.y(posting.before_cap + posting.share))
    step = Step {
      posting,
      x: slot * F64(i),
      width: slot,
      from: max(ends.0, ends.1),
      to: min(ends.0, ends.1),
    }

    staircase.steps.push(step)
  }

  staircase
}

pub fn Staircase.y(self, amount: Usd) -> F64 {
  bottom - (bottom - top) * F64(amount - @lowest) / F64(@highest - @lowest)
}
