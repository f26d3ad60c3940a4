// The specialist's rules, and how a box is rebuilt from the stubs by them.
import ./books { Check, Line }
import ./money { Usd }

// How a pay code feeds a box.
pub type Feed = ignore | add | subtract

pub type Cap = Usd where it >= 0, "A cap can't be negative."

// The rule for one box. A code that isn't in `feeds` is ignored.
pub data Rule { feeds: Map<Text, Feed> = Map(), cap: Cap? = none }

// A rule for each box, by the box's id.
pub data Rules { boxes: Map<Text, Rule> = Map() }

pub fn Rules.for_box(self, box: Str) -> Rule { @boxes.get(box) else Rule {} }

pub fn Feed.applied_to(self, amount: Usd) -> Usd {
  match self {
    :ignore => 0
    :add => amount
    :subtract => -amount
  }
}

pub fn Rule.feed(self, code: Str) -> Feed { @feeds.get(code) else :ignore }

// What one check puts toward the box. The cap plays no part here, since it's for the whole year.
pub fn Rule.share(self, check: Check) -> Usd {
  claim result == @fed_by(check)

  var total: Usd = 0
  for line in check.lines { total += @feed(line.code).applied_to(line.amount) }
  total
}

pub fn Rule.capped(self, total: Usd) -> Usd {
  if @cap is some(cap) { min(total, cap) } else { total }
}

// The figure that belongs in the box, for an employee who has these checks.
pub fn Rule.rebuild(self, checks: [Check], year: Int) -> Usd {
  spec paid = checks.sum(check => paid_in(self, check, year))

  // It's the exact total of the year's checks, and the cap is applied once, to that total.
  claim result == if @cap is some(cap) and paid > cap { cap } else { paid }

  // However the pay is split among checks, the box is never over its cap, or over what was paid.
  claim if @cap is some(cap) { result <= cap }
  claim result <= paid

  @capped(checks.sum(check => if check.belongs_in(year) { @share(check) } else { 0 }))
}

pub spec fn Rule.fed_by(self, check: Check) -> Usd {
  total_fed(self, check.lines, :add) - total_fed(self, check.lines, :subtract)
}

spec fn total_fed(rule: Rule, lines: [Line], feed: Feed) -> Usd {
  lines.sum(line => if rule.feeds.get(line.code) == feed { line.amount } else { 0 })
}

spec fn paid_in(rule: Rule, check: Check, year: Int) -> Usd {
  if check.is_void or check.paid_on.year != year { return 0 }
  rule.fed_by(check)
}

// A voided check, or one that was paid in another year, makes no difference to any box.
pub proof fn stray_checks_never_count(rule: Rule, checks: [Check], stray: Check, year: Int) {
  require stray.is_void or stray.paid_on.year != year
  require checks.size < Size.max_items()
  claim rule.rebuild(checks + [stray], year) == rule.rebuild(checks, year)
}

pub proof fn order_never_counts(rule: Rule, checks: [Check], reordered: [Check], year: Int) {
  require is_permutation(checks, reordered)
  claim rule.rebuild(reordered, year) == rule.rebuild(checks, year)
}
