// One employee's box, taken apart by pay code and by check.
import ./books { Check }
import ./money { Usd }
import ./rules { Rule }

// `amount` is negative for a code that's subtracted.
pub data CodeTotal { code: Text, amount: Usd }

// `before_cap` is the total of the earlier checks, and `so_far` is what the box holds once this one
// is in and the cap is applied.
pub data Posting { check: Check, share: Usd, before_cap: Usd, so_far: Usd }

// What each code puts in the box over the year, leaving out those that put in nothing.
pub fn by_code(rule: Rule, codes: [Text], checks: [Check], year: Int) -> List<CodeTotal> {
  counted = checks.filter(check => check.belongs_in(year))
  totals = codes.map(code => {
    CodeTotal {
      code,
      amount: rule.feed(code).applied_to(counted.sum(check => check.amount_of(code))),
    }
  })

  totals.filter(total => total.amount != 0)
}

// Every check in the order that it was paid, including those that don't count.
pub fn by_check(rule: Rule, checks: [Check], year: Int) -> List<Posting> {
  // No check is missing, and the running total ends at the figure that's in the box.
  claim is_permutation(result.map(posting => posting.check), checks)
  claim if result.last() is some(last) {
    if rule.rebuild(checks, year) returns figure { last.so_far == figure }
  }

  uncapped = Rule { ..rule, cap: none }
  in_order = checks.sorted_by(check => check.paid_on)
  List.filled_by(in_order.size, i => Posting {
    check: in_order[i],
    share: rule.share(in_order[i]),
    before_cap: uncapped.rebuild(in_order[..i], year),
    so_far: rule.rebuild(in_order[..i + 1], year),
  })
}
