// Short ways to write books in tests. The tax year is always 2026.
import time { Date }
import ./books { Check, Line }
import ./money { Usd }
import ./rules { Rule }

pub fn day(text: Str) -> Date { Date.parse(text) else panic("that isn't a date") }

// A check for work that ended on the day it was paid, unless `worked` says otherwise.
pub fn stub(
  id: Int,
  paid: Str,
  lines: [(Text, Usd)],
  worked: Str? = none,
  is_void: Bool = false,
) -> Check {
  Check {
    id,
    number: "{id}",
    worked_through: day(worked else paid),
    paid_on: day(paid),
    is_void,
    lines: lines.map(((code, amount)) => Line { code, amount }),
  }
}

pub fn wages_rule() -> Rule {
  Rule { feeds: Map.of_pairs([("Pay", :add), ("Life", :add), ("401k", :subtract)]) }
}
