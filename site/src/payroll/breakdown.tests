import ../test_helpers/fixtures { stub, wages_rule }

fn unsorted_checks() -> List<Check> {
  [
    stub(1, "2026-09-01", [("Pay", 700), ("401k", 70)]),
    stub(2, "2027-01-04", [("Pay", 1), ("Life", 5)]),
    stub(3, "2026-02-01", [("Pay", 600), ("Tax", 90)]),
    stub(4, "2026-03-01", [("Pay", 20)], is_void: true),
  ]
}

test "only the year's checks are in a code's total" {
  totals = by_code(wages_rule(), ["Pay", "Life", "401k", "Tax"], unsorted_checks(), 2026)
  expect totals
    == [CodeTotal { code: "Pay", amount: 1300 }, CodeTotal { code: "401k", amount: -70 }]
}

test "the running total follows the pay dates, skips stray checks and stops at the cap" {
  postings = by_check(Rule { ..wages_rule(), cap: 1000 }, unsorted_checks(), 2026)
  expect postings.map(it => (it.check.id, it.share, it.so_far))
    == [(3, 600, 600), (4, 20, 600), (1, 630, 1000), (2, 6, 1000)]
  expect postings.map(it => it.before_cap) == [0, 600, 600, 1230]
}

data Pay { month: Int, is_void: Bool, pay: i32, life: i32, deferral: i32, tax: i32 }
  where 0 <= month <= 13

// The page calls whatever is between the codes' total and the box "Over the yearly cap".
test "the codes add up to the box, but for what's over its cap" (pays: List<Pay>) {
  codes: List<Text> = ["Pay", "Life", "401k", "Tax"]
  checks = pays.map(it => {
    paid = match it.month {
      0 => "2025-12-31"
      13 => "2027-01-01"
      else => "2026-{it.month.zero_pad(2)}-01"
    }

    cents = [it.pay, it.life, it.deferral, it.tax]
    stub(0, paid, List.filled_by(4, i => (codes[i], Usd.units(cents[i]))), is_void: it.is_void)
  })

  totals = by_code(wages_rule(), codes, checks, 2026)
  expect totals.sum(total => total.amount) == wages_rule().rebuild(checks, 2026)
}
