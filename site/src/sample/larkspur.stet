// The sample year that the page opens with. Its draft is added up here, mistakes and all, without
// the code that rebuilds a box, so that the page has to find those mistakes for itself.
import ../payroll/books { Books, Box, Check, Employee }
import ../payroll/money { Usd }
import ../payroll/rules { Feed, Rule, Rules }
import ./staff { Person, staff }
import ./stubs

// The specialist has copied her rules from last year, and forgotten to raise this.
const last_years_wage_base: Usd = 176_100

pub fn sample_books() -> Books {
  Books {
    company: "Larkspur Lantern Works",
    year: stubs.year,
    codes: stubs.codes,
    boxes: [
      Box { id: "1", title: "Wages" },
      Box { id: "2", title: "Federal tax" },
      Box { id: "3", title: "Social Security wages" },
      Box { id: "4", title: "Social Security tax" },
      Box { id: "5", title: "Medicare wages" },
      Box { id: "6", title: "Medicare tax" },
      Box { id: "12D", title: "401(k) deferrals" },
    ],
    employees: List.filled_by(staff.size, position => {
      person = staff[position]
      checks = stubs.checks_for(person, position)
      Employee { id: "E{101 + position}", name: person.name, checks, draft: draft(person, checks) }
    }),
  }
}

pub fn sample_rules() -> Rules {
  earnings: List<Text> = ["Regular pay", "Overtime", "Bonus", "Group life"]
  medicare_wages = rule(earnings, less: ["Health plan", "Transit pass"])
  Rules {
    boxes: Map.of_pairs([
      ("1", rule(earnings, less: ["401(k)", "Health plan", "Transit pass"])),
      ("2", rule(["Federal tax"])),
      ("3", Rule { ..medicare_wages, cap: last_years_wage_base }),
      ("4", rule(["Social Security tax"])),
      ("5", medicare_wages),
      ("6", rule(["Medicare tax"])),
      ("12D", rule(["401(k)"])),
    ]),
  }
}

fn rule(added: [Text], less: [Text] = []) -> Rule {
  var feeds = Map.of(added, code => (code, Feed.add))
  for code in less { feeds[code] = :subtract }
  Rule { feeds }
}

// Besides each person's own mistake, everyone's wages leave out group life.
fn draft(person: Person, checks: [Check]) -> Map<Text, Usd> {
  counted = checks.filter(check => is_drafted(person, check))
  total = Map.of(stubs.codes, code => (code, counted.sum(check => check.amount_of(code))))
  transit = if person.mistake == :transit_taxed { Usd(0) } else { total["Transit pass"] }
  wages = total["Regular pay"] + total["Overtime"] + total["Bonus"] - total["Health plan"] - transit
  federal = total["Federal tax"]

  Map.of_pairs([
    ("1", wages - total["401(k)"]),
    (
      "2",
      if person.mistake == :digits_swapped { swap_tens_and_hundreds(federal) } else { federal },
    ),
    ("3", min(wages, stubs.wage_base)),
    ("4", total["Social Security tax"]),
    ("5", wages),
    ("6", total["Medicare tax"]),
    ("12D", total["401(k)"]),
  ])
}

fn is_drafted(person: Person, check: Check) -> Bool {
  if check.is_void { return person.mistake == :void_counted }
  if check.paid_on.year != stubs.year { return person.mistake == :january_counted }
  check.amount_of("Bonus") == 0 or person.mistake != :bonus_missed
}

fn swap_tens_and_hundreds(amount: Usd) -> Usd {
  (hundreds, tens) = (amount.units / 10_000 % 10, amount.units / 1000 % 10)
  amount + Usd(90) * (tens - hundreds)
}
