// Writes a year of pay stubs for one of the sample's people.
import time { Date }
import ../payroll/books { Check, Line }
import ../payroll/money { Usd }
import ./staff { Person }

pub const year = 2026
pub const wage_base: Usd = 184_500

pub const codes: List<Text> = [
  "Regular pay", "Overtime", "Bonus", "Group life", "Mileage", "401(k)", "Health plan",
  "Transit pass", "Federal tax", "Social Security tax", "Medicare tax",
]

const health_premium: Usd = 86.45
const bonus_period = 18
const voided_period = 13

data Earnings { regular: Usd = 0, overtime: Usd = 0, bonus: Usd = 0, mileage: Usd = 0 }

// Each half month is paid five days after it ends. Period 0 is the end of last December, and
// period 24 is the end of this one, so there's a check across each boundary of the year.
pub fn checks_for(person: Person, position: Int) -> List<Check> {
  var checks = List<Check>()
  for period in 0..=24 {
    end = period_end(period)
    earnings = earnings_in(person, position * 5 + period * 7)
    if period == voided_period and person.mistake == :void_counted {
      add_check(edit checks, person, Earnings { ..earnings, bonus: 400 }, end, is_void: true)
    }

    add_check(edit checks, person, earnings, end)
    if period == bonus_period and person.bonus > 0 {
      add_check(edit checks, person, Earnings { bonus: person.bonus }, days_after(end, 4))
    }
  }

  for i, edit check in checks { check.number = "{10_001 + i * 40 + position}" }
  checks
}

fn period_end(period: Int) -> Date {
  month = period / 2
  if period % 2 == 1 { return Date { year, month: month + 1, day: 15 } }
  next_month = Date { year, month: 1, day: 1 }.plus_months(month) else panic("it's near 2026")
  days_after(next_month, -1)
}

fn days_after(day: Date, days: Int) -> Date { day.plus_days(days) else panic("it's near 2026") }

// `beat` varies the overtime and the mileage from check to check.
fn earnings_in(person: Person, beat: Int) -> Earnings {
  Earnings {
    regular: person.pay,
    overtime: if person.is_hourly { share_of(person.pay, 173 * (beat % 11)) } else { 0 },
    mileage: if beat % 9 == 0 { Usd.units(72 * (20 + beat % 50)) } else { 0 },
  }
}

fn share_of(amount: Usd, basis_points: Int) -> Usd { (amount * basis_points).div(10_000, :half_up) }

fn add_check(
  edit checks: List<Check>,
  person: Person,
  earnings: Earnings,
  worked_through: Date,
  is_void: Bool = false,
) {
  paid_on = days_after(worked_through, 5)
  taxed_so_far = checks.filter(check => check.belongs_in(paid_on.year)).sum(social_security_wages)
  lines = lines_for(person, earnings, max(wage_base - taxed_so_far, 0))
  checks.push(Check { id: checks.size, number: "", worked_through, paid_on, is_void, lines })
}

fn social_security_wages(check: Check) -> Usd {
  ["Regular pay", "Overtime", "Bonus", "Group life"].sum(code => check.amount_of(code))
    - check.amount_of("Health plan")
    - check.amount_of("Transit pass")
}

// `room` is how much of the wage base is still to be taxed. A bonus check has no benefits on it.
fn lines_for(person: Person, earnings: Earnings, room: Usd) -> List<Line> {
  Earnings { regular, overtime, bonus, mileage } = earnings
  times = if regular > 0 { 1 } else { 0 }
  (life, health, transit) = (person.life * times, health_premium * times, person.transit * times)
  saved = share_of(regular + overtime + bonus, person.percent_saved * 100)
  wages = regular + overtime + bonus + life - health - transit
  federal = share_of(wages - saved, if person.pay > 5000 { 2150 } else { 1125 })

  // These are in the order of `codes`.
  amounts = [
    regular, overtime, bonus, life, mileage, saved, health, transit, federal,
    share_of(min(wages, room), 620), share_of(wages, 145),
  ]

  List
    .filled_by(codes.size, i => Line { code: codes[i], amount: amounts[i] })
    .filter(line => line.amount != 0)
}
