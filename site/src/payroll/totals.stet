// The company's total for each box, by quarter, to tie the draft to the quarterly returns.
import ./books { Books, Box, Check, Employee }
import ./money { Usd }
import ./rules { Rule, Rules }

// `quarters` has Q1 to Q4, from the stubs. In this file, they're numbered from 0.
pub data Total { box: Box, quarters: List<Usd>, draft: Usd } where quarters.size == 4

pub fn Total.year(self) -> Usd {
  claim result == @quarters[0] + @quarters[1] + @quarters[2] + @quarters[3]

  @quarters.sum()
}

pub fn Total.difference(self) -> Usd { @draft - @year() }

pub fn totals_of(books: Books, rules: Rules) -> List<Total> {
  claim result.map(total => total.box) == books.boxes
  claim every total in result {
    is_total_of(total, books.employees, rules.for_box(total.box.id), books.year)
  }

  // The quarters come to what everyone's box holds after December, so no cent is in two or in none.
  claim every total in result {
    total.quarters.sum() == books.employees.sum(
      it => held_after(rules.for_box(total.box.id), it.checks, books.year, 12)
    )
  }

  books.boxes.map(box => total_of(books, box, rules.for_box(box.id)))
}

spec fn is_total_of(total: Total, employees: [Employee], rule: Rule, year: Int) -> Bool {
  total.draft == employees.sum(it => it.draft.get(total.box.id) else 0) and every quarter in 0..4 {
    total.quarters[quarter] == added_by_all(rule, employees, year, quarter)
  }
}

spec fn added_by_all(rule: Rule, employees: [Employee], year: Int, quarter: Int) -> Usd {
  employees.sum(it => added_in(rule, it.checks, year, quarter))
}

// What an employee's box holds at the end of a quarter, less what it held at the start.
spec fn added_in(rule: Rule, checks: [Check], year: Int, quarter: Int) -> Usd {
  held_after(rule, checks, year, 3 * quarter + 3) - held_after(rule, checks, year, 3 * quarter)
}

spec fn held_after(rule: Rule, checks: [Check], year: Int, month: Int) -> Usd {
  paid = paid_by(rule, checks, year, month)
  if rule.cap is some(cap) and paid > cap { cap } else { paid }
}

spec fn paid_by(rule: Rule, checks: [Check], year: Int, month: Int) -> Usd {
  checks.sum(check => if is_paid_by(check, year, month) { rule.fed_by(check) } else { 0 })
}

spec fn is_paid_by(check: Check, year: Int, month: Int) -> Bool {
  not check.is_void and check.paid_on.year == year and check.paid_on.month <= month
}

fn total_of(books: Books, box: Box, rule: Rule) -> Total {
  claim result.box == box and is_total_of(result, books.employees, rule, books.year)
  claim result.quarters.sum()
    == books.employees.sum(it => held_after(rule, it.checks, books.year, 12))

  proof quarters_make_the_year(rule, books.employees, books.year)
  by_employee = books.employees.map(employee => by_quarter(rule, employee.checks, books.year))
  Total {
    box,
    quarters: List.filled_by(4, quarter => by_employee.sum(added => added[quarter])),
    draft: books.employees.sum(employee => employee.drafted(box.id)),
  }
}

// What one employee's checks add to the box in each quarter. The cap is for the whole year, so a
// quarter only gets what the earlier ones have left of it.
fn by_quarter(rule: Rule, checks: [Check], year: Int) -> List<Usd> {
  claim result.size == 4
  claim every quarter in 0..4 { result[quarter] == added_in(rule, checks, year, quarter) }

  // At no quarter's end has anyone put more in the box than its cap.
  claim if rule.cap is some(cap) {
    every count in 0..=4 { result[..count].sum() <= cap }
  }

  paid = List.filled_by(4, quarter => {
    checks.sum(check => if counts_in(check, year, quarter) { rule.share(check) } else { 0 })
  })

  prove every quarter in 0..4 {
    paid[quarter]
      == paid_by(rule, checks, year, 3 * quarter + 3) - paid_by(rule, checks, year, 3 * quarter)
  } by {
    a_quarter_is_three_months(rule, checks, year, quarter)
  }

  prove paid_by(rule, checks, year, 0) == 0

  List.filled_by(4, quarter => {
    rule.capped(paid[..quarter + 1].sum()) - rule.capped(paid[..quarter].sum())
  })
}

fn counts_in(check: Check, year: Int, quarter: Int) -> Bool {
  check.belongs_in(year) and (check.paid_on.month - 1) / 3 == quarter
}

proof fn a_quarter_is_three_months(rule: Rule, checks: [Check], year: Int, quarter: Int) {
  require 0 <= quarter < 4
  claim checks.sum(check => if counts_in(check, year, quarter) { rule.fed_by(check) } else { 0 })
    == paid_by(rule, checks, year, 3 * quarter + 3) - paid_by(rule, checks, year, 3 * quarter)

  if checks.size > 0 {
    a_quarter_is_three_months(rule, checks[..checks.size - 1], year, quarter)
  }
}

proof fn quarters_make_the_year(rule: Rule, employees: [Employee], year: Int) {
  claim employees.sum(it => held_after(rule, it.checks, year, 12))
    == added_by_all(rule, employees, year, 0)
      + added_by_all(rule, employees, year, 1)
      + added_by_all(rule, employees, year, 2)
      + added_by_all(rule, employees, year, 3)

  if employees.size > 0 {
    spec checks = employees[employees.size - 1].checks
    prove held_after(rule, checks, year, 0) == 0
    quarters_make_the_year(rule, employees[..employees.size - 1], year)
  }
}

// What a box holds after December is the rebuilt figure, which the statement should have.
pub proof fn the_year_is_the_rebuilt_box(rule: Rule, checks: [Check], year: Int) {
  claim held_after(rule, checks, year, 12) == rule.rebuild(checks, year)
}

// One more check adds to the quarter that it's paid in and to no other, though it may leave less of
// a cap for those after. If it's voided or paid in another year, it changes none.
pub proof fn a_check_counts_once(
  rule: Rule,
  checks: [Check],
  check: Check,
  year: Int,
  quarter: Int,
) {
  require 0 <= quarter < 4

  spec change =
    added_in(rule, checks + [check], year, quarter) - added_in(rule, checks, year, quarter)
  spec months_in = check.paid_on.month - 3 * quarter

  claim if check.is_void or check.paid_on.year != year or months_in > 3 { change == 0 }
  claim if rule.cap is none and not check.is_void and check.paid_on.year == year {
    change == if 1 <= months_in <= 3 { rule.fed_by(check) } else { 0 }
  }
}

// `shuffled` has each employee's checks in any order, and `reordered` has those employees in any.
pub proof fn order_changes_no_total(
  total: Total,
  rule: Rule,
  year: Int,
  employees: [Employee],
  shuffled: [Employee],
  reordered: [Employee],
) {
  require shuffled.size == employees.size and is_permutation(shuffled, reordered)
  require every i, employee in employees {
    shuffled[i].draft == employee.draft and is_permutation(employee.checks, shuffled[i].checks)
  }

  claim is_total_of(total, reordered, rule, year) == is_total_of(total, employees, rule, year)

  prove every i, employee in employees {
    every month: Int {
      paid_by(rule, shuffled[i].checks, year, month) == paid_by(rule, employee.checks, year, month)
    }
  }

  prove every quarter in 0..4 {
    added_by_all(rule, shuffled, year, quarter) == added_by_all(rule, employees, year, quarter)
  }

  prove every quarter in 0..4 {
    added_by_all(rule, shuffled, year, quarter) == added_by_all(rule, reordered, year, quarter)
  }

  prove shuffled.sum(it => it.draft.get(total.box.id) else 0)
    == employees.sum(it => it.draft.get(total.box.id) else 0)
  prove shuffled.sum(it => it.draft.get(total.box.id) else 0)
    == reordered.sum(it => it.draft.get(total.box.id) else 0)
}
