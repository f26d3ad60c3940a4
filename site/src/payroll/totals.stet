// The company's total for each box, by quarter, to tie the draft to the quarterly returns.
import ./books { Books, Box, Check }
import ./money { Usd }
import ./rules { Rule, Rules }

// `quarters` has Q1 to Q4, from the stubs.
pub data Total { box: Box, quarters: List<Usd>, draft: Usd } where quarters.size == 4

pub fn Total.year(self) -> Usd { @quarters.sum() }

pub fn Total.difference(self) -> Usd { @draft - @year() }

pub fn totals_of(books: Books, rules: Rules) -> List<Total> {
  books.boxes.map(box => total_of(books, box, rules.for_box(box.id)))
}

fn total_of(books: Books, box: Box, rule: Rule) -> Total {
  by_employee = books.employees.map(employee => by_quarter(rule, employee.checks, books.year))
  Total {
    box,
    quarters: List.filled_by(4, quarter => by_employee.sum(added => added[quarter])),
    draft: books.employees.sum(employee => employee.drafted(box.id)),
  }
}

// What one employee's checks add to the box in each quarter. The cap is for the whole year, so a
// quarter only gets what the earlier ones have left of it.
fn by_quarter(rule: Rule, checks: [Check], year: Int) -> List<Usd> {
  paid = List.filled_by(4, quarter => {
    checks.sum(check => if counts_in(check, year, quarter) { rule.share(check) } else { 0 })
  })

  List.filled_by(4, quarter => {
    rule.capped(paid[..quarter + 1].sum()) - rule.capped(paid[..quarter].sum())
  })
}

// The quarters are numbered from 0.
fn counts_in(check: Check, year: Int, quarter: Int) -> Bool {
  check.belongs_in(year) and (check.paid_on.month - 1) / 3 == quarter
}
