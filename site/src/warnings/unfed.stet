// Pay that feeds no box can't make a statement differ, so it has to be looked for.
import ../payroll/books { Books, Line }
import ../payroll/money { Usd }
import ../payroll/rules { Rules }

// `total` is for everyone, over the checks that count in the tax year.
pub data Unfed { code: Text, total: Usd }

// The codes that are paid in the tax year and feed none of the draft's boxes.
pub fn unfed_codes(books: Books, rules: Rules) -> List<Unfed> {
  spec paid = books.employees
    .flat_map(employee => employee.checks)
    .filter(check => not check.is_void and check.paid_on.year == books.year)
    .flat_map(check => check.lines)

  // Just those codes are named, in the order of the stubs' columns, each with its exact total.
  claim result.map(it => it.code) == books.codes.filter(code => {
    paid.any(line => line.code == code)
      and books.boxes.all(box => rules.for_box(box.id).feed(code) == :ignore)
  })

  claim every it in result {
    it.total == paid.sum(line => if line.code == it.code { line.amount } else { 0 })
  }

  // No amount that anyone is paid stays off their statement without a word.
  claim every employee in books.employees {
    every check in employee.checks {
      every line in check.lines {
        if check.belongs_in(books.year) and books.codes.has(line.code) {
          result.any(it => it.code == line.code)
            or books.boxes.any(box => rules.for_box(box.id).feed(line.code) != :ignore)
        }
      }
    }
  }

  totals = totals_by_code(
    books.employees
      .flat_map(employee => employee.checks)
      .filter(check => check.belongs_in(books.year))
      .flat_map(check => check.lines)
  )

  prove every employee in books.employees {
    every check in employee.checks {
      every line in check.lines {
        if check.belongs_in(books.year) { totals.has(line.code) }
      }
    }
  }

  books.codes
    .filter(code => totals.has(code) and not feeds_a_box(code, books, rules))
    .map(code => Unfed { code, total: totals[code] })
}

fn feeds_a_box(code: Str, books: Books, rules: Rules) -> Bool {
  books.boxes.any(box => rules.for_box(box.id).feed(code) != :ignore)
}

fn totals_by_code(lines: [Line]) -> Map<Text, Usd> {
  claim every code: Text { result.has(code) == lines.any(line => line.code == code) }
  claim every code: Text {
    (result.get(code) else 0) == lines.sum(line => if line.code == code { line.amount } else { 0 })
  }

  var totals = Map<Text, Usd>()
  for line in lines { totals.get_or_insert(line.code, 0) += line.amount }
  totals
}
