import random
import ../payroll/basis { Basis }
import ../payroll/books { Books }
import ../payroll/money { Usd }
import ../payroll/statement { statements_of }
import ../payroll/wording
import ../search/causes { find_causes }
import ../search/finding { Inquiry }
import ./joining
import ./reading { read_draft, read_rules, read_stubs }
import ./writing { stubs_csv }

// There are few of each, so that rows often look alike.
type Person = ann | bo

table Payday | date: Str {
  march      | "2026-03-20"
  december   | "2026-12-30"
  january    | "2027-01-05"
}

table Amounts | pay: Usd | tax: Usd {
  usual       | 1500     | 180
  a_cent_over | 1500.01  | 179.99
  untaxed     | 1500     | 0
  tax_refund  | 40       | -15
  pay_docked  | -15      | 40
}

// A reissue has the number and the amounts of the voided check.
type Fate = paid | voided | reissued
data Payment { person: Person, payday: Payday, amounts: Amounts, fate: Fate, reversed_on: Payday }
type Payments = List<Payment> where it.size <= 8

fn row(
  person: Person,
  number: Str,
  payday: Payday,
  status: Str,
  amounts: Amounts,
  sign: Int = 1,
) -> Text {
  "{person.name},{number},{payday.date},{status},{amounts.pay * sign},{amounts.tax * sign}"
}

// A row for each check, in which a voided one has the status `voided_as`.
fn check_rows(payments: [Payment], voided_as: Str) -> List<Text> {
  var rows = List<Text>()
  for i, it in payments {
    status = if it.fate == :paid { "Paid" } else { voided_as }
    rows.push(row(it.person, "{i}", it.payday, status, it.amounts))
    if it.fate == :reissued {
      rows.push(row(it.person, "{i}", it.payday, "Paid", it.amounts))
    }
  }

  rows
}

// Puts in a reversal for each voided check, anywhere among the rows.
fn with_reversals(take rows: List<Text>, payments: [Payment], seed: u8) -> List<Text> {
  var rng = random.new(seed)
  for i, it in payments {
    if it.fate == :paid { continue }
    reversal = row(it.person, "{i}", it.reversed_on, "Void", it.amounts, sign: -1)
    rows.insert(rng.below(rows.size + 1), reversal)
  }

  rows
}

// Boxes 1 and 2 for each person, if just these payments were made.
fn totals(payments: [Payment]) -> List<List<Usd>> {
  Person.all.map(person => {
    own = payments.filter(it => it.person == person and it.payday != :january)
    [own.sum(it => it.amounts.pay), own.sum(it => it.amounts.tax)].list()
  })
}

fn books_of(rows: [Text], drafted: [List<Usd>]) -> Books {
  stubs = read_stubs("Employee ID,Check,Paid on,Status,Pay,Tax\n{rows.join("\n")}")
  figures = drafted.map(boxes => "{boxes[0]},{boxes[1]}")
  draft = read_draft("Employee ID,1,2\nann,{figures[0]}\nbo,{figures[1]}")
  joining.join("Tiny Co", 2026, stubs, draft)
}

fn pay_and_tax() -> Basis {
  Basis { rules: read_rules("Pay code,1,2\nPay,Add,\nTax,,Add") }
}

fn rebuilt(books: Books) -> List<List<Usd>> {
  statements_of(books, pay_and_tax()).map(it => it.cells.map(cell => cell.rebuilt))
}

fn cause_titles(books: Books) -> List<Text> {
  basis = pay_and_tax()
  statements = statements_of(books, basis)
  find_causes(Inquiry { books, basis, statements }).map(it => wording.title(books, it.cause))
}

test "however its voids are written, a year has what was paid, and the same causes" (
  first: Payment,
  others: Payments,
  seed: u8,
) {
  payments = [first].list() + others
  counting_voids = totals(payments)
  plain = books_of(check_rows(payments, "Void"), counting_voids)
  expect rebuilt(plain) == totals(payments.filter(it => it.fate != :voided))
  for voided_as in ["Paid", "Void"] {
    rows = with_reversals(check_rows(payments, voided_as), payments, seed)
    reversed = books_of(rows, counting_voids)
    expect rebuilt(reversed) == rebuilt(plain)
    expect cause_titles(reversed) == cause_titles(plain)
    expect stubs_csv(reversed) == stubs_csv(plain)
  }
}
