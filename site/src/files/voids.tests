import random
import ../payroll/basis { Basis }
import ../payroll/books { Books }
import ../payroll/money { Usd }
import ../payroll/statement { statements_of }
import ../payroll/wording
import ../test_helpers/fixtures { findings_in }
import ./joining
import ./reading { Stubs, read_draft, read_rules, read_stubs }
import ./tax_year
import ./writing { stubs_csv }

// There are few of each, so that rows often look alike.
type Person = ann | bo

table Payday | date: Str {
  march      | "2026-03-20"
  december   | "2026-12-30"
  january    | "2027-01-05"
}

table Amounts | pay: Usd | tax: Usd {
  usual       | 1500     | 180
  a_cent_over | 1500.01  | 179.99
  untaxed     | 1500     | 0
  tax_refund  | 40       | -15
  pay_docked  | -15      | 40
}

// A reissue has the number and the amounts of the voided check.
type Fate = paid | voided | reissued
data Payment { person: Person, payday: Payday, amounts: Amounts, fate: Fate, reversed_on: Payday }
type Payments = List<Payment> where it.size <= 8

fn row(
  person: Person,
  number: Str,
  payday: Payday,
  status: Str,
  amounts: Amounts,
  sign: Int = 1,
) -> Text {
  "{person.name},{number},{payday.date},{status},{amounts.pay * sign},{amounts.tax * sign}"
}

// A row for each check, in which a voided one has the status `voided_as`.
fn check_rows(payments: [Payment], voided_as: Str) -> List<Text> {
  var rows = List<Text>()
  for i, it in payments {
    status = if it.fate == :paid { "Paid" } else { voided_as }
    rows.push(row(it.person, "{i}", it.payday, status, it.amounts))
    if it.fate == :reissued {
      rows.push(row(it.person, "{i}", it.payday, "Paid", it.amounts))
    }
  }

  rows
}

// Puts in a reversal for each voided check, anywhere among the rows.
fn with_reversals(take rows: List<Text>, payments: [Payment], seed: u8) -> List<Text> {
  var rng = random.new(seed)
  for i, it in payments {
    if it.fate == :paid { continue }
    reversal = row(it.person, "{i}", it.reversed_on, "Void", it.amounts, sign: -1)
    rows.insert(rng.below(rows.size + 1), reversal)
  }

  rows
}

// Boxes 1 and 2 for each person, if just these payments were made.
fn totals(payments: [Payment]) -> List<List<Usd>> {
  Person.all.map(person => {
    own = payments.filter(it => it.person == person and it.payday != :january)
    [own.sum(it => it.amounts.pay), own.sum(it => it.amounts.tax)].list()
  })
}

fn stubs_in(rows: [Text]) -> Stubs {
  read_stubs("Employee ID,Check,Paid on,Status,Pay,Tax\n{rows.join("\n")}")
}

fn books_of(rows: [Text], drafted: [List<Usd>]) -> Books {
  figures = drafted.map(boxes => "{boxes[0]},{boxes[1]}")
  draft = read_draft("Employee ID,1,2\nann,{figures[0]}\nbo,{figures[1]}")
  joining.join("Tiny Co", 2026, stubs_in(rows), draft)
}

fn pay_and_tax() -> Basis {
  Basis { rules: read_rules("Pay code,1,2\nPay,Add,\nTax,,Add") }
}

fn rebuilt(books: Books) -> List<List<Usd>> {
  statements_of(books, pay_and_tax()).map(it => it.cells.map(cell => cell.rebuilt))
}

fn cause_titles(books: Books) -> List<Text> {
  findings_in(books, pay_and_tax()).map(it => wording.title(books, it.cause))
}

test "however its voids are written, a year has what was paid, and the same causes" (
  first: Payment,
  others: Payments,
  seed: u8,
) {
  payments = [first].list() + others
  counting_voids = totals(payments)
  plain = books_of(check_rows(payments, "Void"), counting_voids)
  expect rebuilt(plain) == totals(payments.filter(it => it.fate != :voided))
  for voided_as in ["Paid", "Void"] {
    rows = with_reversals(check_rows(payments, voided_as), payments, seed)
    reversed = books_of(rows, counting_voids)
    expect rebuilt(reversed) == rebuilt(plain)
    expect cause_titles(reversed) == cause_titles(plain)
    expect stubs_csv(reversed) == stubs_csv(plain)
  }
}

// A check's row, and perhaps a reversal. They all have one number, so several rows often fit.
data Listing { person: Person, payday: Payday, is_taxed: Bool, is_void: Bool, reversed_on: Payday? }
type Listings = List<Listing> where it.size <= 6

// The boxes for the year that the page would pick, or none if the file is refused.
fn boxes_from(rows: [Text]) -> List<List<Usd>>? {
  stubs = stubs_in(rows) catch _ { return none }
  draft = read_draft("Employee ID,1,2\nann,,\nbo,,")
  rebuilt(joining.join("Tiny Co", try tax_year.busiest_year(stubs), stubs, draft))
}

test "the order of the rows changes no box, nor whether the file is read" (
  listings: Listings,
  seed: u8,
) {
  var rows = List<Text>(), rng = random.new(seed)
  for it in listings {
    amounts = if it.is_taxed { Amounts.usual } else { :untaxed }
    rows.push(row(it.person, "1", it.payday, if it.is_void { "Void" } else { "Paid" }, amounts))
    if it.reversed_on is some(day) {
      rows.push(row(it.person, "1", day, "Void", amounts, sign: -1))
    }
  }

  as_listed = boxes_from(rows)
  expect boxes_from(rows.reversed()) == as_listed
  rng.shuffle(edit rows)
  expect boxes_from(rows) == as_listed
}

// Each check that's read, as its line and its status, or else the start of the refusal. The first
// row is on line 2.
fn outcome(rows: [Str]) -> Text {
  stubs = stubs_in(rows.map(it => "7,{it}")) catch problem {
    return "Refused: {problem.message.cut(',').0}"
  }

  stubs.employees[0].checks
    .map(it => "{it.id} {if it.is_void { "Void" } else { "Paid" }}")
    .join(", ")
}

const paid_may_1 = "1,2026-05-01,Paid,50,5"
const paid_may_2 = "1,2026-05-02,Paid,50,5"
const void_may_3 = "1,2026-05-03,Void,50,5"
const reversing = "1,2020-01-01,Void,(50.00),-5"

test "a reversal cancels a Void row, or else the earliest paid, or else the first" {
  expect outcome([paid_may_1, reversing, void_may_3]) == "2 Paid, 4 Void"
  expect outcome([paid_may_2, reversing, paid_may_1]) == "2 Paid, 4 Void"
  expect outcome([reversing, paid_may_1, paid_may_1]) == "3 Void, 4 Paid"
}

test "no row is cancelled twice" {
  expect outcome([paid_may_1, paid_may_2, reversing, reversing]) == "2 Void, 3 Void"
  expect outcome([paid_may_2, void_may_3, paid_may_1, reversing, reversing])
    == "2 Paid, 3 Void, 4 Void"
  expect outcome([each(paid_may_1, void_may_3), reversing, reversing]) == "Refused: On line 4"
}

test "a reversal has to have the check's number, and the opposite of each amount" {
  other = each(
    "2,2026-05-01,Paid,50,5",
    "1,2026-05-01,Paid,5,50",
    "1,2026-05-01,Paid,50,",
    "1,2026-05-01,Paid,-50,-5",
  )
  expect outcome([other, reversing]) == "Refused: On line 3"
}

test "a Void row is only a reversal if its amounts add up to less than zero" {
  expect outcome(["1,2026-05-01,Void,-5,5"]) == "2 Void"
  expect outcome(["1,2026-05-01,Void,,"]) == "2 Void"
  expect outcome(["1,2026-05-01,Void,5,-5.01"]) == "Refused: On line 2"
}

test "rows that are still alike after the reversals are refused" {
  expect outcome([paid_may_1, paid_may_1, paid_may_1, reversing]) == "Refused: On line 4"
  expect outcome([paid_may_1, paid_may_1, reversing, reversing]) == "Refused: On line 3"
}

const refund_may_4 = "1,2026-05-04,Paid,-50,-5"
const refund_may_5 = "1,2026-05-05,Paid,-50,-5"

test "a voided check cancels the earliest Paid row that it negates, or else the first" {
  expect outcome([refund_may_5, void_may_3, refund_may_4]) == "2 Paid, 4 Void"
  expect outcome([void_may_3, refund_may_4, refund_may_4]) == "3 Void, 4 Paid"
}

test "of two voided checks, the earliest paid cancels the row, or else the first" {
  expect outcome([void_may_3, paid_may_1, reversing, reversing, refund_may_4]) == "2 Void, 6 Void"
  expect outcome([void_may_3, void_may_3, refund_may_4]) == "3 Void, 4 Void"
}

test "a check that a voided one has cancelled leaves the reissue alone" {
  expect outcome([void_may_3, refund_may_4, paid_may_1]) == "3 Void, 4 Paid"
}
