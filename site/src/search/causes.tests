import random
import ../payroll/amending { amended }
import ../payroll/books { Books, Check }
import ../payroll/cause { Kind }
import ../payroll/effect { count_of }
import ../payroll/money { Usd }
import ../payroll/rules { Feed }
import ../payroll/statement { statements_of }
import ../payroll/wording
import ../sample/larkspur { sample_books, sample_rules }
import ../test_helpers/fixtures { company, findings_in, person, plain_basis, stub }

// Gives the books the draft that these faults would make.
fn draft_by(edit books: Books, planted: Basis) {
  for i, statement in statements_of(books, planted) {
    books.employees[i].draft["1"] = statement.cells[0].expected
    books.employees[i].draft["3"] = statement.cells[1].expected
  }
}

// Each cause's kind, and how many statements it fixes, partly fixes and breaks.
fn tallies(findings: [Finding]) -> List<(Kind, Int, Int, Int)> {
  findings.map(
    it => (
      it.cause.kind,
      count_of(it.impacts, :fixed),
      count_of(it.impacts, :improved),
      count_of(it.impacts, :broken),
    )
  )
}

test "every mistake that's planted in the sample is found, and one tempting wrong answer" {
  expect tallies(findings_in(sample_books(), Basis { rules: sample_rules() })) == [
    (:paid_outside_year, 3, 0, 0),
    (:pay_code, 1, 3, 0),
    (:missing_check, 1, 0, 0),
    (:voided, 0, 1, 0),
    (:own_pay_code, 1, 0, 0),
    (:cap, 0, 2, 0),
    (:swapped_digits, 1, 0, 0),
    (:pay_code, 1, 0, 3),
  ]
}

test "a check is found behind a code that someone else's statement gives away" {
  insured = stub(1, "2026-03-01", [("Pay", 100), ("Life", 7)])
  voided = stub(2, "2026-04-01", [("Pay", 31)], is_void: true)
  books = company([person("Ann", [insured], 100, 100), person("Bo", [insured, voided], 131, 131)])
  expect findings_in(books, plain_basis()).map(finding => finding.cause.changes) == [
    [:for_all(:feed("1", "Life", :ignore)), :for_all(:feed("3", "Life", :ignore))],
    [:recount("Bo", 2, :once)],
  ]
}

test "two checks that are wrong together are both found" {
  checks = [
    stub(1, "2026-03-01", [("Pay", 100)]),
    stub(2, "2026-04-01", [("Pay", 31)], is_void: true),
    stub(3, "2027-01-04", [("Pay", 17)], worked: "2026-12-31"),
  ]

  findings = findings_in(company([person("Ann", checks, 148, 148)]), plain_basis())
  expect findings.map(finding => finding.cause.kind) == [:voided, :paid_outside_year]
}

test "so they are when several pairs fit, by the rule for ties and in any order" {
  checks = [
    stub(1, "2025-12-19", [("Pay", 17)]),
    stub(2, "2026-03-01", [("Pay", 100)]),
    stub(3, "2026-04-01", [("Pay", 31)], is_void: true),
    stub(4, "2026-05-01", [("Pay", 31)]),
    stub(5, "2027-01-04", [("Pay", 17)], worked: "2026-12-31"),
  ]

  ann = person("Ann", each(checks.list(), checks.reversed()), 179, 179)
  expect findings_in(company([ann]), plain_basis())
      .map(it => (it.cause.changes, it.guessed_for.keys()))
    == [([:recount("Ann", 3, :once)], ["Ann"]), ([:recount("Ann", 5, :once)], ["Ann"])]
}

test "a draft that caps each check by itself is found to have no yearly cap" {
  checks = [stub(1, "2026-03-01", [("Pay", 3000.01)]), stub(2, "2026-04-01", [("Pay", 3000)])]
  findings = findings_in(company([person("Ann", checks, 6000.01, 6000.01)]), plain_basis())
  expect findings.map(finding => finding.cause.changes) == [[:for_all(:cap("3", none))]]
}

// Both boxes take the 401(k) off, and box 3 has a cap of 5,000.
fn deferring_basis() -> Basis {
  Basis { rules: amended(plain_basis().rules, [:feed("3", "401k", :subtract)]) }
}

// Ignoring Ann's 401(k) takes her box 3 to its cap, and so does adding it.
test "a code that's wrong for one person is said to feed her capped box in just one way" {
  ann = person("Ann", [stub(1, "2026-03-01", [("Pay", 5200), ("401k", 400)])], 5200, 5000)
  bo = person("Bo", [stub(1, "2026-03-01", [("Pay", 900), ("401k", 70)])], 830, 830)
  books = company([ann, bo])
  expect findings_in(books, deferring_basis())
      .filter(finding => finding.cause.kind == :own_pay_code)
      .map(finding => wording.title(books, finding.cause))
    == ["401k is ignored in boxes 1 and 3, for Ann only"]
}

type Wage = Int where 4000 <= it <= 6000
type Deferral = Int where 1 <= it <= 1000

test "however near the cap, a cause tells one story of how a code was fed" (
  pay: Wage,
  deferral: Deferral,
) {
  (feed, is_for_all) = (each(Feed.ignore, Feed.add), each(false, true))
  changes = ["1", "3"].map(box => RuleChange.feed(box, "401k", feed))
  planted =
    changes.map(it => if is_for_all { Change.for_all(it) } else { Change.for_one("Ann", it) })
  var books = company([
    person("Ann", [stub(1, "2026-03-01", [("Pay", Usd(pay)), ("401k", Usd(deferral))])], 0, 0),
    person("Bo", [stub(1, "2026-03-01", [("Pay", 9000), ("401k", 70)])], 0, 0),
  ])

  draft_by(edit books, deferring_basis().with_fault(planted))
  told = findings_in(books, deferring_basis())
    .filter(finding => finding.cause.kind is :pay_code | :own_pay_code)
    .flat_map(finding => finding.cause.changes)
  expect told.any(change => planted.has(change))
  for change in told {
    expect change is :for_all(it) | :for_one(_, it) and changes.has(it)
  }
}

test "there's nothing to find in a draft that's right, or in no books at all" {
  ann = person("Ann", [stub(1, "2026-03-01", [("Pay", 100)])], 100, 100)
  expect findings_in(company([ann]), plain_basis()).is_empty()
  expect findings_in(company([]), plain_basis()).is_empty()
}

// Check 0 is for last December, check 3 is voided, and check 7 is paid next January.
fn random_checks(seed: u16) -> List<Check> {
  var rng = random.new(seed)
  List.filled_by(8, id => {
    paid = if id == 7 { "2027-01-04" } else { "2026-0{id + 1}-04" }
    worked = if id == 0 { "2025-12-31" } else if id == 7 { "2026-12-31" } else { paid }
    lines: List<(Text, Usd)> = [
      ("Pay", Usd.units(50_000 + rng.below(50_000))),
      ("Life", Usd.units(1 + rng.below(900))),
      ("401k", Usd.units(1000 + rng.below(9000))),
    ]

    stub(id, paid, lines, worked: worked, is_void: id == 3)
  })
}

test "any one planted fault is explained by a cause that breaks nothing" (seed: u16, pick: u8) {
  changes: List<Change> = [
    :recount("Ann", 0, :left_out),
    :recount("Ann", 3, :once),
    :recount("Ann", 7, :once),
    :recount("Ann", 5, :left_out),
    :recount("Ann", 2, :twice),
    :for_all(:feed("1", "Life", :ignore)),
    :for_all(:feed("1", "401k", :add)),
    :for_one("Ann", :feed("1", "401k", :ignore)),
  ]

  planted = plain_basis().with_fault([changes[pick % changes.size]])
  var books = company([
    person("Ann", random_checks(seed), 0, 0),
    person("Bo", random_checks(seed +% 1), 0, 0),
  ])

  draft_by(edit books, planted)
  best = findings_in(books, plain_basis())[0]
  after = statements_of(books, plain_basis().with_fault(best.cause.changes))
  expect best.is_clean() and after.all(statement => statement.status() != :open)
}
