// A correction's reason never gives a check or a mistake that's only someone else's.
import ../files/writing { corrections_csv }
import ../payroll/amending { RuleChange }
import ../payroll/basis { Basis }
import ../payroll/books { Books, Check }
import ../payroll/cause { Cause, Kind }
import ../payroll/corrections { corrections }
import ../payroll/faults { Change, Count }
import ../payroll/review { Review }
import ../payroll/rules { Feed }
import ../payroll/statement { statements_of }
import ../payroll/wording
import ../test_helpers/downloads { cells_in }
import ../test_helpers/drawn_years { Mistake, Person, Year, drawn_rules, ids }
import ../test_helpers/fixtures { findings_in }

// The year with just these mistakes, for each of its three people.
fn planted(year: Year, mistakes: [List<Mistake>]) -> Year {
  people = List.filled_by(ids.size, who => {
    Person { ..year.people()[who], presence: :drafted, mistakes: mistakes[who] }
  })

  Year { ann: people[0], bob: people[1], cy: people[2] }
}

// Each row of the download once the cause is accepted, as whose it is and its Why.
fn whys(books: Books, cause: Cause) -> List<(Int, Text)> {
  review = Review { supplied_rules: drawn_rules(), entries: [:fault(cause)] }
  listed = corrections(books, review, statements_of(books, review.basis()))
  rows = cells_in(corrections_csv(books, review, listed))
  rows.map(row => (ids.find(row[0]) else panic("nobody else has checks"), row[6]))
}

// How the draft fed someone's Life to boxes 1 and 3, where the rules add it to both.
data Setup { in_1: Feed, in_3: Feed }

fn Setup.changes(self) -> List<RuleChange> {
  [("1", @in_1), ("3", @in_3)]
    .filter(((_, feed)) => feed != :add)
    .map(((box, feed)) => RuleChange.feed(box, "Life", feed))
}

fn Setup.told(self) -> Text {
  (first, third) = (how_fed(@in_1), how_fed(@in_3))
  if @in_1 == @in_3 { return "Life is {first} boxes 1 and 3" }
  if @in_3 == :add { return "Life is {first} box 1" }
  if @in_1 == :add { return "Life is {third} box 3" }
  "Life is {first} box 1; Life is {third} box 3"
}

fn how_fed(feed: Feed) -> Str {
  if feed == :ignore { "ignored in" } else { "subtracted from" }
}

fn books_with(year: Year, setups: [Setup], seed: u8) -> Books {
  planted(year, setups.map(it => [Mistake.life(it.in_1, it.in_3)].list())).books(seed)
}

test "people share a cause about a pay code just when the draft did the same for each" (
  year: Year,
  setups: [Setup; 3],
  seed: u8,
) {
  var told = List<List<RuleChange>>()
  for finding in findings_in(books_with(year, setups, seed), Basis { rules: drawn_rules() }) {
    if finding.cause.kind != :own_pay_code { continue }
    var by_person = Map<Text, List<RuleChange>>()
    for change in finding.cause.changes {
      if change is :for_one(id, made) { by_person.get_or_insert(id, []).push(made) }
    }

    stories = Set.of(by_person.values()).keys()
    expect stories.size == 1 and not told.has(stories[0])
    told.push(stories[0])
  }
}

test "whatever a saved cause joins together, each row gives just that person's own setup" (
  year: Year,
  setups: [Setup; 3],
  seed: u8,
) {
  var changes = List<Change>()
  for who, setup in setups {
    changes.extend(setup.changes().map(it => Change.for_one(ids[who], it)))
  }

  for (who, why) in whys(books_with(year, setups, seed), Cause { kind: :own_pay_code, changes }) {
    alike = List.filled_by(ids.size, i => i).filter(i => setups[i] == setups[who]).map(i => ids[i])
    names = alike.join(" and ").replace("Ann and Bob and", "Ann, Bob and")
    expect why == "{setups[who].told()}, for {names} only"
  }
}

test "a cause for everyone is only a reason where the draft did as it says" (
  year: Year,
  setups: [Setup; 3],
  is_cy_absent: Bool,
  picks: List<u8>,
  seed: u8,
) {
  var drawn = planted(year, setups.map(it => [Mistake.life(it.in_1, it.in_3)].list()))
  if is_cy_absent { drawn.cy.presence = :absent }
  books = drawn.books(seed)
  var review = Review { supplied_rules: drawn_rules() }, causes = List<Cause>()
  for pick in picks {
    offered = findings_in(books, review.basis()).filter(finding => finding.is_clean())
    if offered.is_empty() { break }
    causes.push(offered[pick % offered.size].cause)
    review.carry_out(:accept(:fault(causes[causes.size - 1])))
  }

  for listed in corrections(books, review, statements_of(books, review.basis())) {
    (id, box) = (books.employees[listed.employee].id, books.boxes[listed.box].id)
    (given, as_drafted) =
      (listed.reasons.map(at => causes[at]), review.basis().method(id, box).rule)
    for cause in given.filter(it => it.kind == :pay_code) {
      expect not given.any(it => it.kind == :missing_statement)
      expect cause.changes.any(change => {
        change is :for_all(:feed(fed, code, feed)) and fed == box and as_drafted.feed(code) == feed
      })
    }
  }
}

table Miscounted | kind: Kind     | count: Count | noun: Str      | how: Str {
  voided         | :voided        | :once        | "Voided check" | "counted"
  missing        | :missing_check | :left_out    | "Check"        | "left out"
  doubled        | :doubled_check | :twice       | "Check"        | "counted twice"
}

fn Miscounted.told_of(self, checks: [Check]) -> Text {
  names = checks
    .sorted_by(it => (it.paid_on, it.number.lower_ascii()))
    .map(it => if it.number == "" { "of {wording.date(it.paid_on)}" } else { it.number })
  if names is [name] { return "{@noun} {name} was {@how}" }
  "{@noun}s {wording.listed(names)} were {@how}"
}

test "whoever shares a cause about checks, each row names all that person's, and no others" (
  year: Year,
  way: Miscounted,
  picks: List<(u8, u8)>,
  seed: u8,
) {
  var books = year.books(seed), changes = List<Change>(), own = Map<Text, List<Check>>()
  for (who, pick) in picks {
    employee = books.employees[who % books.employees.size]
    checks = employee.checks.filter(it => it.is_void == (way == :voided))
    check = checks.get(pick % max(checks.size, 1)) else continue
    change = Change.recount(employee.id, check.id, way.count)
    if changes.has(change) { continue }
    changes.push(change)
    own.get_or_insert(employee.id, []).push(check)
  }

  if changes.is_empty() { return }
  for at, statement in statements_of(books, Basis { rules: drawn_rules() }.with_fault(changes)) {
    for box, cell in statement.cells { books.employees[at].draft["{box + 1}"] = cell.expected }
  }

  for (who, why) in whys(books, Cause { kind: way.kind, changes }) {
    expect why == way.told_of(own[ids[who]])
  }
}
