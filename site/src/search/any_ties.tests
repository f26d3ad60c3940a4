// Which checks are blamed, in years whose checks often fit equally well.
import ../payroll/basis { Basis }
import ../payroll/books { Books }
import ../payroll/cause { Cause }
import ../payroll/faults { Count }
import ../test_helpers/drawn_years { Mistake, Person, Stub, Year, drawn_rules, ids }
import ../test_helpers/fixtures { findings_in }

// Each check that the cause blames, by what's on it and not by its line in the file.
fn blamed_by(cause: Cause, books: Books) -> List<Text> {
  cause.changes.filter_map(change => {
    :recount(id, line, _) = change else return none
    check =
      try books.employees.first_where(it => it.id == id)?.checks.first_where(it => it.id == line)
    amounts = "{check.amount_of("Pay")} {check.amount_of("Life")}"
    "{cause.kind.name} {id} {check.paid_on} {check.number} {check.is_void} {amounts}"
  })
}

fn blamed_in(books: Books) -> List<List<Text>> {
  findings_in(books, Basis { rules: drawn_rules() }).map(it => blamed_by(it.cause, books).sorted())
}

test "the order of the stubs' rows never changes which checks a cause blames" (
  year: Year,
  seed: u8,
) {
  expect blamed_in(year.books(seed)) == blamed_in(year.books(seed +% 1))
}

// The rest is a plain model of README.md's rule, for people who each have one miscounted check.

// A way to miscount some of a person's checks, which are given by their positions.
data Way { kind: Text, checks: List<Int>, count: Count? = none }

fn Way.is_ordinary(self) -> Bool { @count is not none }

fn ways_for(stubs: [Stub]) -> List<Way> {
  all = List.filled_by(stubs.size, i => i)
  (voided, paid) = (all.filter(i => stubs[i].is_void), all.filter(i => not stubs[i].is_void))
  crossing = paid.filter(i => stubs[i].payday is :new_year | :january)
  var ways = voided.map(i => Way { kind: "voided", checks: [i] })
  if voided.size > 1 { ways.push(Way { kind: "voided", checks: voided }) }
  if crossing.size > 1 { ways.push(Way { kind: "by_work_date", checks: crossing }) }
  for i in paid {
    if stubs[i].times() == 0 {
      ways.push(Way { kind: "paid_outside_year", checks: [i] })
      continue
    }

    if stubs[i].payday == :new_year { ways.push(Way { kind: "worked_outside_year", checks: [i] }) }
    ways.push(Way { kind: "missing_check", checks: [i], count: :left_out })
    ways.push(Way { kind: "doubled_check", checks: [i], count: :twice })
  }

  ways
}

fn mistake_in(stubs: [Stub], at: Int, count: Count?) -> Mistake {
  :miscount(u8(at), if stubs[at].times() == 0 { :once } else { count else :left_out })
}

fn fitting(person: Person) -> List<Way> {
  stubs = person.stubs()
  ways_for(stubs).filter(way => {
    person.figures(way.checks.map(at => mistake_in(stubs, at, way.count))) == person.drafted()
  })
}

fn paid_on(way: Way, person: Person) -> Text {
  way.checks.map(at => Text(person.stubs()[at].payday.paid)).sorted()[0]
}

fn to_blame(person: Person, year: Year) -> List<Way> {
  var ways = fitting(person)
  if not ways.all(way => way.is_ordinary()) { ways.retain(way => not way.is_ordinary()) }
  ways.group_by(way => way.kind).values().filter_map(alike => alike.max_by(way => {
    (day, stub) = (paid_on(way, person), person.stubs()[way.checks[0]])
    people = year.people().count(other => {
      fitting(other).any(it => it.kind == way.kind and paid_on(it, other) == day)
    })

    (-way.checks.size, people, -stub.payday.distance, day, Int(stub.number))
  }))
}

fn with_one_miscount(person: Person, pick: u8, is_doubled: Bool) -> Person {
  stubs = person.stubs()
  mistake = mistake_in(stubs, pick % stubs.size, if is_doubled { Count.twice } else { none })
  Person { ..person, presence: :drafted, mistakes: [mistake] }
}

test "of the checks that fit equally well, the one that's blamed goes by the rule" (
  drawn: Year,
  picks: (u8, u8, u8),
  is_doubled: Bool,
  seed: u8,
) {
  year = Year {
    ann: with_one_miscount(drawn.ann, picks.0, is_doubled),
    bob: with_one_miscount(drawn.bob, picks.1, is_doubled),
    cy: with_one_miscount(drawn.cy, picks.2, is_doubled),
  }

  var expected = List<Text>(), guesses = List<Text>()
  for who, person in year.people() {
    for way in to_blame(person, year) {
      if fitting(person).any(other => not other.checks.any(at => way.checks.has(at))) {
        guesses.push("{way.kind} {ids[who]}")
      }

      for it in way.checks.map(at => person.stubs()[at]) {
        check = "{it.payday.paid} {it.number.text} {it.is_void} {it.amounts.pay} {it.amounts.life}"
        expected.push("{way.kind} {ids[who]} {check}")
      }
    }
  }

  books = year.books(seed)
  blamed = blamed_in(books).flat_map(it => it)
  expect blamed.filter(it => not it.starts_with("missing_statement")).sorted() == expected.sorted()

  findings = findings_in(books, Basis { rules: drawn_rules() })
  said = findings.flat_map(it => it.guessed_for.keys().map(id => "{it.cause.kind.name} {id}"))
  expect said.sorted() == guesses.sorted()
}
