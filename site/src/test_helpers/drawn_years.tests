// Years with planted mistakes, as files. There are few dates and amounts, so checks often tie.
import random
import ../files/joining
import ../files/reading { read_draft, read_rules, read_stubs }
import ../payroll/books { Books }
import ../payroll/faults { Count }
import ../payroll/money { Usd }
import ../payroll/rules { Feed, Rules }

// `distance` is how many days the pay date is from December 31, 2026.
pub table Payday | worked: Str  | paid: Str    | distance: Int {
  last_december  | "2025-12-12" | "2025-12-19" | 377
  new_year       | "2025-12-26" | "2026-01-02" | 363
  march          | "2026-03-06" | "2026-03-06" | 300
  june           | "2026-06-12" | "2026-06-19" | 195
  december       | "2026-12-18" | "2026-12-27" | 4
  january        | "2026-12-25" | "2027-01-04" | 4
  late_january   | "2027-01-08" | "2027-01-15" | 15
}

pub table Amounts | pay: Usd | life: Usd | dental: Usd | tax: Usd {
  salary          | 2000.10  | 10        | 0           | 200.01
  uninsured       | 2000.10  | 0         | 10          | 200.01
  part_time       | 700.15   | 25        | 0           | 70.02
}

// These are in alphabetical order.
pub table Number | text: Str {
  blank          | ""
  ten            | "10"
  nine           | "9"
  small_a        | "a1"
  capital_b      | "B1"
}

pub data Stub { payday: Payday, amounts: Amounts, number: Number, is_void: Bool }
pub type Presence = drafted | zeros | absent
pub type Mistake = miscount(pick: u8, count: Count) | life(in_1: Feed, in_3: Feed)

pub data Person { first: Stub, more: List<Stub>, presence: Presence, mistakes: List<Mistake> }
  where more.size <= 6 and mistakes.size <= 2

pub data Year { ann: Person, bob: Person, cy: Person }

pub const ids: List<Text> = ["Ann", "Bob", "Cy"]

pub fn Year.people(self) -> List<Person> { [@ann, @bob, @cy] }

// A file is refused if it lists a check twice.
pub fn Person.stubs(self) -> List<Stub> { Set.of([@first].list() + @more).keys() }

pub fn Stub.times(self) -> Int { Int(not @is_void and @payday.paid.starts_with("2026")) }

pub fn drawn_rules() -> Rules {
  read_rules("Pay code,1,2,3\nPay,Add,,Add\nLife,Add,,Add\nTax,,Add,\nYearly cap,,,5000")
}

// Boxes 1, 2 and 3 of a statement that has these mistakes.
pub fn Person.figures(self, mistakes: [Mistake]) -> List<Usd> {
  stubs = @stubs()
  var times = stubs.map(stub => stub.times()), feeds = (Feed.add, Feed.add)
  for mistake in mistakes {
    match mistake {
      :miscount(pick, count) => times[pick % stubs.size] = count.times
      :life(in_1, in_3) => feeds = (in_1, in_3)
    }
  }

  counted =
    List.filled_by(stubs.size, i => List.filled(times[i], stubs[i].amounts)).flat_map(it => it)
  (pay, life) = (counted.sum(it => it.pay), counted.sum(it => it.life))
  [
    pay + feeds.0.applied_to(life),
    counted.sum(it => it.tax),
    min(pay + feeds.1.applied_to(life), 5000),
  ]
}

pub fn Person.drafted(self) -> List<Usd> {
  if @presence == :drafted { @figures(@mistakes) } else { [0, 0, 0] }
}

// The seed shuffles the stubs' rows. Di has only a statement, since a draft has to have one.
pub fn Year.books(self, seed: u8) -> Books {
  var rows = List<Text>(), draft = "Employee ID,1,2,3\nDi,,,", rng = random.new(seed)
  for who, person in @people() {
    if person.presence != :absent {
      draft.add("\n{ids[who]},{person.drafted().map(it => "{it}").join(",")}")
    }

    for it in person.stubs() {
      heading = "{ids[who]},{it.number.text},{it.payday.worked},{it.payday.paid}"
      amounts = "{it.amounts.pay},{it.amounts.life},{it.amounts.dental},{it.amounts.tax}"
      rows.push("{heading},{if it.is_void { "Void" } else { "Paid" }},{amounts}")
    }
  }

  rng.shuffle(edit rows)
  stubs = "Employee ID,Check,Work through,Paid on,Status,Pay,Life,Dental,Tax\n{rows.join("\n")}"
  joining.join("Tiny Co", 2026, read_stubs(stubs), read_draft(draft))
}
