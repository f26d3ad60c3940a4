// Causes and rule changes, in a payroll specialist's words.
import time { Date }
import ./amending { RuleChange }
import ./books { Books, Check }
import ./cause { Cause, Kind, rule_changes_in }
import ./money
import ./review { Entry }
import ./rules { Feed, Rules }

const months: List<Text> = [
  "Jan", "Feb", "Mar", "Apr", "May", "Jun", "Jul", "Aug", "Sep", "Oct", "Nov", "Dec",
]

const most_names = 4

table feed_phrase(feed: Feed) -> Str {
  :ignore   => "ignored in"
  :add      => "added to"
  :subtract => "subtracted from"
}

pub fn month_name(month: Int) -> Str { months[month - 1] }

pub fn date(day: Date) -> Text { "{month_name(day.month)} {day.day}, {day.year}" }

// Joins items as "a, b and c".
pub fn listed(items: [Text]) -> Text {
  last = items.last() else return ""
  if items.size == 1 { last } else { "{items[..items.size - 1].join(", ")} and {last}" }
}

// Lists the first few names, and counts the rest.
pub fn some_of(names: [Text]) -> Text {
  if names.size <= most_names { return listed(names) }
  listed(names[..most_names - 1].list() + ["{names.size - most_names + 1} others"])
}

pub fn boxes_named(ids: [Text]) -> Text {
  "{if ids.size == 1 { "box" } else { "boxes" }} {listed(ids)}"
}

// A sentence for each cap, and one for each code and the boxes that it now feeds in the same way.
pub fn rule_sentences(books: Books, changes: [RuleChange]) -> List<Text> {
  var boxes_by_feed = Map<(Text, Feed), List<Text>>(), caps = List<Text>()
  for change in changes.sorted_by(it => books.boxes.find_where(box => box.id == it.box()) else 0) {
    match change {
      :feed(box, code, feed) => {
        edit boxes = boxes_by_feed.get_or_insert((code, feed), [])
        if not boxes.has(box) { boxes.push(box) }
      }
      :cap(box, some(cap)) => caps.push("Box {box} is capped at {money.dollars(cap)}")
      :cap(box, none) => caps.push("Box {box} has no yearly cap")
    }
  }

  boxes_by_feed.map((way, boxes) => "{way.0} is {feed_phrase(way.1)} {boxes_named(boxes)}") + caps
}

fn rule_line(books: Books, changes: [RuleChange]) -> Text {
  rule_sentences(books, changes).join("; ")
}

pub fn entry_title(books: Books, entry: Entry) -> Text {
  cause = entry.cause() else return rule_line(books, entry.rule_changes())
  title(books, cause)
}

// What the draft did, in one line.
pub fn title(books: Books, cause: Cause) -> Text { reason(books, cause).in_full() }

// What's said of a cause. If it can join several people's checks or setups, they're kept apart, so
// that each person can be given just their own.
pub type Reason =
  | same_for_all(Text)
  | checks(kind: Kind, by_person: Map<Text, List<Check>>)
  | setups(List<Setup>)

// What the draft did with a pay code for those with these IDs.
pub type Setup { people: Set<Text>, sentence: Text }

pub fn reason(books: Books, cause: Cause) -> Reason {
  line = match cause.kind {
    :voided | :missing_check | :doubled_check => {
      return :checks(cause.kind, checks_by_person(books, cause))
    }
    // A saved year may have one that joins different people's mistakes.
    :own_pay_code => return :setups(cause.by_setup().map(part => setup_of(books, part)))
    :missing_statement => "{listed(names_in(books, cause))} was left out of the draft"
    :paid_outside_year => "Pay dated {pay_date(books, cause)} was counted in {books.year}"
    :worked_outside_year => "Pay dated {pay_date(books, cause)} was left out of {books.year}"
    :by_work_date => "Checks were counted by the date of the work"
    :pay_code | :cap | :proposed => rule_line(books, rule_changes_in(cause.changes))
    :swapped_digits => "Two digits are swapped in {slipped_box(books, cause)}"
    :by_hand => "The figure in {slipped_box(books, cause)} is wrong"
  }

  :same_for_all(line)
}

fn Reason.in_full(self) -> Text {
  match self {
    :same_for_all(line) => line
    :checks(kind, by_person) => checks_in_brief(kind, by_person.values().flatten())
    :setups(setups) => setups.map(it => it.sentence).join("; ")
  }
}

// `employee` is the ID of someone whom the cause is about.
pub fn Reason.given_to(self, employee: Str) -> Text {
  match self {
    :same_for_all(line) => line
    :checks(kind, by_person) => checks_named(kind, by_person[employee])
    :setups(setups) =>
      setups.filter(it => it.people.has(employee)).map(it => it.sentence).join("; ")
  }
}

// Why that's a mistake, or what else to bear in mind.
pub fn detail(books: Books, rules: Rules, cause: Cause) -> Text {
  match cause.kind {
    :missing_statement => "Their statement is absent or all zeros, so none of their pay is on it."
    :voided => "A voided check paid nothing, so it belongs in no box."
    :paid_outside_year | :worked_outside_year => {
      work = "It’s for work through {date(first_check(books, cause).worked_through)}"
      "{work}, but wages belong to the year in which they’re paid."
    }
    :by_work_date => "Wages belong to the year in which they’re paid, whenever the work was done."
    :missing_check | :doubled_check => "The pay date is {pay_date(books, cause)}."
    :pay_code | :cap | :own_pay_code | :proposed => {
      in_force = rule_changes_in(cause.changes).map(change => change.as_in(rules))
      advice = if cause.kind == :cap {
        " Limits often change, so look up {books.year}’s."
      } else {
        ""
      }

      "Your rules say: {rule_line(books, in_force)}.{advice}"
    }
    :swapped_digits => "With those two put back, the figure agrees with the stubs."
    :by_hand => "No cause is given. The draft’s figure is replaced by the one from the stubs."
  }
}

// For a cause that blames one of these people's checks, where the figures can't say which.
pub fn guess_for(books: Books, ids: Set<Text>) -> Text {
  names = books.labels_where(employee => ids.has(employee.id))
  "Another check would fit too, so this is a guess for {some_of(names)}."
}

fn setup_of(books: Books, cause: Cause) -> Setup {
  (what, who) = (rule_line(books, rule_changes_in(cause.changes)), some_of(names_in(books, cause)))
  Setup { people: people_in(cause), sentence: "{what}, for {who} only" }
}

table miscounted(kind: Kind) -> Str {
  :missing_check => "left out"
  :doubled_check => "counted twice"
  else           => "counted"
}

// One check is named, and several are counted and dated.
fn checks_in_brief(kind: Kind, checks: [Check]) -> Text {
  if checks.size <= 1 { return checks_named(kind, checks) }
  noun = if kind == :voided { "voided checks" } else { "checks" }
  dates = Set.of(checks.map(check => check.paid_on)).keys().sorted().map(day => date(day))
  "{checks.size} {noun} dated {some_of(dates)} were {miscounted(kind)}"
}

// This list is never shortened, since the provider has to find each check on it.
fn checks_named(kind: Kind, checks: [Check]) -> Text {
  noun = if kind == :voided { "Voided check" } else { "Check" }
  names =
    listed(checks.map(it => if it.number == "" { "of {date(it.paid_on)}" } else { it.number }))
  subject = if checks.size == 1 { "{noun} {names} was" } else { "{noun}s {names} were" }
  "{subject} {miscounted(kind)}"
}

// The checks that the cause is about, by the ID of whose they are, with the earliest paid first.
fn checks_by_person(books: Books, cause: Cause) -> Map<Text, List<Check>> {
  var recounted = Map<Text, Set<Int>>(), found = Map<Text, List<Check>>()
  for change in cause.changes {
    if change is :recount(id, check, _) { recounted.get_or_insert(id, Set()).add(check) }
  }

  for employee in books.employees {
    own = recounted.get(employee.id) else continue
    found[employee.id] = employee.checks.filter(it => own.has(it.id)).sorted_by(it => it.order())
  }

  found
}

fn first_check(books: Books, cause: Cause) -> Check {
  checks_by_person(books, cause).values().flatten()[0]
}

// For a cause about checks that share one.
fn pay_date(books: Books, cause: Cause) -> Text { date(first_check(books, cause).paid_on) }

fn people_in(cause: Cause) -> Set<Text> { Set.of(cause.changes.filter_map(it => it.employee())) }

fn names_in(books: Books, cause: Cause) -> List<Text> {
  ids = people_in(cause)
  books.labels_where(employee => ids.has(employee.id))
}

fn slipped_box(books: Books, cause: Cause) -> Text {
  [:slip(employee, box, _)] = cause.changes else panic("a slip is in one box")
  "{listed(books.labels_where(it => it.id == employee))}’s box {box}"
}
