// Causes and rule changes, in a payroll specialist's words.
import time { Date }
import ./amending { RuleChange }
import ./books { Books, Check }
import ./cause { Cause, Kind, rule_changes_in }
import ./money
import ./review { Entry }
import ./rules { Feed, Rules }

const months: List<Text> = [
  "Jan", "Feb", "Mar", "Apr", "May", "Jun", "Jul", "Aug", "Sep", "Oct", "Nov", "Dec",
]

const most_names = 4

table feed_phrase(feed: Feed) -> Str {
  :ignore   => "ignored in"
  :add      => "added to"
  :subtract => "subtracted from"
}

pub fn month_name(month: Int) -> Str { months[month - 1] }

pub fn date(day: Date) -> Text { "{month_name(day.month)} {day.day}, {day.year}" }

// Joins items as "a, b and c".
pub fn listed(items: [Text]) -> Text {
  last = items.last() else return ""
  if items.size == 1 { last } else { "{items[..items.size - 1].join(", ")} and {last}" }
}

// Lists the first few names, and counts the rest.
pub fn some_of(names: [Text]) -> Text {
  if names.size <= most_names { return listed(names) }
  listed(names[..most_names - 1].list() + ["{names.size - most_names + 1} others"])
}

pub fn boxes_named(ids: [Text]) -> Text {
  "{if ids.size == 1 { "box" } else { "boxes" }} {listed(ids)}"
}

// A sentence for each cap, and one for each code and the boxes that it now feeds in the same way.
pub fn rule_sentences(books: Books, changes: [RuleChange]) -> List<Text> {
  var boxes_by_feed = Map<(Text, Feed), List<Text>>(), caps = List<Text>()
  for change in changes.sorted_by(it => books.boxes.find_where(box => box.id == it.box()) else 0) {
    match change {
      :feed(box, code, feed) => {
        edit boxes = boxes_by_feed.get_or_insert((code, feed), [])
        if not boxes.has(box) { boxes.push(box) }
      }
      :cap(box, some(cap)) => caps.push("Box {box} is capped at {money.dollars(cap)}")
      :cap(box, none) => caps.push("Box {box} has no yearly cap")
    }
  }

  boxes_by_feed.map((way, boxes) => "{way.0} is {feed_phrase(way.1)} {boxes_named(boxes)}") + caps
}

pub fn entry_title(books: Books, entry: Entry) -> Text {
  cause = entry.cause() else return rule_sentences(books, entry.rule_changes()).join("; ")
  title(books, cause)
}

// What the draft did, in one line.
pub fn title(books: Books, cause: Cause) -> Text {
  checks = recounted_checks(books, cause)
  match cause.kind {
    :missing_statement => "{listed(names_in(books, cause))} was left out of the draft"
    :voided | :missing_check | :doubled_check => {
      if checks.size > 1 {
        checks_by_date(cause.kind, checks)
      } else {
        checks_named(cause.kind, checks)
      }
    }
    :paid_outside_year => "Pay dated {date(checks[0].paid_on)} was counted in {books.year}"
    :worked_outside_year => "Pay dated {date(checks[0].paid_on)} was left out of {books.year}"
    :by_work_date => "Checks were counted by the date of the work"
    :pay_code | :cap | :proposed => rule_sentences(books, rule_changes_in(cause.changes)).join("; ")
    // A saved year may have one that joins different people's mistakes.
    :own_pay_code => cause.by_setup().map(part => setup_title(books, part)).join("; ")
    :swapped_digits => "Two digits are swapped in {slipped_box(books, cause)}"
    :by_hand => "The figure in {slipped_box(books, cause)} is wrong"
  }
}

// An entry as it's given for a box. A title can tell of several people's checks or mistakes, so
// `own` has what each of them is told instead, by ID.
pub type Reason { title: Text, own: Map<Text, Text> }

pub fn Reason.given_to(self, employee: Str) -> Text { @own.get(employee) else @title }

pub fn reason(books: Books, entry: Entry) -> Reason {
  var own = Map<Text, Text>()
  if entry.cause() is some(cause) {
    match cause.kind {
      :voided | :missing_check | :doubled_check => {
        for id, checks in checks_by_person(books, cause) {
          own[id] = checks_named(cause.kind, checks)
        }
      }
      :own_pay_code => for part in cause.by_setup() {
        told = setup_title(books, part)
        for id in people_in(part) { own[id] = told }
      }
      else => {}
    }
  }

  Reason { title: entry_title(books, entry), own }
}

// Why that's a mistake, or what else to bear in mind.
pub fn detail(books: Books, rules: Rules, cause: Cause) -> Text {
  checks = recounted_checks(books, cause)
  match cause.kind {
    :missing_statement => "Their statement is absent or all zeros, so none of their pay is on it."
    :voided => "A voided check paid nothing, so it belongs in no box."
    :paid_outside_year | :worked_outside_year => {
      work = "It’s for work through {date(checks[0].worked_through)}"
      "{work}, but wages belong to the year in which they’re paid."
    }
    :by_work_date => "Wages belong to the year in which they’re paid, whenever the work was done."
    :missing_check | :doubled_check => "The pay date is {date(checks[0].paid_on)}."
    :pay_code | :cap | :own_pay_code | :proposed => {
      in_force = rule_changes_in(cause.changes).map(change => change.as_in(rules))
      advice = if cause.kind == :cap {
        " Limits often change, so look up {books.year}’s."
      } else {
        ""
      }

      "Your rules say: {rule_sentences(books, in_force).join("; ")}.{advice}"
    }
    :swapped_digits => "With those two put back, the figure agrees with the stubs."
    :by_hand => "No cause is given. The draft’s figure is replaced by the one from the stubs."
  }
}

// For a cause that blames one of these people's checks, where the figures can't say which.
pub fn guess_for(books: Books, ids: Set<Text>) -> Text {
  names = books.labels_where(employee => ids.has(employee.id))
  "Another check would fit too, so this is a guess for {some_of(names)}."
}

fn setup_title(books: Books, cause: Cause) -> Text {
  sentences = rule_sentences(books, rule_changes_in(cause.changes)).join("; ")
  "{sentences}, for {some_of(names_in(books, cause))} only"
}

table miscounted(kind: Kind) -> Str {
  :missing_check => "left out"
  :doubled_check => "counted twice"
  else           => "counted"
}

fn checks_by_date(kind: Kind, checks: [Check]) -> Text {
  noun = if kind == :voided { "voided checks" } else { "checks" }
  dates = Set.of(checks.map(check => check.paid_on)).keys().sorted().map(day => date(day))
  "{checks.size} {noun} dated {some_of(dates)} were {miscounted(kind)}"
}

// This list is never shortened, since the provider has to find each check on it.
fn checks_named(kind: Kind, checks: [Check]) -> Text {
  noun = if kind == :voided { "Voided check" } else { "Check" }
  names =
    listed(checks.map(it => if it.number == "" { "of {date(it.paid_on)}" } else { it.number }))
  subject = if checks.size == 1 { "{noun} {names} was" } else { "{noun}s {names} were" }
  "{subject} {miscounted(kind)}"
}

// The checks that the cause is about, by the ID of whose they are, with the earliest paid first.
fn checks_by_person(books: Books, cause: Cause) -> Map<Text, List<Check>> {
  var recounted = Map<Text, Set<Int>>(), found = Map<Text, List<Check>>()
  for change in cause.changes {
    if change is :recount(id, check, _) { recounted.get_or_insert(id, Set()).add(check) }
  }

  for employee in books.employees {
    own = recounted.get(employee.id) else continue
    found[employee.id] = employee.checks.filter(it => own.has(it.id)).sorted_by(it => it.order())
  }

  found
}

fn recounted_checks(books: Books, cause: Cause) -> List<Check> {
  checks_by_person(books, cause).values().flat_map(checks => checks)
}

fn people_in(cause: Cause) -> Set<Text> { Set.of(cause.changes.filter_map(it => it.employee())) }

fn names_in(books: Books, cause: Cause) -> List<Text> {
  ids = people_in(cause)
  books.labels_where(employee => ids.has(employee.id))
}

fn slipped_box(books: Books, cause: Cause) -> Text {
  [:slip(employee, box, _)] = cause.changes else panic("a slip is in one box")
  "{listed(books.labels_where(it => it.id == employee))}’s box {box}"
}
