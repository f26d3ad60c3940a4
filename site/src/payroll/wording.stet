// Causes and rule changes, in a payroll specialist's words.
import time { Date }
import ./basis { RuleChange }
import ./books { Books, Check, Employee }
import ./cause { Cause, rule_changes_in }
import ./money
import ./review { Entry }
import ./rules { Feed, Rules }

const months: List<Text> = [
  "Jan", "Feb", "Mar", "Apr", "May", "Jun", "Jul", "Aug", "Sep", "Oct", "Nov", "Dec",
]

const most_names = 4

table feed_phrase(feed: Feed) -> Str {
  :ignore   => "ignored in"
  :add      => "added to"
  :subtract => "subtracted from"
}

pub fn month_name(month: Int) -> Str { months[month - 1] }

pub fn date(day: Date) -> Text { "{month_name(day.month)} {day.day}, {day.year}" }

// Joins items as "a, b and c".
pub fn listed(items: [Text]) -> Text {
  last = items.last() else return ""
  if items.size == 1 { last } else { "{items[..items.size - 1].join(", ")} and {last}" }
}

// Lists the first few names, and counts the rest.
pub fn some_of(names: [Text]) -> Text {
  if names.size <= most_names { return listed(names) }
  listed(names[..most_names - 1].list() + ["{names.size - most_names + 1} others"])
}

pub fn boxes_named(ids: [Text]) -> Text {
  "{if ids.size == 1 { "box" } else { "boxes" }} {listed(ids)}"
}

// A sentence for each cap, and one for each code and the boxes that it now feeds in the same way.
pub fn rule_sentences(books: Books, changes: [RuleChange]) -> List<Text> {
  var boxes_by_feed = Map<(Text, Feed), List<Text>>(), caps = List<Text>()
  for change in changes.sorted_by(it => books.boxes.find_where(box => box.id == it.box()) else 0) {
    match change {
      :feed(box, code, feed) => {
        edit boxes = boxes_by_feed.get_or_insert((code, feed), [])
        if not boxes.has(box) { boxes.push(box) }
      }
      :cap(box, some(cap)) => caps.push("Box {box} is capped at {money.dollars(cap)}")
      :cap(box, none) => caps.push("Box {box} has no yearly cap")
    }
  }

  boxes_by_feed.map((way, boxes) => "{way.0} is {feed_phrase(way.1)} {boxes_named(boxes)}") + caps
}

pub fn entry_title(books: Books, entry: Entry) -> Text {
  match entry {
    :fault(cause) | :carried(cause, _) => title(books, cause)
    :new_rules(changes) => rule_sentences(books, changes).join("; ")
  }
}

// What the draft did, in one line.
pub fn title(books: Books, cause: Cause) -> Text {
  checks = recounted_checks(books, cause)
  match cause.kind {
    :left_out_of_draft => "{listed(names_in(books, cause))} was left out of the draft"
    :voided => "{checks_were(checks, "Voided check", "voided checks")} counted"
    :paid_outside_year => "Pay dated {date(checks[0].paid_on)} was counted in {books.year}"
    :worked_outside_year => "Pay dated {date(checks[0].paid_on)} was left out of {books.year}"
    :by_work_date => "Checks were counted by the date of the work"
    :missing_check => "{checks_were(checks, "Check", "checks")} left out"
    :doubled_check => "{checks_were(checks, "Check", "checks")} counted twice"
    :pay_code | :cap | :proposed => rule_sentences(books, rule_changes_in(cause.changes)).join("; ")
    // A saved year may have one that joins different people's mistakes.
    :own_pay_code => cause.by_setup().map(part => setup_title(books, part)).join("; ")
    :swapped_digits => "Two digits are swapped in {slipped_box(books, cause)}"
    :by_hand => "The figure in {slipped_box(books, cause)} is wrong"
  }
}

fn setup_title(books: Books, cause: Cause) -> Text {
  sentences = rule_sentences(books, rule_changes_in(cause.changes)).join("; ")
  "{sentences}, for {some_of(names_in(books, cause))} only"
}

// An entry as it's given for a box. A title can tell of several people's mistakes, so `own` has
// what each of them is told instead, by ID.
pub type Reason { title: Text, own: Map<Text, Text> }

pub fn Reason.given_to(self, employee: Str) -> Text { @own.get(employee) else @title }

pub fn reason(books: Books, entry: Entry) -> Reason {
  var own = Map<Text, Text>()
  if entry is :fault(cause) | :carried(cause, _) and cause.kind == :own_pay_code {
    for part in cause.by_setup() {
      told = setup_title(books, part)
      for id in people_in(part) { own[id] = told }
    }
  }

  Reason { title: entry_title(books, entry), own }
}

// Why that's a mistake, or what else to bear in mind.
pub fn detail(books: Books, rules: Rules, cause: Cause) -> Text {
  checks = recounted_checks(books, cause)
  match cause.kind {
    :left_out_of_draft => "Their statement is absent or all zeros, so none of their pay is on it."
    :voided => "A voided check paid nothing, so it belongs in no box."
    :paid_outside_year | :worked_outside_year => {
      work = "It’s for work through {date(checks[0].worked_through)}"
      "{work}, but wages belong to the year in which they’re paid."
    }
    :by_work_date => "Wages belong to the year in which they’re paid, whenever the work was done."
    :missing_check | :doubled_check => "The pay date is {date(checks[0].paid_on)}."
    :pay_code | :cap | :own_pay_code | :proposed => {
      in_force = rule_changes_in(cause.changes).map(change => change.as_in(rules))
      advice = if cause.kind == :cap {
        " Limits often change, so look up {books.year}’s."
      } else {
        ""
      }

      "Your rules say: {rule_sentences(books, in_force).join("; ")}.{advice}"
    }
    :swapped_digits => "With those two put back, the figure agrees with the stubs."
    :by_hand => "No cause is given. The draft’s figure is replaced by the one from the stubs."
  }
}

// For a cause that blames one of these people's checks, where the figures can't say which.
pub fn guess_for(books: Books, ids: Set<Text>) -> Text {
  names = books.labels_where(employee => ids.has(employee.id))
  "Another check would fit too, so this is a guess for {some_of(names)}."
}

fn checks_were(checks: [Check], singular: Str, plural: Str) -> Text {
  if checks.size > 1 { return "{checks.size} {plural} were" }
  check = checks[0]
  "{singular} {if check.number.is_empty() { "of {date(check.paid_on)}" } else { check.number }} was"
}

fn employee_with(books: Books, id: Str) -> read Employee {
  books.employees.first_where(employee => employee.id == id) else panic("no employee has this id")
}

fn recounted_checks(books: Books, cause: Cause) -> List<Check> {
  cause.changes.filter_map(change => {
    :recount(employee, id, _) = change else return none
    employee_with(books, employee).checks.first_where(check => check.id == id)
  })
}

fn people_in(cause: Cause) -> Set<Text> { Set.of(cause.changes.filter_map(it => it.employee())) }

fn names_in(books: Books, cause: Cause) -> List<Text> {
  ids = people_in(cause)
  books.labels_where(employee => ids.has(employee.id))
}

fn slipped_box(books: Books, cause: Cause) -> Text {
  [:slip(employee, box, _)] = cause.changes else panic("a slip is in one box")
  "{listed(books.labels_where(it => it.id == employee))}’s box {box}"
}
