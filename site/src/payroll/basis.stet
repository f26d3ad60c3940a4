// The basis on which a draft is judged: the rules in force, and the draft's known faults.
//
// The two are kept apart. What a box should say comes from the rules alone, so no fault that's
// accepted can ever leak into a corrected figure.
import ./books { Check, Employee }
import ./money { Usd }
import ./rules { Cap, Feed, Rule, Rules }

// How often a draft counted a check.
pub table Count | times: Int {
  left_out      | 0
  once          | 1
  twice         | 2
}

pub type RuleChange = feed(box: Text, code: Text, feed: Feed) | cap(box: Text, cap: Cap?)

// One way in which a draft can depart from the rules. Each sets something to a value, so making
// the same change twice is no different from making it once.
pub type Change =
  | for_all(RuleChange)
  | for_one(employee: Text, change: RuleChange)
  | recount(employee: Text, check: Int, count: Count)
  | slip(employee: Text, box: Text, excess: Usd)

pub data Basis { rules: Rules, faults: List<Change> = [] }

pub fn RuleChange.box(self) -> Str {
  match self {
    :feed(box, _, _) | :cap(box, _) => box
  }
}

// The setting that this change is about, as the rules have it now.
pub fn RuleChange.as_in(self, rules: Rules) -> RuleChange {
  match self {
    :feed(box, code, _) => :feed(box, code, rules.for_box(box).feed(code))
    :cap(box, _) => :cap(box, rules.for_box(box).cap)
  }
}

// Leaves out the changes that the rules already agree with.
pub fn differing(changes: [RuleChange], rules: Rules) -> List<RuleChange> {
  changes.filter(change => change != change.as_in(rules))
}

fn RuleChange.apply_to(self, edit rule: Rule) {
  match self {
    :feed(_, code, feed) => rule.feeds[code] = feed
    :cap(_, cap) => rule.cap = cap
  }
}

// Whether the change has any bearing on this employee's box.
pub fn Change.concerns(self, employee: Str, box: Str) -> Bool {
  match self {
    :for_all(change) => change.box() == box
    :for_one(id, change) => id == employee and change.box() == box
    :recount(id, _, _) => id == employee
    :slip(id, slipped, _) => id == employee and slipped == box
  }
}

pub fn Basis.with_faults(self, more: [Change]) -> Basis {
  Basis { rules: @rules, faults: @faults + more }
}

pub fn amended(take rules: Rules, changes: [RuleChange]) -> Rules {
  claim is_amended(result, old rules, changes)
  claim if changes.is_empty() { identical(result, old rules) }

  for change in changes {
    change.apply_to(edit rules.boxes.get_or_insert(change.box(), Rule {}))
  }

  rules
}

// Each feed and cap is as the last change to it says, and is as it was if there's no such change.
pub spec fn is_amended(after: Rules, before: Rules, changes: [RuleChange]) -> Bool {
  every box: Text {
    (was, now) = (before.for_box(box), after.for_box(box))
    now.cap == cap_after(was.cap, changes, box) and every code: Text {
      now.feed(code) == feed_after(was.feed(code), changes, box, code)
    }
  }
}

pub spec fn feed_after(first: Feed, changes: [RuleChange], box: Str, code: Str) -> Feed {
  if changes.filter(it => it.sets_feed(box, code)).last() is some(:feed(_, _, feed)) {
    feed
  } else {
    first
  }
}

pub spec fn cap_after(first: Cap?, changes: [RuleChange], box: Str) -> Cap? {
  if changes.filter(it => it.sets_cap(box)).last() is some(:cap(_, cap)) { cap } else { first }
}

pub spec fn RuleChange.sets_feed(self, box: Str, code: Str) -> Bool {
  self is :feed(its_box, its_code, _) and its_box == box and its_code == code
}

pub spec fn RuleChange.sets_cap(self, box: Str) -> Bool {
  self is :cap(its_box, _) and its_box == box
}

// How the draft worked out one employee's box, as far as is known.
pub data Method { rule: Rule, counts: Map<Int, Count> = Map(), excess: Usd = 0 }

pub fn Basis.method(self, employee: Str, box: Str) -> Method {
  claim if @faults.is_empty() { identical(result, Method { rule: @rules.for_box(box) }) }

  method_of(@rules.for_box(box), @faults.filter(fault => fault.concerns(employee, box)))
}

// The slip that puts `gap` more in a box, on top of any slip that's already known.
pub fn Basis.slip(self, employee: Str, box: Str, gap: Usd) -> Change {
  :slip(employee, box, @method(employee, box).excess + gap)
}

fn method_of(take rule: Rule, faults: [Change]) -> Method {
  var method = Method { rule }
  for fault in faults {
    match fault {
      :for_all(change) | :for_one(_, change) => change.apply_to(edit method.rule)
      :recount(_, check, count) => method.counts[check] = count
      :slip(_, _, excess) => method.excess = excess
    }
  }

  method
}

pub fn Method.count(self, check: Check, year: Int) -> Count {
  @counts.get(check.id) else if check.belongs_in(year) { :once } else { :left_out }
}

// The total before the cap.
pub fn Method.total(self, employee: Employee, year: Int) -> Usd {
  employee.checks.sum(check => @rule.share(check) * @count(check, year).times)
}

pub fn Method.figure(self, total: Usd) -> Usd { @rule.capped(total) + @excess }

// The year's total of each code that's on the employee's checks, as the draft counted them.
pub fn Method.totals_by_code(self, employee: Employee, year: Int) -> Map<Text, Usd> {
  var totals = Map<Text, Usd>()
  for check in employee.checks {
    times = @count(check, year).times
    for line in check.lines { totals.get_or_insert(line.code, 0) += line.amount * times }
  }

  totals
}
