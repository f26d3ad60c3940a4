// The basis on which a draft is judged: the rules in force, and the draft's known faults.
//
// The two are kept apart. What a box should say comes from the rules alone, so no fault that's
// accepted can ever leak into a corrected figure.
import ./books { Check, Employee }
import ./money { Usd }
import ./rules { Cap, Feed, Rule, Rules }

// How often a draft counted a check.
pub table Count | times: Int {
  left_out      | 0
  once          | 1
  twice         | 2
}

pub type RuleChange = feed(box: Text, code: Text, feed: Feed) | cap(box: Text, cap: Cap?)

// One way in which a draft can depart from the rules. Each sets something to a value, so making
// the same change twice is no different from making it once.
pub type Change =
  | for_all(RuleChange)
  | for_one(employee: Text, change: RuleChange)
  | recount(employee: Text, check: Int, count: Count)
  | slip(employee: Text, box: Text, excess: Usd)

// One employee's box, as the employee's id and the box's.
pub type BoxKey = (Text, Text)

// All that one accepted cause says that the draft did. If it was carried over from an earlier
// draft, it only holds in the boxes that kept it.
pub data Fault { changes: List<Change>, only_in: Set<BoxKey>? = none }

pub data Basis { rules: Rules, faults: List<Fault> = [] }

pub fn RuleChange.box(self) -> Str {
  match self {
    :feed(box, _, _) | :cap(box, _) => box
  }
}

// The setting that this change is about, as the rules have it now.
pub fn RuleChange.as_in(self, rules: Rules) -> RuleChange {
  match self {
    :feed(box, code, _) => :feed(box, code, rules.for_box(box).feed(code))
    :cap(box, _) => :cap(box, rules.for_box(box).cap)
  }
}

// Leaves out the changes that the rules already agree with.
pub fn differing(changes: [RuleChange], rules: Rules) -> List<RuleChange> {
  claim result == changes.filter(change => not is_in_force(change, rules))

  changes.filter(change => change != change.as_in(rules))
}

spec fn is_in_force(change: RuleChange, rules: Rules) -> Bool {
  match change {
    :feed(box, code, feed) => rules.for_box(box).feed(code) == feed
    :cap(box, cap) => rules.for_box(box).cap == cap
  }
}

fn RuleChange.apply_to(self, edit rule: Rule) {
  match self {
    :feed(_, code, feed) => rule.feeds[code] = feed
    :cap(_, cap) => rule.cap = cap
  }
}

// Whose mistake it is, unless it's everyone's.
pub fn Change.employee(self) -> Text? {
  match self {
    :for_all(_) => none
    :for_one(id, _) | :recount(id, _, _) | :slip(id, _, _) => id
  }
}

// Whether the change has any bearing on this employee's box.
pub fn Change.concerns(self, employee: Str, box: Str) -> Bool {
  // It's never so of a change for someone else, or of one that's in another box.
  claim if self is :for_one(id, _) | :recount(id, _, _) | :slip(id, _, _) and id != employee {
    not result
  }

  claim if self is :for_all(change) | :for_one(_, change) and change.box() != box { not result }
  claim if self is :slip(_, slipped, _) and slipped != box { not result }

  match self {
    :for_all(change) => change.box() == box
    :for_one(id, change) => id == employee and change.box() == box
    :recount(id, _, _) => id == employee
    :slip(id, slipped, _) => id == employee and slipped == box
  }
}

fn Fault.holds_in(self, employee: Str, box: Str) -> Bool {
  @only_in is not some(boxes) or boxes.has((employee, box))
}

pub fn Fault.concerns(self, employee: Str, box: Str) -> Bool {
  @holds_in(employee, box) and @changes.any(change => change.concerns(employee, box))
}

// The changes that hold in this employee's box, whether or not they have any bearing on it.
pub spec fn held_in(faults: [Fault], employee: Str, box: Str) -> [Change] {
  faults.flat_map(fault => match fault.only_in {
    some(boxes) if not boxes.has((employee, box)) => []
    else => fault.changes
  })
}

pub spec fn bearing_on(faults: [Fault], employee: Str, box: Str) -> [Change] {
  faults.flat_map(fault => fault.bearing_on(employee, box))
}

proof fn bearing_is_held(faults: [Fault], employee: Str, box: Str) {
  claim bearing_on(faults, employee, box)
    == held_in(faults, employee, box).filter(change => change.concerns(employee, box))

  if faults.size > 0 { bearing_is_held(faults[..faults.size - 1], employee, box) }
}

pub spec fn Fault.bearing_on(self, employee: Str, box: Str) -> [Change] {
  claim result.is_empty() == not @concerns(employee, box)

  if @holds_in(employee, box) {
    @changes.filter(change => change.concerns(employee, box))
  } else {
    []
  }
}

// The known changes that have a bearing on this employee's box, in the order that they're made.
pub fn Basis.changes_in(self, employee: Str, box: Str) -> List<Change> {
  claim result == bearing_on(@faults, employee, box)

  var found = List<Change>()
  for at, fault in @faults {
    invariant found == bearing_on(@faults[..at], employee, box)

    if not fault.holds_in(employee, box) { continue }
    for i, change in fault.changes {
      invariant found
        == bearing_on(@faults[..at], employee, box)
          + fault.changes[..i].filter(it => it.concerns(employee, box))

      if change.concerns(employee, box) { found.push(change) }
    }
  }

  found
}

// The basis with one more fault, which makes these changes in every box that they're about.
pub fn Basis.with_fault(self, changes: [Change]) -> Basis {
  Basis { rules: @rules, faults: @faults + [Fault { changes }] }
}

pub fn amended(take rules: Rules, changes: [RuleChange]) -> Rules {
  claim is_amended(result, old rules, changes)
  claim if changes.is_empty() { identical(result, old rules) }

  for change in changes {
    change.apply_to(edit rules.boxes.get_or_insert(change.box(), Rule {}))
  }

  rules
}

// Each feed and cap is as the last change to it says, and is as it was if there's no such change.
pub spec fn is_amended(after: Rules, before: Rules, changes: [RuleChange]) -> Bool {
  every box: Text {
    (was, now) = (before.for_box(box), after.for_box(box))
    now.cap == cap_after(was.cap, changes, box) and every code: Text {
      now.feed(code) == feed_after(was.feed(code), changes, box, code)
    }
  }
}

pub spec fn feed_after(first: Feed, changes: [RuleChange], box: Str, code: Str) -> Feed {
  if changes.filter(it => it.sets_feed(box, code)).last() is some(:feed(_, _, feed)) {
    feed
  } else {
    first
  }
}

pub spec fn cap_after(first: Cap?, changes: [RuleChange], box: Str) -> Cap? {
  if changes.filter(it => it.sets_cap(box)).last() is some(:cap(_, cap)) { cap } else { first }
}

pub spec fn RuleChange.sets_feed(self, box: Str, code: Str) -> Bool {
  self is :feed(its_box, its_code, _) and its_box == box and its_code == code
}

pub spec fn RuleChange.sets_cap(self, box: Str) -> Bool {
  self is :cap(its_box, _) and its_box == box
}

// How the draft worked out one employee's box, as far as is known.
pub data Method { rule: Rule, counts: Map<Int, Count> = Map(), excess: Usd = 0 }

pub fn Basis.method(self, employee: Str, box: Str) -> Method {
  claim if not @faults.any(fault => fault.concerns(employee, box)) {
    identical(result, Method { rule: @rules.for_box(box) })
  }

  claim follows_changes(result, @rules.for_box(box), held_in(@faults, employee, box), employee, box)
  claim follows_changes(
    result,
    @rules.for_box(box),
    bearing_on(@faults, employee, box),
    employee,
    box,
  )

  proof bearing_is_held(@faults, employee, box)
  proof others_play_no_part(held_in(@faults, employee, box), employee, box)
  method_of(@rules.for_box(box), @changes_in(employee, box))
}

// The method is the rule, but for what the changes say about this employee's box. Where two of them
// disagree, the later holds.
pub spec fn follows_changes(
  method: Method,
  rule: Rule,
  changes: [Change],
  employee: Str,
  box: Str,
) -> Bool {
  departed = departures(changes, employee)
  method.rule.cap == cap_after(rule.cap, departed, box)
    and (every code: Text {
      method.rule.feed(code) == feed_after(rule.feed(code), departed, box, code)
    })
    and (every check: Int {
      method.counts.get(check) == recount_in(changes, employee, check)
    })
    and method.excess == slip_in(changes, employee, box)
}

// How the draft departed from the rules for this employee.
pub spec fn departures(changes: [Change], employee: Str) -> [RuleChange] {
  changes.flat_map(change => match change {
    :for_all(rule_change) => [rule_change]
    :for_one(id, rule_change) if id == employee => [rule_change]
    else => []
  })
}

pub spec fn recount_in(changes: [Change], employee: Str, check: Int) -> Count? {
  recounts =
    changes.filter(it => it is :recount(id, its_check, _) and id == employee and its_check == check)
  if recounts.last() is some(:recount(_, _, count)) { count } else { none }
}

pub spec fn slip_in(changes: [Change], employee: Str, box: Str) -> Usd {
  slips = changes.filter(it => it is :slip(id, its_box, _) and id == employee and its_box == box)
  if slips.last() is some(:slip(_, _, excess)) { excess } else { 0 }
}

// `concerns` leaves out no change that has a bearing on the box.
proof fn others_play_no_part(changes: [Change], employee: Str, box: Str) {
  spec own = changes.filter(change => change.concerns(employee, box))

  claim departures(own, employee).filter(it => it.sets_cap(box))
    == departures(changes, employee).filter(it => it.sets_cap(box))
  claim every code: Text {
    departures(own, employee).filter(it => it.sets_feed(box, code))
      == departures(changes, employee).filter(it => it.sets_feed(box, code))
  }

  claim every check: Int {
    recount_in(own, employee, check) == recount_in(changes, employee, check)
  }

  claim slip_in(own, employee, box) == slip_in(changes, employee, box)

  if changes.size > 0 {
    others_play_no_part(changes[..changes.size - 1], employee, box)
  }
}

// The slip that puts `gap` more in a box, on top of any slip that's already known.
pub fn Basis.slip(self, employee: Str, box: Str, gap: Usd) -> Change {
  claim result is :slip(id, slipped, excess)
    and id == employee
    and slipped == box
    and excess == slip_in(held_in(@faults, employee, box), employee, box) + gap

  :slip(employee, box, @method(employee, box).excess + gap)
}

fn method_of(take rule: Rule, changes: [Change]) -> Method {
  claim if changes.is_empty() { identical(result, Method { rule: old rule }) }
  claim every employee: Text, box: Text {
    if changes.all(change => change.concerns(employee, box)) {
      follows_changes(result, old rule, changes, employee, box)
    }
  }

  var method = Method { rule }
  for at, change in changes {
    invariant every employee: Text, box: Text {
      if changes.all(it => it.concerns(employee, box)) {
        follows_changes(method, old rule, changes[..at], employee, box)
      }
    }

    match change {
      :for_all(rule_change) | :for_one(_, rule_change) => rule_change.apply_to(edit method.rule)
      :recount(_, check, count) => method.counts[check] = count
      :slip(_, _, excess) => method.excess = excess
    }
  }

  method
}

pub fn Method.count(self, check: Check, year: Int) -> Count {
  @counts.get(check.id) else if check.belongs_in(year) { :once } else { :left_out }
}

// The total before the cap.
pub fn Method.total(self, employee: Employee, year: Int) -> Usd {
  claim result == employee.checks.sum(
    check => @rule.fed_by(check) * times_counted(@counts.get(check.id), check, year)
  )

  employee.checks.sum(check => @rule.share(check) * @count(check, year).times)
}

// Unless a change says otherwise, a draft counts the year's paid checks once, and no others.
pub spec fn times_counted(recount: Count?, check: Check, year: Int) -> Int {
  match recount {
    some(:left_out) => 0
    some(:once) => 1
    some(:twice) => 2
    none => if check.is_void or check.paid_on.year != year { 0 } else { 1 }
  }
}

pub fn Method.figure(self, total: Usd) -> Usd {
  claim result - @excess == if @rule.cap is some(cap) and total > cap { cap } else { total }

  @rule.capped(total) + @excess
}

// The year's total of each code that's on the employee's checks, as the draft counted them.
pub fn Method.totals_by_code(self, employee: Employee, year: Int) -> Map<Text, Usd> {
  var totals = Map<Text, Usd>()
  for check in employee.checks {
    times = @count(check, year).times
    for line in check.lines { totals.get_or_insert(line.code, 0) += line.amount * times }
  }

  totals
}
