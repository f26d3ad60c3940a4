// A change to one feed or cap, and the rules as some of those leave them.
import ./rules { Cap, Feed, Rule, Rules }

pub type RuleChange = feed(box: Text, code: Text, feed: Feed) | cap(box: Text, cap: Cap?)

pub fn RuleChange.box(self) -> Str {
  match self {
    :feed(box, _, _) | :cap(box, _) => box
  }
}

// The setting that this change is about, as the rules have it now.
pub fn RuleChange.as_in(self, rules: Rules) -> RuleChange {
  match self {
    :feed(box, code, _) => :feed(box, code, rules.for_box(box).feed(code))
    :cap(box, _) => :cap(box, rules.for_box(box).cap)
  }
}

// Leaves out the changes that the rules already agree with.
pub fn differing(changes: [RuleChange], rules: Rules) -> List<RuleChange> {
  claim result == changes.filter(change => not is_in_force(change, rules))

  changes.filter(change => change != change.as_in(rules))
}

spec fn is_in_force(change: RuleChange, rules: Rules) -> Bool {
  match change {
    :feed(box, code, feed) => rules.for_box(box).feed(code) == feed
    :cap(box, cap) => rules.for_box(box).cap == cap
  }
}

pub fn RuleChange.apply_to(self, edit rule: Rule) {
  match self {
    :feed(_, code, feed) => rule.feeds[code] = feed
    :cap(_, cap) => rule.cap = cap
  }
}

pub fn amended(take rules: Rules, changes: [RuleChange]) -> Rules {
  claim is_amended(result, old rules, changes)
  claim if changes.is_empty() { identical(result, old rules) }

  for change in changes {
    change.apply_to(edit rules.boxes.get_or_insert(change.box(), Rule {}))
  }

  rules
}

// Each feed and cap is as the last change to it says, and is as it was if there's no such change.
pub spec fn is_amended(after: Rules, before: Rules, changes: [RuleChange]) -> Bool {
  every box: Text {
    (was, now) = (before.for_box(box), after.for_box(box))
    now.cap == cap_after(was.cap, changes, box) and every code: Text {
      now.feed(code) == feed_after(was.feed(code), changes, box, code)
    }
  }
}

pub spec fn feed_after(first: Feed, changes: [RuleChange], box: Str, code: Str) -> Feed {
  if changes.filter(it => it.sets_feed(box, code)).last() is some(:feed(_, _, feed)) {
    feed
  } else {
    first
  }
}

pub spec fn cap_after(first: Cap?, changes: [RuleChange], box: Str) -> Cap? {
  if changes.filter(it => it.sets_cap(box)).last() is some(:cap(_, cap)) { cap } else { first }
}

pub spec fn RuleChange.sets_feed(self, box: Str, code: Str) -> Bool {
  self is :feed(its_box, its_code, _) and its_box == box and its_code == code
}

pub spec fn RuleChange.sets_cap(self, box: Str) -> Bool {
  self is :cap(its_box, _) and its_box == box
}
