// The specialist's rules, and the correction list that she builds up as she accepts causes.
import json { Json }
import ./amending { RuleChange, amended, cap_after, feed_after, is_amended }
import ./basis { Basis }
import ./books { Books }
import ./cause { Cause }
import ./effect { Impact }
import ./faults { BoxKey, Change, Fault, bearing_on }
import ./rules { Cap, Feed, Rules }
import ./statement { statements_of }

// An entry on the correction list. Either the draft was wrong, or the rules were. A cause that's
// `carried` was accepted for an earlier draft, and is left in just these boxes.
pub type Entry =
  | fault(Cause)
  | new_rules(List<RuleChange>)
  | carried(cause: Cause, boxes: Set<BoxKey>)

pub type Proposal = accept(Entry) | withdraw(position: Int)

pub data Review { supplied_rules: Rules, entries: List<Entry> = [] }
pub Review is Json

pub fn Entry.cause(self) -> read Cause? {
  if self is :fault(cause) | :carried(cause, _) { cause } else { none }
}

pub fn Entry.as_fault(self) -> Fault? {
  match self {
    :fault(cause) => Fault { changes: cause.changes }
    :carried(cause, boxes) => Fault { changes: cause.changes, only_in: boxes }
    :new_rules(_) => none
  }
}

pub fn Entry.rule_changes(self) -> List<RuleChange> {
  if self is :new_rules(changes) { changes } else { [] }
}

pub fn Review.basis(self) -> Basis {
  // Every entry on the list is in force, in the order that it was accepted, and nothing else is.
  claim is_amended(result.rules, @supplied_rules, changes_to_rules(@entries))
  claim identical(result.faults, faults_in_draft(@entries))
  claim every fault in result.faults {
    any entry in @entries { entry.as_fault() == fault }
  }

  Basis {
    rules: amended(@supplied_rules, @entries.flat_map(entry => entry.rule_changes())),
    faults: @faults(),
  }
}

pub fn Review.faults(self) -> List<Fault> {
  claim identical(result, faults_in_draft(@entries))
  claim every employee: Text, box: Text {
    bearing_on(result, employee, box) == @bearing_on(employee, box)
  } by {
    bearing_by_entry(@entries, employee, box)
  }

  @entries.filter_map(entry => entry.as_fault())
}

// What the list says that the draft did in this employee's box.
pub spec fn Review.bearing_on(self, employee: Str, box: Str) -> [Change] {
  @entries.flat_map(entry => entry.bearing_on(employee, box))
}

pub spec fn Entry.bearing_on(self, employee: Str, box: Str) -> [Change] {
  if @as_fault() is some(fault) { fault.bearing_on(employee, box) } else { [] }
}

proof fn bearing_by_entry(entries: [Entry], employee: Str, box: Str) {
  claim bearing_on(faults_in_draft(entries), employee, box)
    == entries.flat_map(entry => entry.bearing_on(employee, box))

  if entries.size > 0 { bearing_by_entry(entries[..entries.size - 1], employee, box) }
}

pub spec fn changes_to_rules(entries: [Entry]) -> [RuleChange] {
  entries.flat_map(entry => match entry {
    :new_rules(changes) => changes
    :fault(_) | :carried(_, _) => []
  })
}

spec fn faults_in_draft(entries: [Entry]) -> [Fault] {
  entries.flat_map(entry => match entry {
    :fault(cause) => [Fault { changes: cause.changes }]
    :carried(cause, boxes) => [Fault { changes: cause.changes, only_in: boxes }]
    :new_rules(_) => []
  })
}

pub fn Review.carry_out(edit self, proposal: Proposal) {
  claim identical(@supplied_rules, old @supplied_rules)
  claim if proposal is :accept(entry) { identical(@entries, old @entries + [entry]) }
  claim if proposal is :withdraw(position) { identical(@entries, (old @entries).without(position)) }

  match proposal {
    :accept(entry) => @entries.push(entry)
    :withdraw(position) => _ = @entries.remove(position)
  }
}

// The review as it would be if the proposal were carried out.
pub fn Review.after(self, proposal: Proposal) -> Review {
  claim identical(result.supplied_rules, @supplied_rules)
  claim if proposal is :accept(entry) { identical(result.entries, @entries + [entry]) }
  claim if proposal is :withdraw(position) { identical(result.entries, @entries.without(position)) }

  var review = copy self
  review.carry_out(proposal)
  review
}

// What the proposal would do to every employee.
pub fn Review.preview(self, books: Books, proposal: Proposal) -> List<Impact> {
  spec before = statements_of(books, @basis())
  spec after = statements_of(books, @after(proposal).basis())

  claim result.size == books.employees.size
  claim every i, impact in result {
    impact.employee == i
      and impact.outcome == effect.outcome_of(before[i], after[i])
      and impact.before == before[i]
      and impact.after == after[i]
  }

  effect.effect(statements_of(books, @basis()), statements_of(books, @after(proposal).basis()))
}

// Blaming the rules makes just the changes that were accepted, on top of the rules in force.
pub proof fn new_rules_are_applied(before: Review, after: Review, changes: List<RuleChange>) {
  require identical(after.supplied_rules, before.supplied_rules)
  require identical(after.entries, before.entries + [Entry.new_rules(changes)])
  claim is_amended(after.basis().rules, before.basis().rules, changes)
  claim after.basis().faults == before.basis().faults

  spec earlier = changes_to_rules(before.entries)
  prove changes_to_rules(after.entries) == earlier + changes
  prove every box: Text, first: Cap? {
    cap_after(first, earlier + changes, box)
      == cap_after(cap_after(first, earlier, box), changes, box)
  }

  prove every box: Text, code: Text, first: Feed {
    feed_after(first, earlier + changes, box, code)
      == feed_after(feed_after(first, earlier, box, code), changes, box, code)
  }
}

// Withdrawing an entry disturbs no feed or cap but those that the entry itself set.
pub proof fn withdrawal_leaves_other_rules(
  before: Review,
  after: Review,
  position: Int,
  box: Text,
  code: Text,
) {
  require identical(after.supplied_rules, before.supplied_rules)
  require 0 <= position < before.entries.size and after.entries == before.entries.without(position)

  spec withdrawn = changes_to_rules([before.entries[position]])
  spec was = before.basis().rules.for_box(box)
  spec now = after.basis().rules.for_box(box)

  claim now.feed(code) == was.feed(code) or withdrawn.any(it => it.sets_feed(box, code))
  claim now.cap == was.cap or withdrawn.any(it => it.sets_cap(box))

  spec earlier = changes_to_rules(before.entries[..position])
  spec later = changes_to_rules(before.entries[position + 1..])
  prove changes_to_rules(before.entries) == earlier + withdrawn + later
  prove changes_to_rules(after.entries) == earlier + later
  prove if not withdrawn.any(it => it.sets_feed(box, code)) {
    (earlier + withdrawn + later).filter(it => it.sets_feed(box, code))
      == (earlier + later).filter(it => it.sets_feed(box, code))
  }

  prove if not withdrawn.any(it => it.sets_cap(box)) {
    (earlier + withdrawn + later).filter(it => it.sets_cap(box))
      == (earlier + later).filter(it => it.sets_cap(box))
  }
}

// Blaming the draft adds just that cause's fault, which is what its card was worked out from.
pub proof fn a_cause_adds_its_fault(before: Review, after: Review, cause: Cause) {
  require identical(after.supplied_rules, before.supplied_rules)
  require identical(after.entries, before.entries + [Entry.fault(cause)])
  claim identical(after.basis().faults, before.basis().with_fault(cause.changes).faults)
}

pub spec fn have_same_rules(a: Review, b: Review) -> Bool {
  identical(a.supplied_rules, b.supplied_rules)
    and changes_to_rules(a.entries) == changes_to_rules(b.entries)
}

// The rules in force go by the changes to them, whatever causes are on the list. So blaming the
// draft never changes what a box should say.
pub proof fn causes_leave_the_rules(a: Review, b: Review) {
  require have_same_rules(a, b)
  claim identical(a.basis().rules, b.basis().rules)
}

// Withdrawing a cause leaves the rules, and every box that it isn't about.
pub proof fn withdrawal_leaves_other_boxes(before: Review, after: Review, position: Int) {
  require identical(after.supplied_rules, before.supplied_rules)
  require 0 <= position < before.entries.size and before.entries[position] is not :new_rules(_)
  require identical(after.entries, before.entries.without(position))
  claim have_same_rules(after, before)
  claim every employee: Text, box: Text {
    if before.entries[position].bearing_on(employee, box).is_empty() {
      after.bearing_on(employee, box) == before.bearing_on(employee, box)
    }
  }

  spec (earlier, later) = (before.entries[..position], before.entries[position + 1..])
  prove identical(before.entries, earlier + [before.entries[position]] + later)
}
