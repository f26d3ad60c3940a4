// A cause is one story about why the draft is wrong, with the changes that the story amounts to.
import json { Json }
import ./amending { RuleChange }
import ./faults { Change }

// These are in order from the likeliest story to the least likely.
pub table Kind        | label: Str {
  missing_statement   | "Missing statement"
  voided              | "Voided check"
  paid_outside_year   | "Year boundary"
  worked_outside_year | "Year boundary"
  by_work_date        | "Year boundary"
  pay_code            | "Pay code"
  cap                 | "Yearly cap"
  missing_check       | "Missing check"
  doubled_check       | "Doubled check"
  own_pay_code        | "Employee setup"
  swapped_digits      | "Typing slip"
  proposed            | "Your proposal"
  by_hand             | "By hand"
}

// Saved years have this name for it.
pub Kind is Json { missing_statement as "left_out_of_draft" }

pub data Cause { kind: Kind, changes: List<Change> }

// If a cause is the same for everyone, it may be the rules that are wrong and not the draft. Then
// these are the changes that would bring the rules into line.
pub fn Cause.as_rule_changes(self) -> List<RuleChange>? {
  claim (result is none) == any change in @changes { change is not :for_all(_) }
  claim if result is some(found) { found.map(change => Change.for_all(change)) == @changes }

  var rule_changes = List<RuleChange>()
  for change in @changes {
    :for_all(rule_change) = change else return none
    rule_changes.push(rule_change)
  }

  rule_changes
}

// The changes to feeds and caps, whoever they're for.
pub fn rule_changes_in(changes: [Change]) -> List<RuleChange> {
  changes.filter_map(change => match change {
    :for_all(rule_change) | :for_one(_, rule_change) => some(rule_change)
    else => none
  })
}

// Splits a cause about a pay code, so that people only share a part if the draft did just the same
// for each of them.
pub fn Cause.by_setup(self) -> List<Cause> {
  by_person = @changes.group_by(change => change.employee()).values()
  by_person
    .group_by(own => rule_changes_in(own))
    .values()
    .map(alike => Cause { kind: @kind, changes: alike.flat_map(own => own) })
}

pub fn for_everyone(kind: Kind, changes: [RuleChange]) -> Cause {
  // An edit to the rules goes to its review as a cause, and comes out of it the same.
  claim result.as_rule_changes() is some(found) and found == changes

  Cause { kind, changes: changes.map(change => :for_all(change)) }
}
