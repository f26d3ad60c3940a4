// A cause is one story about why the draft is wrong, with the changes that the story amounts to.
import ./basis { Change, RuleChange }

// These are in order from the likeliest story to the least likely.
pub table Kind        | label: Str {
  voided              | "Voided check"
  paid_outside_year   | "Year boundary"
  worked_outside_year | "Year boundary"
  by_work_date        | "Year boundary"
  pay_code            | "Pay code"
  cap                 | "Yearly cap"
  missing_check       | "Missing check"
  doubled_check       | "Doubled check"
  own_pay_code        | "Employee setup"
  swapped_digits      | "Typing slip"
  proposed            | "Your proposal"
  by_hand             | "By hand"
}

pub data Cause { kind: Kind, changes: List<Change> }

// If a cause is the same for everyone, it may be the rules that are wrong and not the draft. Then
// these are the changes that would bring the rules into line.
pub fn Cause.as_rule_changes(self) -> List<RuleChange>? {
  var rule_changes = List<RuleChange>()
  for change in @changes {
    :for_all(rule_change) = change else return none
    rule_changes.push(rule_change)
  }

  rule_changes
}

pub fn for_everyone(kind: Kind, changes: [RuleChange]) -> Cause {
  Cause { kind, changes: changes.map(change => :for_all(change)) }
}
