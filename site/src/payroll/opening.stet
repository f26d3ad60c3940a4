// A year that's about to be opened. What's previewed and what's opened both come from this.
import ./basis { Basis }
import ./books { Books }
import ./effect { Impact }
import ./review { Review }
import ./rules { Rules }
import ./statement { statements_of }

// `in_force` has the open year's rules, and `new_rules` has a file's, if one was chosen.
pub data Opening { books: Books, in_force: Rules, new_rules: Rules? }

pub fn Opening.rules(self) -> Rules { @new_rules else @in_force }

// The review that the year starts with.
pub fn Opening.review(self) -> Review {
  claim result.entries.is_empty() and result.basis().faults.is_empty()
  claim if @new_rules is some(rules) { identical(result.basis().rules, rules) }
  claim if @new_rules is none { identical(result.basis().rules, @in_force) }

  Review { supplied_rules: @rules() }
}

// What a file of rules would do to every employee. The correction list is cleared whatever the file
// says, so no cause is accepted on either side.
pub fn Opening.preview(self) -> List<Impact>? {
  spec before = statements_of(@books, Basis { rules: @in_force })
  spec opened = statements_of(@books, @review().basis())

  // The rules never change without a preview, and it's of the very year that's then opened.
  claim (result is none) == (@new_rules is none)
  claim if result is some(impacts) { impacts == effect.effect(before, opened) }

  if @new_rules is none { return none }
  effect.effect(
    statements_of(@books, Basis { rules: @in_force }),
    statements_of(@books, @review().basis()),
  )
}
