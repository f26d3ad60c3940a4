// A year that's about to be opened. What's previewed and what's opened both come from this.
import ./basis { Basis }
import ./books { Books }
import ./effect { Impact }
import ./review { Review }
import ./rules { Rules }
import ./statement { statements_of }

// `open_books` and `in_force` are those of the year that's open now. `new_rules` has a file's
// rules, if one was chosen.
pub data Opening { books: Books, open_books: Books, in_force: Basis, new_rules: Rules? }

pub fn Opening.rules(self) -> Rules { @new_rules else @in_force.rules }

// Whether it has the same checks and draft as the open year, for the same tax year.
pub fn Opening.keeps_figures(self) -> Bool {
  // The preview's claims lean on this, so it mustn't be false of a year that's only renamed.
  claim if Books { ..@books, company: @open_books.company } == @open_books { result }

  @books.year == @open_books.year
    and @books.boxes == @open_books.boxes
    and @books.employees == @open_books.employees
}

// The review that the year starts with.
pub fn Opening.review(self) -> Review {
  claim result.entries.is_empty() and result.basis().faults.is_empty()
  claim if @new_rules is some(rules) { identical(result.basis().rules, rules) }
  claim if @new_rules is none { identical(result.basis().rules, @in_force.rules) }

  Review { supplied_rules: @rules() }
}

// What a file of rules would do to every employee. Opening it clears the correction list, and
// that's part of its effect, unless the figures are new and the list was never about them.
pub fn Opening.preview(self) -> List<Impact>? {
  spec on_screen = statements_of(@open_books, @in_force)
  spec by_old_rules = statements_of(@books, Basis { rules: @in_force.rules })
  spec opened = statements_of(@books, @review().basis())

  // The rules never change without a preview, and it's of the very year that's then opened.
  claim (result is none) == (@new_rules is none)
  claim if result is some(impacts) {
    impacts == effect.effect(if @keeps_figures() { on_screen } else { by_old_rules }, opened)
  }

  // No statement that she has settled comes to be unexplained without a warning.
  claim if result is some(impacts) and @keeps_figures() {
    every i, statement in on_screen {
      statement.status() == :open or opened[i].status() != :open or impacts[i].outcome == :broken
    }
  }

  if @new_rules is none { return none }
  before = if @keeps_figures() {
    statements_of(@open_books, @in_force)
  } else {
    statements_of(@books, Basis { rules: @in_force.rules })
  }

  effect.effect(before, statements_of(@books, @review().basis()))
}
