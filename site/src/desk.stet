// The year that's open, and everything that follows from it. It's saved in this browser.
import json { Json }
import storage
import ./payroll/amending { RuleChange, differing }
import ./payroll/books { Books }
import ./payroll/carrying { carried_over }
import ./payroll/cause { Cause }
import ./payroll/comparison { Compared, Revision }
import ./payroll/opening { Opening }
import ./payroll/review { Proposal, Review }
import ./payroll/statement { statements_of }
import ./sample/larkspur
import ./search/causes
import ./search/finding { Inquiry }

// A revised draft's number, from 2 up, and how it compared with the one before when it was opened.
pub data Round { number: Int, comparison: List<Compared> }

// `round` is none while the year is on its first draft.
pub data Year is Json {
  books: Books,
  review: Review,
  is_sample: Bool = false,
  round: Round? = none,
}

// Changes to the rules that she's trying out, and hasn't accepted. They're saved apart from the
// year, which is large, and outlast it.
data RuleEdits is Json { changes: List<RuleChange> = [] }

// What the review dialog can be open on.
pub type Subject = cause(Cause) | withdrawal(position: Int)

pub var under_review: Subject? = none

// What she was weighing may make no sense after another tab's change.
live store =
  storage.slot("year-end", sample_year(), shows_notice: false, on.outside_change: close_review())

live edits =
  storage.slot("rule-edits", RuleEdits {}, shows_notice: false, on.outside_change: close_review())

pub live has_save_failed = @store.has_failed or @edits.has_failed
pub live is_save_unreadable = @store.is_unreadable
pub live is_sample = @store.value.is_sample
pub live books = @store.value.books
pub live labels = @books.labels()
pub live review = @store.value.review
pub live round = @store.value.round
pub live draft_name = if @round is some(round) { "draft {round.number}" } else { "draft" }
pub live basis = @review.basis()
pub live rule_edits = @edits.value.changes
pub live statements = statements_of(@books, @basis)

pub live findings =
  causes.find_causes(Inquiry { books: @books, basis: @basis, statements: @statements })

pub fn open_review(subject: Subject) { @under_review = subject }

pub fn close_review() { @under_review = none }

pub fn carry_out(proposal: Proposal) {
  @store.change(year => year.review.carry_out(proposal))
  if @under_review is some(:cause(cause)) and cause.kind == :proposed { discard_rule_edits() }
  drop_edits_in_force()
  close_review()
}

pub fn edit_rule(change: RuleChange) {
  rules = @basis.rules
  @edits.change(edits => {
    edits.changes.retain(earlier => earlier.as_in(rules) != change.as_in(rules))
    edits.changes.extend(differing([change], rules))
  })
}

pub fn discard_rule_edits() { @edits.set(RuleEdits {}) }

fn drop_edits_in_force() {
  @edits.set(RuleEdits { changes: differing(@rule_edits, @basis.rules) })
}

pub fn open_year(opening: Opening) {
  claim before replace_year(year) {
    year.books == opening.books and year.review == opening.review()
  }

  replace_year(Year { books: opening.books, review: opening.review() })
}

pub fn open_revision(revision: Revision) {
  claim before replace_year(year) {
    year.books == revision.books
      and year.review == carried_over(revision)
      and year.round?.comparison == revision.comparison()
  }

  next = Round { number: (@round?.number else 1) + 1, comparison: revision.comparison() }
  replace_year(Year {
    books: revision.books,
    review: carried_over(revision),
    is_sample: @is_sample,
    round: next,
  })
}

pub fn open_sample() {
  discard_rule_edits()
  replace_year(sample_year())
}

fn replace_year(year: Year) {
  close_review()
  @store.set(year)
  drop_edits_in_force()
}

pub fn rename_company(name: Text) { @store.change(year => year.books.company = copy name) }

pub fn sample_year() -> Year {
  Year {
    books: larkspur.sample_books(),
    review: Review { supplied_rules: larkspur.sample_rules() },
    is_sample: true,
  }
}
