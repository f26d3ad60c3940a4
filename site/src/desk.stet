// The year that's open, and everything that follows from it. It's saved in this browser.
import json { Json }
import storage
import ./payroll/books { Books }
import ./payroll/cause { Cause }
import ./payroll/review { Proposal, Review }
import ./payroll/statement { statements_of }
import ./sample/larkspur
import ./search/causes
import ./search/finding { Inquiry }

pub data Year is Json { books: Books, review: Review }

// What the review dialog can be open on.
pub type Subject = cause(Cause) | withdrawal(position: Int)

pub var under_review: Subject? = none

// What she was weighing may make no sense after another tab's change, so the dialog closes.
live store = storage.slot("year-end", sample_year(), on.outside_change: @under_review = none)

pub live books = @store.value.books
pub live review = @store.value.review
pub live basis = @review.basis()
pub live statements = statements_of(@books, @basis)

pub live findings =
  causes.find_causes(Inquiry { books: @books, basis: @basis, statements: @statements })

pub fn open_review(subject: Subject) { @under_review = subject }

pub fn close_review() { @under_review = none }

pub fn carry_out(proposal: Proposal) {
  @store.change(year => year.review.carry_out(proposal))
  close_review()
}

fn sample_year() -> Year {
  Year {
    books: larkspur.sample_books(),
    review: Review { supplied_rules: larkspur.sample_rules() },
  }
}
