// The year that's open, and everything that follows from it. It's saved in this browser.
import json { Json }
import storage
import ./payroll/books { Books }
import ./payroll/review { Review }
import ./payroll/statement { statements_of }
import ./sample/larkspur
import ./search/causes
import ./search/finding { Inquiry }

pub data Year is Json { books: Books, review: Review }

live store = storage.slot("year-end", sample_year())

pub live books = @store.value.books
pub live review = @store.value.review
pub live basis = @review.basis()
pub live statements = statements_of(@books, @basis)

pub live findings =
  causes.find_causes(Inquiry { books: @books, basis: @basis, statements: @statements })

fn sample_year() -> Year {
  Year {
    books: larkspur.sample_books(),
    review: Review { supplied_rules: larkspur.sample_rules() },
  }
}
