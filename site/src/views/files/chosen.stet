// The files that have been chosen, and the year that they'd make with whatever they don't replace.
import /site/src/desk
import /site/src/files/joining
import /site/src/files/reading { Draft, Stubs }
import /site/src/files/revised_draft
import /site/src/files/sheet { Problem }
import /site/src/files/tax_year
import /site/src/payroll/books { Books }
import /site/src/payroll/comparison { Revision }
import /site/src/payroll/opening { Opening }
import /site/src/payroll/rules { Rules }

pub type Part = stubs | draft | rules

// What became of the last file that was chosen for a part.
pub type Choice = read(name: Text) | refused(name: Text, why: Text)

pub type TaxYear = Int where 1900 <= it <= 2200, "Give a year such as 2026."

pub var choices = Map<Part, Choice>()

// Each of these is none until it's given, and the open year's stands in for it.
var stubs: Stubs? = none
var draft: Draft? = none
pub var new_rules: Rules? = none
var company: Text? = none
var year: Int? = none

// Whether she has said of the chosen draft that it has only the statements that changed.
pub var has_only_changes = false

live year_of_stubs = if @stubs is some(given) { tax_year.busiest_year(given) } else { none }

pub live books = joining.join(
  @company else desk.books.company,
  @year else @year_of_stubs else desk.books.year,
  @stubs else joining.stubs_of(desk.books),
  @draft else joining.draft_of(desk.books),
)

pub live opening = Opening {
  books: @books,
  open_books: desk.books,
  in_force: desk.basis,
  new_rules: @new_rules,
}

pub live offers_revision =
  @draft is not none and @choices.size == 1 and @books.year == desk.books.year

pub live box_mismatch = revised_draft.box_mismatch(desk.books.boxes, @books.boxes)

pub live revision: Revision? = if @draft is some(given)
    and @offers_revision
    and @box_mismatch is none {
  revised = revised_draft.revised(desk.books, given, @has_only_changes)
  Revision {
    earlier: desk.books,
    review: desk.review,
    books: Books { ..revised, company: @books.company },
  }
} else {
  none
}

pub live rules_to_use = @opening.rules()
pub live has_refusal = @choices.any((_, choice) => choice is :refused(_, _))

// A correction list is about one set of figures, so it only outlasts a change of the company's
// name.
pub live starts_afresh = not @choices.is_empty() or @books.year != desk.books.year

pub fn set_company(name: Str) {
  if not name.is_blank() { @company = name.trim() }
}

pub fn set_year(chosen: TaxYear) { @year = chosen }

pub fn set_only_changes(is_ticked: Bool) { @has_only_changes = is_ticked }

pub action choose(part: Part, file: File) {
  queue if running

  name = Files.name(file)
  text = await Files.read_text(file)
  forget(part)
  @choices[part] = :read(name)
  read_part(part, text) catch problem { @choices[part] = :refused(name, problem.message) }
}

fn read_part(part: Part, found: Text?) {
  text = found
    else fail Problem { message: "That isn’t text. Save it as “CSV UTF-8”, and try again." }
  match part {
    :stubs => @stubs = reading.read_stubs(text)
    :draft => @draft = reading.read_draft(text)
    :rules => @new_rules = reading.read_rules(text)
  }
}

pub fn forget(part: Part) {
  @choices.swap_remove(part)
  match part {
    :stubs => @stubs = none
    :draft => (@draft, @has_only_changes) = (none, false)
    :rules => @new_rules = none
  }
}

pub fn forget_all() {
  for part in Part.all { forget(part) }
  (@company, @year) = (none, none)
}
