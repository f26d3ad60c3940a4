// What's likely to be a mistake in a file, though it doesn't stop a year from being opened.
//
// A warning is a case of `Warning` and an arm of `text`. If what it lists takes more than a few
// lines to find, that has a file of its own in this folder.
import ../payroll/books { Books }
import ../payroll/money
import ../payroll/rules { Rules }
import ../payroll/wording
import ./names { ids_with_different_names }
import ./uncancelled { uncancelled_checks }
import ./unfed { unfed_codes }

// These are in the order in which they're shown.
pub type Warning =
  | undrafted_people
  | unpaid_people
  | different_names
  | unruled_boxes
  | undrafted_boxes
  | unpaid_codes
  | uncancelled_checks
  | unfed_codes

pub fn warnings(books: Books, rules: Rules) -> List<Text> {
  Warning.all.filter_map(warning => warning.text(books, rules))
}

// None if there's nothing to warn of.
pub fn Warning.text(self, books: Books, rules: Rules) -> Text? {
  boxes = books.boxes.map(box => box.id)
  match self {
    :undrafted_people => {
      in_brief("Paid, but not in the draft", books.labels_where(it => it.draft.is_empty()))
    }
    :unpaid_people => {
      unpaid = books.labels_where(it => {
        not it.draft.is_empty() and not it.checks.any(check => check.belongs_in(books.year))
      })

      in_brief("In the draft, but not paid in {books.year}", unpaid)
    }
    :different_names => in_brief("IDs with different names", ids_with_different_names(books))
    :unruled_boxes => {
      in_brief("Boxes that have no rule", boxes.filter(box => rules.for_box(box).feeds.is_empty()))
    }
    :undrafted_boxes => {
      undrafted = rules.boxes.keys().filter(box => not boxes.has(box))
      in_brief("Boxes in the rules, but not in the draft", undrafted)
    }
    :unpaid_codes => {
      ruled = Set.of(rules.boxes.values().flat_map(rule => rule.feeds.keys())).keys()
      in_brief(
        "Codes in the rules, but not on the stubs",
        ruled.filter(it => not books.codes.has(it)),
      )
    }
    // Any check on this list may be pay that was never made.
    :uncancelled_checks => {
      labels = books.labels()
      checks = uncancelled_checks(books).map(it => "{it.check.number} ({labels[it.employee]})")
      in_full("Checks that still count, though also listed as Void", checks)
    }
    // Any code on this list may leave a statement short.
    :unfed_codes => {
      codes = unfed_codes(books, rules).map(it => "{it.code} {money.dollars(it.total)}")
      in_full("Pay codes that feed no box", codes)
    }
  }
}

// A long list is shortened.
fn in_brief(heading: Str, items: [Text]) -> Text? {
  if items.is_empty() { none } else { "{heading}: {wording.some_of(items)}." }
}

fn in_full(heading: Str, items: [Text]) -> Text? {
  if items.is_empty() { none } else { "{heading}: {wording.listed(items)}." }
}
