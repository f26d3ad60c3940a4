// Looks for pay codes that the draft fed to a box differently from the rules.
import ../payroll/amending { RuleChange }
import ../payroll/books { Books, Employee }
import ../payroll/money { Usd }
import ../payroll/rules { Feed }
import ./worksheet { Working }

// Feeding the code this way would put `extra` in the employee's box.
pub data CodeClue { employee: Text, box: Text, code: Text, feed: Feed, extra: Usd }

pub fn CodeClue.change(self) -> RuleChange { :feed(@box, @code, @feed) }

pub fn code_clues(books: Books, employee: Employee, sheet: [Working]) -> List<CodeClue> {
  sheet.filter(box => box.is_open()).flat_map(box => {
    options = other_feeds(books, employee, box)
    singles = options.filter(option => box.is_closed_by(option.extra))
    if singles.is_empty() { closing_pair(options, box) } else { singles }
  })
}

// These are in the order of the columns, whichever of the checks is listed first.
fn other_feeds(books: Books, employee: Employee, box: Working) -> List<CodeClue> {
  totals = box.method.totals_by_code(employee, books.year)
  var options = List<CodeClue>()
  for code in books.codes {
    total = totals.get(code) else continue
    for feed in Feed.all {
      extra = feed.applied_to(total) - box.method.rule.feed(code).applied_to(total)
      if extra != 0 {
        options.push(CodeClue { employee: employee.id, box: box.box, code, feed, extra })
      }
    }
  }

  options
}

// Two codes can be wrong together, as dental and vision often are. Almost any two will carry a box
// up to its cap, so a pair only counts if it lands on the draft's figure without the cap's help.
fn closing_pair(options: [CodeClue], box: Working) -> List<CodeClue> {
  needed = box.draft - box.method.excess - box.total
  if not box.is_closed_by(needed) { return [] }
  for i, first in options {
    second = options[i + 1..].first_where(
      it => it.code != first.code and first.extra + it.extra == needed
    ) else continue
    return [first, second]
  }

  []
}
