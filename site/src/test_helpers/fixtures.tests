// Short ways to write books in tests, and to search them. The tax year is always 2026.
import time { Date }
import ../files/joining { join }
import ../files/reading { read_draft, read_stubs }
import ../payroll/basis { Basis }
import ../payroll/books { Books, Box, Check, Employee, Line }
import ../payroll/money { Usd }
import ../payroll/rules { Rule, Rules }
import ../payroll/statement { statements_of }
import ../search/causes { find_causes }
import ../search/finding { Finding, Inquiry }

pub fn day(text: Str) -> Date { Date.parse(text) else panic("that isn't a date") }

// A check for work that ended on the day it was paid, unless `worked` says otherwise.
pub fn stub(
  id: Int,
  paid: Str,
  lines: [(Text, Usd)],
  worked: Str? = none,
  is_void: Bool = false,
) -> Check {
  Check {
    id,
    number: "{id}",
    worked_through: day(worked else paid),
    paid_on: day(paid),
    is_void,
    lines: lines.map(((code, amount)) => Line { code, amount }),
  }
}

pub fn wages_rule() -> Rule {
  Rule { feeds: Map.of_pairs([("Pay", :add), ("Life", :add), ("401k", :subtract)]) }
}

// Box 1 is wages after the 401(k), and box 3 is wages before it, up to a cap of 5,000.
pub fn plain_basis() -> Basis {
  capped = Rule { feeds: Map.of_pairs([("Pay", :add), ("Life", :add)]), cap: 5000 }
  Basis { rules: Rules { boxes: Map.of_pairs([("1", wages_rule()), ("3", capped)]) } }
}

pub fn person(name: Str, checks: List<Check>, box_1: Usd, box_3: Usd) -> Employee {
  Employee { id: name, name, checks, draft: Map.of_pairs([("1", box_1), ("3", box_3)]) }
}

pub fn company(employees: List<Employee>) -> Books {
  Books {
    company: "Tiny Co",
    year: 2026,
    codes: ["Pay", "Life", "401k"],
    boxes: [Box { id: "1", title: "Wages" }, Box { id: "3", title: "Capped wages" }],
    employees,
  }
}

pub const lopsided_stubs =
  "Employee ID,Name,Paid on,Pay\n1,Ann,2026-05-01,10\n2,Bo,2026-06-01,20\n2,Bo,2027-01-02,5"

// Ann is in both files, Bo only in the stubs, and employee 3 only in the draft.
pub fn lopsided_books() -> Books {
  join("Tiny Co", 2026, read_stubs(lopsided_stubs), read_draft("Employee ID,1,2\n1,10,0\n3,30,0"))
}

pub fn findings_in(books: Books, basis: Basis) -> List<Finding> {
  statements = statements_of(books, basis)
  find_causes(Inquiry { books, basis, statements })
}
