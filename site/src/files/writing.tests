import ../payroll/basis { Basis }
import ../payroll/books { Check }
import ../payroll/rules { Cap, Rule }
import ../payroll/statement { statements_of }
import ../sample/larkspur { sample_books, sample_rules }
import ../test_helpers/fixtures { company, person, stub }
import ./joining

fn read_back(books: Books, rules: Rules) -> Books {
  draft = statements_csv(books, statements_of(books, Basis { rules }), cell => cell.draft)
  stubs = reading.read_stubs(stubs_csv(books))
  var read = joining.join(books.company, books.year, stubs, reading.read_draft(draft))

  // A check that's read has its line in the file for an id.
  for edit employee in read.employees {
    for i, edit check in employee.checks { check.id = i }
  }

  read
}

test "the sample's files read back as the sample" {
  expect read_back(sample_books(), sample_rules()) == sample_books()
  expect reading.read_rules(rules_csv(sample_books(), sample_rules())) == sample_rules()
}

test "a name that a spreadsheet would run is marked, and it and a negative figure read back" {
  var books = sample_books()
  books.employees[0].name = "=HYPERLINK(\"x\", \"y\")"
  books.employees[0].draft["1"] = -12.34
  expect stubs_csv(books).contains("'=HYPERLINK")
  expect read_back(books, sample_rules()) == books
}

test "someone who isn't in the draft gets a statement only if there's something on it" {
  stubs = reading.read_stubs("Employee ID,Paid on,Pay\nbo,2026-05-01,0.01\ncy,2027-01-05,5")
  books = joining.join("Tiny Co", 2026, stubs, reading.read_draft("Employee ID,1\nann,"))
  statements = statements_of(books, Basis { rules: reading.read_rules("Pay code,1\nPay,Add") })
  expect statements_csv(books, statements, cell => cell.rebuilt).lines()[1..]
    == ["ann,ann,0.00", "bo,bo,0.01"]
}

test "the rules are downloaded with a code that nobody was paid, and a box that isn't drafted" {
  rules = reading.read_rules("Pay code,1,7\nPay,Add,\nTips,Add,Add\nYearly cap,,900")
  expect reading.read_rules(rules_csv(company([]), rules)) == rules
}

test "a heading with semicolons and line breaks in it doesn't hide the commas" {
  var books = company([person("Ann", [stub(0, "2026-05-01", [("Pay", 1)])], 1, 1)])
  books.codes = [";a\nb;a\nb;", "Pay"]
  expect read_back(books, Rules {}) == books
}

// What might upset a CSV file or a spreadsheet.
table Piece  | text: Str {
  letter     | "é"
  digit      | "7"
  comma      | ","
  semicolon  | ";"
  quote      | "\""
  apostrophe | "'"
  equals     | "="
  minus      | "-"
  line_break | "a\nb"
  semicolons | "a;b\na;b\na;b"
  tabs       | "a\tb\na\tb\na\tb"
  bars       | "a|b\na|b\na|b"
}

type Pieces = List<Piece> where 1 <= it.size <= 5
type Cents = Int where -100_000_000_000 < it < 100_000_000_000

test "no name, id or code moves a cent to another cell" (pieces: Pieces, cents: Cents) {
  (odd, amount) = (pieces.map(piece => piece.text).join(""), Usd.units(cents))
  check = Check { ..stub(0, "2026-05-01", [(odd, amount), ("Pay", 1)]), number: odd }
  var books = company([person(odd, [check], amount, -amount)])
  books.codes = [odd, "Pay"]
  books.employees[0].checks[0].lines.retain(line => line.amount != 0)
  rule = Rule { feeds: Map.of_pairs([(odd, :subtract)]), cap: Cap.of(amount) }
  rules = Rules { boxes: Map.of_pairs([("3", rule)]) }
  expect read_back(books, rules) == books
  expect reading.read_rules(rules_csv(books, rules)) == rules
}

// The books have the first two of these boxes, and the first three of these codes.
const some_boxes: List<Text> = ["1", "3", "12D", "State tax"]
const some_codes: List<Text> = ["Pay", "Life", "401k", "Tips", "Severance"]

data Setting { box: u8, code: u8, feed: Feed, cap: Cents? }

test "any rules read back from their download, whatever the books have" (settings: List<Setting>) {
  var rules = Rules {}
  for setting in settings {
    edit rule = rules.boxes.get_or_insert(some_boxes[setting.box % some_boxes.size], Rule {})
    rule.feeds[some_codes[setting.code % some_codes.size]] = setting.feed
    rule.cap = Cap.of(Usd.units(setting.cap else -1))
  }

  read = reading.read_rules(rules_csv(company([]), rules))
  for box in some_boxes {
    expect read.for_box(box).cap == rules.for_box(box).cap
    for code in some_codes {
      expect read.for_box(box).feed(code) == rules.for_box(box).feed(code)
    }
  }
}
