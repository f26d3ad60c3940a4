// A CSV file as rows under headings, whose cells are read as amounts and dates.
import csv
import time { Date }
import unicode
import ../payroll/money { Usd }

const separators: List<csv.Separator> = [',', ';', '\t', '|']

// What's wrong with a file, in a sentence for the person who chose it.
pub data Problem { message: Text }

pub data Row { line: Int, cells: List<Text> }

pub type Sheet { pub readonly headings: List<Text>, pub readonly rows: List<Row> }

// `known_heading` is one that the file has to have.
pub fn read(text: Str, known_heading: Str) -> Sheet {
  var rows = read_rows(text, separator_in(text, known_heading)) catch error {
    fail Problem { message: "That isn’t a CSV file: {error}." }
  }

  if rows.is_empty() { fail Problem { message: "The file is empty." } }
  headings = rows.remove(0).cells
  for i, heading in headings {
    if heading != "" and headings[..i].any(earlier => earlier.equals_no_case_ascii(heading)) {
      fail Problem { message: "There are two columns called “{heading}”." }
    }
  }

  for row in rows { row.check_fits(headings) }
  Sheet { headings, rows }
}

// It's the one that sets the known heading apart, since other headings can mislead a guess. A file
// that lacks the heading is refused, and the guess only helps to say why.
fn separator_in(text: Str, known_heading: Str) -> csv.Separator {
  for separator in separators {
    rows = read_rows(text, separator, most: 1) catch _ { continue }
    if rows.any(row => row.cells.any(it => it.equals_no_case_ascii(known_heading))) {
      return separator
    }
  }

  csv.guess_separator(text)
}

// Spreadsheets leave rows of bare commas at the end, which are skipped.
fn read_rows(text: Str, separator: csv.Separator, most: Int = Int.max_value()) -> List<Row> {
  repaired = csv.repair(text, separator)
  var reader = csv.reader(repaired, separator), rows = List<Row>()
  while rows.size < most and reader.next() {
    // There can be spaces on both sides of a spreadsheet's mark for text.
    cells = reader.row.map(cell => Text(unicode.trim(csv.unescape_formula(unicode.trim(cell)))))
    if cells.any(cell => cell != "") { rows.push(Row { line: reader.line, cells }) }
  }

  rows
}

// A row that's too long or too short has usually slipped sideways, at an amount with a bare comma.
fn Row.check_fits(self, headings: [Text]) {
  if @cells.size != headings.size {
    fail @problem("there are {@cells.size} cells under {headings.size} headings")
  }

  for i, cell in @cells {
    if cell != "" and headings[i] == "" { fail @problem("“{cell}” has no heading above it") }
  }
}

pub fn Sheet.column(self, heading: Str) -> Int? {
  @headings.find_where(it => it.equals_no_case_ascii(heading))
}

pub fn Sheet.required_column(self, heading: Str) -> Int {
  @column(heading) else fail Problem { message: "There’s no column called “{heading}”." }
}

// The columns that have a heading, apart from these.
pub fn Sheet.other_columns(self, known: [Int?]) -> List<Int> {
  claim result == range_list(0, @headings.size).filter(i => @headings[i] != "" and not known.has(i))

  List.filled_by(@headings.size, i => i).filter(i => @headings[i] != "" and not known.has(i))
}

pub fn problem_on(line: Int, what: Str) -> Problem {
  Problem { message: "On line {line}, {what}." }
}

pub fn Row.problem(self, what: Str) -> Problem { problem_on(@line, what) }

// A column that the file doesn't have is blank.
pub fn Row.text(self, column: Int?) -> Str { @cells[column else return ""] }

// A blank cell is zero.
pub fn Row.amount(self, column: Int) -> Usd {
  claim if succeeds {
    @holds(column, result) and @holds(column, 0) == (result == 0)
  }

  cell = @text(column)
  if cell == "" { return 0 }
  money.read(cell) else fail @problem("“{cell}” isn’t an amount in dollars and cents")
}

// The cell has just this amount, to the cent.
pub spec fn Row.holds(self, column: Int, amount: Usd) -> Bool {
  opaque
  cell = @cells.get(column) else return false
  if cell == "" { amount == 0 } else { money.is_written_as(amount, cell) }
}

pub fn Row.date(self, column: Int) -> Date {
  cell = @text(column)
  Date.parse(cell)
    else american_date(cell)
    else fail @problem("“{cell}” isn’t a date such as 2026-12-31 or 12/31/2026")
}

fn american_date(text: Str) -> Date? {
  [month, day, year] = text.split('/').list() else return none
  if year.size != 4 { return none }
  Date.of(try year.to_int(), try month.to_int(), try day.to_int())
}
