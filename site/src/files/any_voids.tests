// Rows of any sign and status, against a plain model of how voids cancel them.
import random
import ../payroll/money { Usd }
import ../payroll/rules { Rules }
import ../payroll/wording
import ../warnings/warnings { warnings }
import ./joining
import ./reading { Draft, Stubs, read_stubs }
import ./writing { stubs_csv }

table Payday | date: Str {
  march      | "2026-03-20"
  december   | "2026-12-30"
  january    | "2027-01-05"
}

table Amounts | pay: Usd | tax: Usd {
  wages       | 1500     | 180
  moved       | 40       | -40
  nothing     | 0        | 0
}

table Owner  | id: Str | number: Str {
  ann        | "ann"   | "1"
  ann_again  | "ann"   | "2"
  unnumbered | "ann"   | ""
  bo         | "bo"    | "1"
}

data Drawn { payday: Payday, is_void: Bool, is_negated: Bool }

// Rows come in runs that share a number and a size, so that they often cancel each other.
data Run { owner: Owner, amounts: Amounts, rows: List<Drawn> } where rows.size <= 6
type Runs = List<Run> where it.size <= 3

data Row { id: Text, number: Text, date: Text, is_void: Bool, pay: Usd, tax: Usd }

fn rows_of(runs: [Run]) -> List<Row> {
  runs.flat_map(run => run.rows.map(it => Row {
    id: run.owner.id,
    number: run.owner.number,
    date: it.payday.date,
    is_void: it.is_void,
    pay: if it.is_negated { -run.amounts.pay } else { run.amounts.pay },
    tax: if it.is_negated { -run.amounts.tax } else { run.amounts.tax },
  }))
}

fn Row.negates(self, other: Row) -> Bool {
  (@id, @number, @pay, @tax) == (other.id, other.number, -other.pay, -other.tax)
    and @number != ""
    and (@pay != 0 or @tax != 0)
}

fn Row.reverses(self) -> Bool { @is_void and @pay + @tax < 0 }

fn Row.cells(self) -> Text {
  "{@id},{@number},{@date},{if @is_void { "Void" } else { "Paid" }},{@pay},{@tax}"
}

// The checks that the rows should come to, or none if the file should be refused.
fn modelled(rows: [Row]) -> List<Text>? {
  var waiting =
    rows.filter(row => not row.reverses()).sorted_by(it => (not it.is_void, it.date[..]))
  var reversed = List<Row>()
  for reversal in rows.filter(row => row.reverses()) {
    original = waiting.remove(try waiting.find_where(row => reversal.negates(row)))
    reversed.push(Row { ..original, is_void: true })
  }

  var paid = waiting.filter(row => not row.is_void), checks = List<Row>()
  for voided in (reversed + waiting.filter(row => row.is_void)).sorted_by(it => it.date[..]) {
    checks.push(match paid.find_where(row => voided.negates(row)) {
      some(at) => Row { ..paid.remove(at), is_void: true }
      none => voided
    })
  }

  checks.extend(paid)
  if checks.any(it => it.number != "" and checks.count(other => other == it) > 1) { return none }
  checks.map(check => check.cells()).sorted()
}

// A file has to have a check, so it starts with one of Cy's.
fn file_of(rows: [Row]) -> Text {
  "Employee ID,Check,Paid on,Status,Pay,Tax\ncy,,2026-01-02,,1,\n"
    + rows.map(row => row.cells()).join("\n")
}

fn checks_in(stubs: Stubs) -> List<Text> {
  stubs.employees
    .filter(employee => employee.id != "cy")
    .flat_map(employee => employee.checks.map(check => Row {
      id: employee.id,
      number: check.number,
      date: "{check.paid_on}",
      is_void: check.is_void,
      pay: check.amount_of("Pay"),
      tax: check.amount_of("Tax"),
    }))
    .map(check => check.cells())
    .sorted()
}

fn expect_as_modelled(rows: [Row], expected: List<Text>?) {
  stubs = read_stubs(file_of(rows)) catch _ {
    expect expected is none
    return
  }

  expect checks_in(stubs) == expected
  books = joining.join("Tiny Co", 2026, stubs, Draft { boxes: [], employees: [] })
  expect checks_in(read_stubs(stubs_csv(books))) == expected
}

test "in any order, and again from their download, rows come to the checks that they should" (
  runs: Runs,
  seed: u8,
) {
  var rows = rows_of(runs), rng = random.new(seed)
  expected = modelled(rows)
  expect_as_modelled(rows, expected)
  rng.shuffle(edit rows)
  expect_as_modelled(rows, expected)
}

test "so does every file of up to four rows that share a number and a size" {
  set_time_limit(120s)
  amounts = each(Amounts.wages, Amounts.moved)
  kinds = List.filled_by(8, i => Drawn {
    payday: if i < 4 { :december } else { :january },
    is_void: i % 4 < 2,
    is_negated: i % 2 == 0,
  })

  for size in 1..=4 {
    for choice in 0..kinds.size.pow(size) {
      drawn = List.filled_by(size, i => kinds[choice / kinds.size.pow(i) % kinds.size])
      rows = rows_of([Run { owner: :ann, amounts, rows: drawn }])
      expect_as_modelled(rows, modelled(rows))
    }
  }
}

// This goes by the Void rows in the file, whatever they were taken to cancel.
test "she's told of just the checks that count although a Void row has their number" (
  runs: Runs,
  seed: u8,
) {
  var rows = rows_of(runs), rng = random.new(seed)
  rng.shuffle(edit rows)
  checks = modelled(rows) else return
  due = checks
    .map(check => check.split(',').list().map(cell => Text(cell)))
    .filter(cells => cells[1] != "" and cells[2].starts_with("2026") and cells[3] == "Paid")
    .filter(cells => rows.any(it => it.is_void and it.id == cells[0] and it.number == cells[1]))
    .sorted_by(cells => [cells[0], cells[2], cells[1]].list())
    .map(cells => "{cells[1]} ({cells[0]})")

  books =
    joining.join("Tiny Co", 2026, read_stubs(file_of(rows)), Draft { boxes: [], employees: [] })
  told = warnings(books, Rules {})
    .filter_map(it => it.strip_prefix("Checks that still count, though also listed as Void: "))
  expect told.join("") == if due.is_empty() { "" } else { "{wording.listed(due)}." }
}
