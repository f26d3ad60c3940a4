// A year from its three files to its two downloads, against a plain model that counts in cents. It
// covers what lies between the proofs: the CSV itself, which column is which, and how they join up.
import random
import ../payroll/basis { Basis }
import ../payroll/cause { Cause }
import ../payroll/corrections { corrected, corrections }
import ../payroll/opening { Opening }
import ../payroll/statement { statements_of }
import ../test_helpers/downloads { rows_in }
import ../test_helpers/drawn_boxes { BoxRule, Cents }
import ../test_helpers/fixtures { company }
import ./joining
import ./reading { read_draft, read_rules, read_stubs }
import ./writing { corrections_csv, statements_csv }

const people: List<Text> = ["ann", "bo", "cy"]
const codes: List<Text> = ["Pay", "401k"]
const boxes: List<Text> = ["1", "12D"]

type Who = Int where 0 <= it < 3

table Timing | iso: Str     | american: Str | status: Str | counts: Bool {
  first_day  | "2026-01-01" | "1/1/2026"    | "Paid"      | true
  last_day   | "2026-12-31" | "12/31/2026"  | ""          | true
  voided     | "2026-06-05" | "6/5/2026"    | "VOID"      | false
  too_early  | "2025-12-31" | "12/31/2025"  | "Paid"      | false
  too_late   | "2027-01-01" | "1/1/2027"    | "paid"      | false
}

table Separator | text: Str {
  comma         | ","
  semicolon     | ";"
  tab           | "\t"
}

data Stub { who: Who, timing: Timing, pay: Cents, deferral: Cents }

// The draft is off by `error`, which she may correct by hand.
data Figure { error: Cents, is_corrected: Bool }
data Drafted { first: Figure, second: Figure }

data Model {
  stubs: List<Stub>,
  first_rule: BoxRule,
  second_rule: BoxRule,
  ann: Drafted,
  bo: Drafted,
  cy: Drafted,
} where stubs.size <= 8

// A Void row that adds up to less than zero would be a reversal, which voids.tests is about.
fn Stub.amounts(self) -> (Int, Int) {
  if @timing == :voided and @pay + @deferral < 0 { (-@pay, -@deferral) } else { (@pay, @deferral) }
}

fn Model.rule(self, box: Int) -> BoxRule { [@first_rule, @second_rule][box] }

fn Model.figure(self, who: Int, box: Int) -> Figure {
  drafted = [@ann, @bo, @cy][who]
  [drafted.first, drafted.second][box]
}

fn Model.right(self, who: Int, box: Int) -> Int {
  rule = @rule(box)
  total = @stubs
    .filter(stub => stub.who == who and stub.timing.counts)
    .sum(stub => stub.pay * rule.pay.sign + stub.deferral * rule.deferral.sign)
  if rule.cap is some(cap) { min(total, cap.abs()) } else { total }
}

fn Model.drafted(self, who: Int, box: Int) -> Int { @right(who, box) + @figure(who, box).error }

fn plainly(cents: Int) -> Text {
  "{if cents < 0 { "-" } else { "" }}{cents.abs() / 100}.{(cents.abs() % 100).zero_pad(2)}"
}

fn as_in_a_report(cents: Int) -> Text {
  unsigned = "${plainly(cents.abs()).with_commas()}"
  if cents < 0 { "\"({unsigned})\"" } else { "\"{unsigned}\"" }
}

data Layout { separator: Separator, is_a_report: Bool, seed: u8 }

fn Layout.amount(self, cents: Int) -> Text {
  if @is_a_report { as_in_a_report(cents) } else { plainly(cents) }
}

// The columns are in any order.
fn Layout.file(self, rows: [List<Text>]) -> Text {
  var order = List.filled_by(rows[0].size, i => i), rng = random.new(@seed)
  rng.shuffle(edit order)
  rows.map(row => order.map(i => row[i]).join(@separator.text)).join("\r\n")
}

fn opening_of(model: Model, layout: Layout) -> Opening {
  // A file has to have a check, so Ann has one that pays nothing.
  var stubs: List<List<Text>> = [
    ["Employee ID", "Paid on", "Status", codes[0], codes[1]],
    ["ann", "2026-03-01", "", "", ""],
  ]

  for stub in model.stubs {
    (pay, deferral) = stub.amounts()
    day = if layout.is_a_report { stub.timing.american } else { stub.timing.iso }
    stubs.push([
      people[stub.who],
      day,
      stub.timing.status,
      layout.amount(pay),
      layout.amount(deferral),
    ])
  }

  var draft: List<List<Text>> = [["Employee ID", "Box 1", "12d"]]
  for who, id in people {
    draft.push([id, layout.amount(model.drafted(who, 0)), layout.amount(model.drafted(who, 1))])
  }

  (first, second) = (model.first_rule, model.second_rule)
  caps = [first.cap, second.cap].map(cap => cap.map(it => layout.amount(it.abs())) else "")
  rules: List<List<Text>> = [
    ["Box 12D Deferrals", "Pay code", "1"],
    [caps[1], "Yearly cap", caps[0]],
    [second.deferral.symbol, codes[1], first.deferral.word],
    [second.pay.word, codes[0], first.pay.symbol],
  ]

  books =
    joining.join("Tiny Co", 2026, read_stubs(layout.file(stubs)), read_draft(layout.file(draft)))
  Opening {
    books,
    open_books: company([]),
    in_force: Basis { rules: read_rules("Pay code,1\nPay,Add") },
    new_rules: read_rules(layout.file(rules)),
  }
}

test "from the files to the downloads, no cent is lost or given to anyone else" (
  model: Model,
  layout: Layout,
) {
  opening = opening_of(model, layout)
  books = opening.books
  var review = opening.review(), to_change = List<Text>(), to_send = List<Text>()
  for who, id in people {
    var sent = List<Text>()
    for column, heading in books.boxes {
      box = boxes.find(heading.id) else panic("the draft has no other box")
      (drafted, right) = (model.drafted(who, box), model.right(who, box))
      is_corrected = drafted != right and model.figure(who, box).is_corrected
      sent.push(plainly(if is_corrected { right } else { drafted }))
      if not is_corrected { continue }

      gap = statements_of(books, review.basis())[who].cells[column].gap()
      by_hand = Cause { kind: :by_hand, changes: [review.basis().slip(id, heading.id, gap)] }
      review.carry_out(:accept(:fault(by_hand)))
      figures = [drafted, right, right - drafted].map(cents => plainly(cents)).join(",")
      to_change.push(
        "{id},{id},{heading.id},{figures},The figure in {id}’s box {heading.id} is wrong"
      )
    }

    to_send.push("{id},{id},{sent.join(",")}")
  }

  statements = statements_of(books, review.basis())
  listed = corrections(books, review, statements)
  expect books.boxes.size == 2
  expect rows_in(corrections_csv(books, review, listed)) == to_change
  expect rows_in(statements_csv(books, statements, corrected)) == to_send
}
