// The totals from the three files to their download, against a plain model that counts in cents and
// posts the checks one at a time, in the order that they were paid.
import random
import ../payroll/money { Usd }
import ../payroll/totals { totals_of }
import ../test_helpers/downloads { rows_in }
import ../test_helpers/drawn_boxes { BoxRule, Cents }
import ./joining
import ./reading { read_draft, read_rules, read_stubs }
import ./writing { totals_csv }

type Who = ann | bo | cy

table Payday  | date: Str    | quarter: Int? {
  year_before | "2025-12-31" | none
  first_of_q1 | "2026-01-01" | 0
  last_of_q1  | "2026-03-31" | 0
  first_of_q2 | "2026-04-01" | 1
  last_of_q2  | "2026-06-30" | 1
  first_of_q3 | "2026-07-01" | 2
  last_of_q3  | "2026-09-30" | 2
  first_of_q4 | "2026-10-01" | 3
  last_of_q4  | "2026-12-31" | 3
  year_after  | "2027-01-01" | none
}

data Stub { payday: Payday, pay: Cents, deferral: Cents }
type Stubs = List<Stub> where 2 <= it.size <= 6

// It stays Paid in the file, and has a Void row that negates it.
data Voided { who: Who, stub: Stub, on: Payday }

data Drafted { first: Cents, second: Cents }

// Cy is never in the draft, and the draft's third statement is for Di, who has no stubs.
data Model {
  ann: Stubs,
  bo: Stubs,
  cy: Stubs,
  voided: List<Voided>,
  cap: Cents,
  second_rule: BoxRule,
  draft: (Drafted, Drafted, Drafted),
} where voided.size <= 3

fn Model.stubs_of(self, who: Who) -> Stubs { [@ann, @bo, @cy][Int(who)] }

// The first box always has pay and a cap, so that most runs reach one.
fn Model.first_rule(self) -> BoxRule { BoxRule { pay: :added, deferral: :subtracted, cap: @cap } }

fn Model.statements(self) -> List<(Text, Drafted)> {
  [("ann", @draft.0), ("bo", @draft.1), ("di", @draft.2)]
}

fn Model.quarters(self, rule: BoxRule) -> List<Int> {
  var quarters = List.filled(4, 0)
  for who in Who.all {
    var earned = 0, in_box = 0
    for stub in @stubs_of(who).sorted_by(it => it.payday.date) {
      quarter = stub.payday.quarter else continue
      earned += stub.pay * rule.pay.sign + stub.deferral * rule.deferral.sign
      now = if rule.cap is some(cap) and earned > cap.abs() { cap.abs() } else { earned }
      quarters[quarter] += now - in_box
      in_box = now
    }
  }

  quarters
}

fn written(cents: [Int]) -> Text { cents.map(it => "{Usd.units(it)}").join(",") }

fn expected_row(box: Str, quarters: List<Int>, draft: Int) -> Text {
  "{box},{written(quarters + [quarters.sum(), draft, draft - quarters.sum()])}"
}

fn shuffled(heading: Str, take rows: List<Text>, seed: u8) -> Text {
  var rng = random.new(seed)
  rng.shuffle(edit rows)
  "{heading}\n{rows.join("\n")}"
}

fn downloaded(model: Model, seed: u8) -> List<Text> {
  var stubs = Who.all.flat_map(who => {
    model.stubs_of(who).map(it => "{who.name},,{it.payday.date},,{written([it.pay, it.deferral])}")
  })

  for number, voided in model.voided {
    (check, stub) = ("{voided.who.name},{number}", voided.stub)
    stubs.push("{check},{stub.payday.date},Paid,{written([stub.pay, stub.deferral])}")
    stubs.push("{check},{voided.on.date},Void,{written([-stub.pay, -stub.deferral])}")
  }

  draft = model.statements().map(((id, it)) => "{id},{written([it.first, it.second])}")
  (first, second) = (model.first_rule(), model.second_rule)
  caps = [second.cap, first.cap].map(cap => cap.map(it => written([it.abs()])) else "")
  rules: List<Text> = [
    "Pay,{second.pay.word},{first.pay.word}",
    "401k,{second.deferral.word},{first.deferral.word}",
    "Yearly cap,{caps.join(",")}",
  ]

  books = joining.join(
    "Tiny Co",
    2026,
    read_stubs(shuffled("Employee ID,Check,Paid on,Status,Pay,401k", stubs, seed)),
    read_draft(shuffled("Employee ID,3,12D", draft, seed)),
  )

  file = totals_csv(totals_of(books, read_rules(shuffled("Pay code,12D,3", rules, seed))))
  rows_in(file)
}

test "whatever the order of the files' rows, the totals are the model's, to the cent" (
  model: Model,
  seed: u8,
) {
  drafted = model.statements().map(it => it.1)
  expect downloaded(model, seed) == [
    expected_row("3", model.quarters(model.first_rule()), drafted.sum(it => Int(it.first))),
    expected_row("12D", model.quarters(model.second_rule), drafted.sum(it => Int(it.second))),
  ]
}
