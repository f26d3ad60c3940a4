import ../files/joining { join }
import ../files/reading { read_draft, read_rules, read_stubs }
import ../payroll/money { Usd }
import ../payroll/rules { Feed, Rule }
import ../test_helpers/fixtures { company, lopsided_books, person, stub }

test "files that don't fit each other are warned of" {
  expect warnings(lopsided_books(), read_rules("Pay code,1,9\nPay,+,+\nTips,+,")) == [
    "Paid, but not in the draft: Bo.",
    "In the draft, but not paid in 2026: 3.",
    "Boxes that have no rule: 2.",
    "Boxes in the rules, but not in the draft: 9.",
    "Codes in the rules, but not on the stubs: Tips.",
  ]
}

test "a check that a Void row negates counts for nothing, and needs no warning" {
  (pay, tax) = (Usd(each(-2..=2)), Usd(each(-2..=2)))
  rows = ["1,Ann,7,2026-05-01,Paid,{pay},{tax}", "1,Ann,7,2026-05-04,Void,{-pay},{-tax}"]
  stubs = read_stubs(
    "Employee ID,Name,Check,Paid on,Status,Pay,Tax\n1,Ann,6,2026-04-01,Paid,9,1\n"
      + each(rows.list(), rows.reversed()).join("\n")
  )

  books = join("Tiny Co", 2026, stubs, read_draft("Employee ID,1,2\n1,9,1"))
  rules = read_rules("Pay code,1,2\nPay,+,\nTax,,+")
  figures = ["1", "2"].map(box => rules.for_box(box).rebuild(books.employees[0].checks, 2026))
  expect figures == [9, 1]

  // Rows whose amounts are all zero don't negate each other.
  still_counts: List<Text> = ["Checks that still count, though also listed as Void: 7 (Ann)."]
  expect warnings(books, rules) == if pay == 0 and tax == 0 { still_counts } else { [] }
}

type Cents = Int where -2 <= it <= 2
data Stub { is_anns: Bool, is_void: Bool, is_late: Bool, tips: Cents, dues: Cents }

// The draft has boxes 1 and 2, and lacks box 9.
data Feeding { in_1: Feed?, in_2: Feed?, in_9: Feed? }

test "she's told of just the codes that are paid in the year and move no box" (
  stubs: List<Stub>,
  tips: Feeding,
  dues: Feeding,
) {
  var books = company(["Ann", "Bo"].map(name => person(name, [], 0, 0))), rules = Rules {}
  books.codes = ["Tips", "Dues"]
  books.boxes[1].id = "2"
  for id, it in stubs {
    lines: List<(Text, Usd)> = [("Tips", Usd.units(it.tips)), ("Dues", Usd.units(it.dues))]
    paid = if it.is_late { "2027-01-01" } else { "2026-12-31" }
    check = stub(id, paid, lines.filter(line => line.1 != 0), is_void: it.is_void)
    books.employees[Int(it.is_anns)].checks.push(check)
  }

  var lost = List<Text>()
  for (code, feeding) in [("Tips", tips), ("Dues", dues)] {
    for (box, way) in [("1", feeding.in_1), ("2", feeding.in_2), ("9", feeding.in_9)] {
      if way is some(feed) { rules.boxes.get_or_insert(box, Rule {}).feeds[code] = feed }
    }

    dollar = [stub(0, "2026-05-01", [(code, 1)])]
    moves_a_box = ["1", "2"].any(box => rules.for_box(box).rebuild(dollar, 2026) != 0)
    counted = stubs.filter(it => not it.is_void and not it.is_late)
    amounts = counted.map(it => if code == "Tips" { it.tips } else { it.dues })
    if not moves_a_box and amounts.any(cents => cents != 0) {
      lost.push("{code} {money.dollars(Usd.units(amounts.sum()))}")
    }
  }

  told = warnings(books, rules).filter_map(it => it.strip_prefix("Pay codes that feed no box: "))
  expect told.join("") == if lost.is_empty() { "" } else { "{lost.join(" and ")}." }
}
