import ../test_helpers/fixtures { day }

fn stubs_problem(rows: Str) -> Text {
  _ = read_stubs("Employee ID,Check,Paid on,Status,Pay\n{rows}") catch problem {
    return problem.message
  }

  "none"
}

test "stubs are read as a spreadsheet saves them" {
  stubs = read_stubs(
    "\u{feff}employee id,Name,Check,Work through,Paid On,Status,Pay,401k,\r\n"
      + "7,\"Lee, Ann\",101,12/27/2025,1/2/2026,Paid,\"$1,200.50\",60,\r\n"
      + "8,,,,2026-03-01,VOID,(5),5,\r\n"
      + "7,\"Lee, Ann\",102,,2026-02-01,,1,,\r\n,,,,,,,,\r\n"
  )

  expect stubs.codes == ["Pay", "401k"]
  expect stubs.employees.map(it => (it.name, it.checks.size)) == [("Lee, Ann", 2), ("8", 1)]
  expect stubs.employees[0].checks[0] == Check {
    id: 2,
    number: "101",
    worked_through: day("2025-12-27"),
    paid_on: day("2026-01-02"),
    lines: [Line { code: "Pay", amount: 1200.50 }, Line { code: "401k", amount: 60 }],
  }

  voided = stubs.employees[1].checks[0]
  expect voided.is_void
    and voided.worked_through == voided.paid_on
    and voided.amount_of("Pay") == -5
}

test "a stub that can't be trusted is refused, with its line" {
  expect stubs_problem("7,1,2026-01-02,,1.005")
    == "On line 2, “1.005” isn’t an amount in dollars and cents."
  expect stubs_problem("7,1,2026-01-02,,1,200.00")
    == "On line 2, there are 6 cells under 5 headings."
  expect stubs_problem("7,1,1/2/26,,1").starts_with("On line 2, “1/2/26” isn’t a date")
  expect stubs_problem("7,1,2026-02-30,,1").starts_with("On line 2, “2026-02-30” isn’t a date")
  expect stubs_problem("7,1,2026-01-02,Stopped,1").contains("“Stopped” isn’t Paid, Void or blank")
  expect stubs_problem(",1,2026-01-02,,1") == "On line 2, the employee’s ID is blank."
  expect stubs_problem("").starts_with("There has to be at least one check")
  expect stubs_problem("7,\"1").starts_with("That isn’t a CSV file")
}

test "a check that's listed twice is refused, but its reissue or adjustment isn't" {
  expect stubs_problem("7,1,2026-01-02,,5\n\n7,1,2026-01-02,,5")
    == "On line 4, check 1 is listed a second time."
  expect stubs_problem("7,1,2026-01-02,void,5\n7,1,2026-01-02,,5\n7,1,2026-01-02,,-5") == "none"
}

test "of several checks that are listed twice, the first in the file is named" {
  expect stubs_problem("7,1,2026-01-02,,5\n8,2,2026-01-02,,5\n8,2,2026-01-02,,5\n7,1,2026-01-02,,5")
    == "On line 4, check 2 is listed a second time."
}

test "a draft's boxes are known by their numbers" {
  draft = read_draft("Employee ID,Box 1 Wages,12d,State tax\n7,100.01,,3")
  expect draft.boxes.map(box => (box.id, box.title))
    == [("1", "Wages"), ("12D", ""), ("State tax", "")]
  expect draft.employees[0].draft.values() == [100.01, 0, 3]
  expect read_draft("Employee ID,\"Box 1\nWages\"\n7,1").boxes == [Box { id: "1", title: "Wages" }]
  expect read_draft("Employee ID,Box 1,1 Wages\n7,1,1") fails Problem {
    message: "There are two columns for box 1.",
  }

  expect read_draft("Employee ID,1\n7,1\n7,2") fails Problem {
    message: "On line 3, 7 has a second statement.",
  }

  expect read_draft("Name,1\nAnn,1") fails Problem {
    message: "There’s no column called “Employee ID”.",
  }
}

test "a spreadsheet's mark for text is dropped with the spaces after it" {
  draft = read_draft("Employee ID,' 1\n' 7,5")
  expect draft.boxes[0].id == "1" and draft.employees[0].id == "7"
}

test "rules are read from words or signs" {
  rules = read_rules("Pay code,1,Box 3\nPay,Add,+\n401k,-,\nyearly cap,,\"5,000\"")
  expect rules.for_box("1") == Rule { feeds: Map.of_pairs([("Pay", :add), ("401k", :subtract)]) }
  expect rules.for_box("3") == Rule { feeds: Map.of_pairs([("Pay", :add)]), cap: 5000 }
  expect read_rules("Pay code,1\nPay,yes") fails Problem {
    message: "On line 2, “yes” isn’t Add, Subtract or blank.",
  }

  expect read_rules("Pay code,1\nPay,+\nPay,-") fails Problem {
    message: "On line 3, “Pay” has a second row.",
  }

  expect read_rules("Pay code,1\nYearly cap,-1") fails Problem {
    message: "On line 2, a cap is negative.",
  }
}

test "no heading or cell makes a reader panic" (heading: Text, cell: Text) {
  _ = read_stubs("Employee ID,Paid on,{heading}\n7,{cell},{cell}") catch _ {}
  _ = read_draft("Employee ID,{heading},Box {heading}\n7,{cell},1") catch _ {}
  _ = read_rules("Pay code,{heading}\n{cell},{cell}") catch _ {}
}

test "whatever marks and spaces a cell has, no box or employee gets a space around its id" {
  pieces: List<Text> = ["", "'", " ", "\t", "=", "1", "Box "]
  cell = "\"{each(pieces)}{each(pieces)}{each(pieces)}7 \""
  draft = read_draft("Employee ID,{cell}\n{cell},5")
  for id in [draft.boxes[0].id, draft.employees[0].id] { expect id != "" and id == id.trim() }
}
