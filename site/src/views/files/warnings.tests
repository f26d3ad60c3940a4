// What the Files screen says of mistakes that don't stop a year from opening.
import test_tabs { BrowserTab, css, open_tab }
import /site/src/test_helpers/downloads { downloaded }
import /site/src/test_helpers/steps { choose_files, give, rows }

with test_tabs

const rules = "Pay code,1,2,9\nPay,Add,,\nTax,,Add,\nDues,,,"

fn warnings(tab: BrowserTab) -> List<Text> { tab.texts(css(".alert")) }

test "all eight warnings can show at once, in their order" {
  stubs = """
    Employee ID,Name,Check,Paid on,Status,Pay,Prize
    E1,Ann,101,2026-03-06,Paid,1000.10,25.00
    E1,Ann,101,2026-03-09,Void,,
    E2,Bob,201,2026-03-06,Paid,900.15,
    """
  draft = "Employee ID,Name,1,2\nE1,Amy,1000.10,\nE3,Cy,50.00,"
  expect warnings(choose_files(stubs, draft, rules: "Pay code,1,9\nPay,Add,\nTips,Add,Add")) == [
    "Paid, but not in the draft: Bob.",
    "In the draft, but not paid in 2026: Cy.",
    "IDs with different names: E1 (Amy / Ann).",
    "Boxes that have no rule: 2.",
    "Boxes in the rules, but not in the draft: 9.",
    "Codes in the rules, but not on the stubs: Tips.",
    "Checks that still count, though also listed as Void: 101 (Amy).",
    "Pay codes that feed no box: Prize $25.00.",
  ]
}

const stubs_with_severance = """
  Employee ID,Name,Check,Paid on,Status,Pay,Tax,Severance,Dues,Prize
  E1,Ann,101,2026-03-06,Paid,2000.00,240.00,,,
  E2,Bo,201,2026-03-06,Paid,,,,15.50,
  E1,Ann,102,2026-03-20,Paid,,,5000.00,20.00,
  E1,Ann,103,2026-04-03,Void,,,,,70.00
  E1,Ann,104,2027-01-05,Paid,,,,,90.00
  """

const ann_and_bo = "Employee ID,Name,1,2\nE1,Ann,2000.00,240.00\nE2,Bo,,"
const severance_and_dues = "Pay codes that feed no box: Severance $5,000.00 and Dues $35.50."

test "she's told of pay that feeds no box, and the year opens as it would have" {
  tab = choose_files(stubs_with_severance, ann_and_bo, rules: rules)
  expect warnings(tab) == [severance_and_dues]
  tab.click("Check this year")
  expect rows(tab, "Statements") == [["Ann", "Matches", "Matches"], ["Bo", "Matches", "Matches"]]
}

test "a code is only fed by a box that the draft has" {
  tab = choose_files(stubs_with_severance, ann_and_bo, rules: rules)
  give(tab, "rules", "{rules}\nSeverance,Add,,")
  expect warnings(tab) == ["Pay codes that feed no box: Dues $35.50."]
  give(tab, "rules", "{rules}\nSeverance,,,Add")
  expect warnings(tab) == ["Boxes in the rules, but not in the draft: 9.", severance_and_dues]
}

test "every code that feeds no box is named, however many there are" {
  stubs = "Employee ID,Paid on,Pay,Tax,H,G,F,E,D,C,B,A\nE1,2026-03-06,2000,240,1,2,3,4,5,6,7,-8"
  expect warnings(choose_files(stubs, "Employee ID,1,2\nE1,2000,240", rules: rules)) == [
    "Pay codes that feed no box: H $1.00, G $2.00, F $3.00, E $4.00, D $5.00, C $6.00, B $7.00 and A −$8.00.",
  ]
}

// The sample pays mileage, which belongs in no box.
const sample_mileage = "Pay codes that feed no box: Mileage $1,364.40."

test "whichever part of the year is new, she's told before it's opened" {
  set_time_limit(120s)
  tab = open_tab("/files")
  part = each("stubs", "draft", "rules")
  give(tab, part, downloaded(tab, "Download the {part}"))
  expect warnings(tab) == [sample_mileage]
  give(tab, if part == "draft" { "rules" } else { "draft" }, "Wrong heading")
  expect warnings(tab) == []
}

test "she's told as she types another tax year, since her next click may open it" {
  tab = choose_files(stubs_with_severance, ann_and_bo, rules: rules)
  tab.click("Check this year")
  tab.click("Files")
  tab.type("Tax year", "20")
  expect tab.value("Tax year") == "20" and warnings(tab) == []
  tab.type("Tax year", "2027")
  expect warnings(tab)
    == ["In the draft, but not paid in 2027: Bo.", "Pay codes that feed no box: Prize $90.00."]
}

test "a tax year that's left half typed is turned down, and the field shows the one in use" {
  tab = open_tab("/files")
  tab.type("Tax year", "20")
  tab.click("Company")
  expect tab.screen().contains("isn't valid") and tab.attribute("Tax year", "placeholder") == "2026"
}

test "a tax year that's left blank goes back to the one in use" {
  tab = open_tab("/files")
  tab.type("Tax year", "")
  tab.press("enter")
  expect tab.value("Tax year") == "2026"
}

test "she's told before the sample is opened too" {
  tab = choose_files(stubs_with_severance, ann_and_bo, rules: rules)
  tab.click("Start over with the sample")
  expect tab.has_text(css("dialog"), sample_mileage)
}

// E1 has checks 101 and 103, under these names.
fn stubs_naming(first: Str, second: Str) -> Text {
  "Employee ID,Name,Check,Paid on,Status,Pay,Tax\n"
    + "E1,\"{first}\",101,2026-03-06,Paid,2000.00,240.00\n"
    + "E1,\"{second}\",103,2026-03-20,Paid,1500.00,180.00"
}

fn draft_naming(name: Str) -> Text { "Employee ID,Name,1,2\nE1,\"{name}\",2000.00,240.00" }

const ann_or_bob = "IDs with different names: E1 (Ann / Bob)."

test "she's told of an ID with two names, and the year opens as it would have" {
  (first, second, drafted) =
    each(("Ann", "Bob", "Ann"), ("Bob", "Ann", "Ann"), ("Ann", "Ann", "Bob"))
  tab = choose_files(stubs_naming(first, second), draft_naming(drafted), rules: rules)
  expect warnings(tab) == [ann_or_bob]
  tab.click("Check this year")
  expect rows(tab, "Statements") == [[drafted, "−1,500.00", "−180.00"]]
}

test "a name that's blank, or only written another way, isn't a second name" {
  tab = choose_files(stubs_naming("Ann Lee", ""), draft_naming("LEE, Ann"), rules: rules)
  expect warnings(tab) == []
  give(tab, "draft", draft_naming("Ann Leigh"))
  expect warnings(tab) == ["IDs with different names: E1 (Ann Lee / Ann Leigh)."]
  give(tab, "rules", "Wrong heading")
  expect warnings(tab) == []
}

test "a saved year remembers its stubs' names, so a mended draft alone ends the warning" {
  tab = choose_files(stubs_naming("Ann", "Ann"), draft_naming("Bob"), rules: rules)
  tab.click("Check this year")
  tab.reload()
  tab.click("Files")
  give(tab, "rules", rules)
  expect warnings(tab) == [ann_or_bob]
  give(tab, "draft", draft_naming("Ann"))
  expect warnings(tab) == []
}

const check_101 = "E1,Ann,101,2026-03-06,Paid,1000.00"
const still_counts = "Checks that still count, though also listed as Void:"

// Ann has check 100 and these rows, and the draft counts her 101.
fn choose_rows(more: [Text]) -> BrowserTab {
  lines: List<Text> = ["E1,Ann,100,2026-02-06,Paid,500.10", "E2,Bob,200,2026-02-06,Paid,9"] + more
  in_order = each(lines, lines.reversed()).join("\n")
  choose_files(
    "Employee ID,Name,Check,Paid on,Status,Pay\n{in_order}",
    "Employee ID,Name,1\nE1,Ann,1500.10\nE2,Bob,9",
  )
}

test "she's told of a check that its Void row doesn't cancel, which still counts" {
  set_time_limit(120s)
  tab = choose_rows([check_101, "E1,Ann,101,2026-03-10,Void,{each("", "1000.00")}"])
  expect warnings(tab) == ["{still_counts} 101 (Ann)."]
  tab.click("Check this year")
  expect rows(tab, "Statements") == [["Ann", "Matches"], ["Bob", "Matches"]]

  // The saved stubs stand in when only a draft is chosen.
  tab.reload()
  tab.click("Files")
  give(tab, "draft", "Employee ID,Name,1\nE1,Ann,500.10\nE2,Bob,9")
  expect warnings(tab) == ["{still_counts} 101 (Ann)."]
}

test "every such check is named, by ID and then by pay date" {
  checks = ["E2,Bob,7,2026-01-09", "E2,Bob,6,2026-05-01"].map(it => Text(it))
    + [4, 3, 2, 1].map(number => "E1,Ann,{number},2026-0{9 - number}-01")
  expect warnings(choose_rows(checks.flat_map(it => ["{it},Paid,10", "{it},Void,"])))
    == ["{still_counts} 4 (Ann), 3 (Ann), 2 (Ann), 1 (Ann), 7 (Bob) and 6 (Bob)."]
}

test "those IDs go a character at a time, whatever their case, and tell namesakes apart" {
  people = ["E3,Ann", "e2,Ann", "E10,Bob"]
  checks = people.map(who => "{who},7,2026-03-06,Paid,100.10\n{who},7,2026-03-09,Void,")
  tab = choose_files(
    "Employee ID,Name,Check,Paid on,Status,Pay\n{checks.join("\n")}",
    "Employee ID,Name,1\n{people.map(who => "{who},100.10").join("\n")}",
  )

  expect warnings(tab) == ["{still_counts} 7 (Bob), 7 (Ann (e2)) and 7 (Ann (E3))."]
}

test "nothing is said if the Void row cancels it or isn't its own, or it's another year's" {
  set_time_limit(120s)
  (paid, voided) = each(
    (check_101, "E1,Ann,101,2026-03-10,Void,-1000.00"),
    (check_101, "E2,Bob,101,2026-03-10,Void,1000.00"),
    ("E1,Ann,,2026-03-06,Paid,1000.00", "E1,Ann,,2026-03-10,Void,1000.00"),
    ("E1,Ann,101,2027-03-06,Paid,1000.00", "E1,Ann,101,2026-03-10,Void,1000.00"),
  )
  expect warnings(choose_rows([paid, voided])) == []
}
