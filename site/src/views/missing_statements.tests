// Someone who's paid, and whose statement is absent or all zeros.
import test_tabs { BrowserTab, css }
import ../test_helpers/downloads { cells_in, downloaded, whys }
import ../test_helpers/revised_year { revise }
import ../test_helpers/saved_years { open_saved }
import ../test_helpers/steps { accept, cards, check_either_way }

with test_tabs

const stubs = """
  Employee ID,Name,Check,Work through,Paid on,Pay,Tax
  E1,Ann,101,,2026-03-06,1000.10,100.01
  E2,Bob,201,,2026-03-06,900.15,90.02
  E2,Bob,202,,2026-06-19,700.25,70.03
  """

const rules = "Pay code,1,2\nPay,Add,\nTax,,Add"
const ann_alone = "Employee ID,Name,1,2\nE1,Ann,1000.10,100.01"
const bobs_cause = "Bob was left out of the draft"

fn corrected_statements(tab: BrowserTab) -> List<List<Text>> {
  tab.click("Corrections")
  cells_in(downloaded(tab, "Corrected statements"))
}

test "someone who's missing from the draft has one cause, and then a whole statement" {
  set_time_limit(120s)
  tab = check_either_way(stubs, each(ann_alone, "{ann_alone}\nE2,Bob,0.00,"), rules: rules)
  expect cards(tab) == ["{bobs_cause}: Fixes 1, Breaks 0"]
  accept(tab, bobs_cause)
  tab.reload()
  expect corrected_statements(tab)
    == [["E1", "Ann", "1000.10", "100.01"], ["E2", "Bob", "1600.40", "160.05"]]
  expect whys(tab) == ["Bob 1: {bobs_cause}", "Bob 2: {bobs_cause}"]
}

test "his corrections are missed by a draft that still lacks him, and made by one that has him" {
  set_time_limit(120s)
  tab = check_either_way(stubs, ann_alone, rules: rules)
  accept(tab, bobs_cause)
  expect revise(tab, ann_alone) == ["Bob 1 Missed", "Bob 2 Missed"]
  expect whys(tab) == ["Bob 1: {bobs_cause}", "Bob 2: {bobs_cause}"]
  expect revise(tab, "{ann_alone}\nE2,Bob,1600.40,160.05") == ["Bob 1 Made", "Bob 2 Made"]
}

test "each has a cause of their own, and a check that fits is still offered" {
  set_time_limit(120s)
  with_cy = "{stubs}\nE3,Cy,301,2025-12-26,2026-01-02,300.45,30.05"
  expect cards(check_either_way(with_cy, ann_alone, rules: rules)) == [
    "{bobs_cause}: Fixes 1, Breaks 0",
    "Cy was left out of the draft: Fixes 1, Breaks 0",
    "Pay dated Jan 2, 2026 was left out of 2026: Fixes 1, Breaks 0",
  ]
}

test "a pay code that the draft got wrong for the others isn't among his reasons" {
  set_time_limit(120s)
  tab = check_either_way(stubs, ann_alone.replace("100.01", "0.00"), rules: rules)
  accept(tab, "Tax is ignored in box 2", blame: "The draft")
  accept(tab, bobs_cause)
  expect whys(tab)
    == ["Ann 2: Tax is ignored in box 2", "Bob 1: {bobs_cause}", "Bob 2: {bobs_cause}"]
}

test "one box that's corrected by hand gives him half a statement, until his cause is accepted" {
  set_time_limit(120s)
  tab = check_either_way(stubs, ann_alone, rules: rules)
  tab.visit("/employees?id=E2&box=1")
  tab.click("Correct it by hand")
  tab.click("Accept")
  expect corrected_statements(tab)[1] == ["E2", "Bob", "1600.40", "0.00"]

  tab.click("Statements")
  expect tab.texts(css(".cause .eyebrow, .cause h3"))[..2] == ["Missing statement", bobs_cause]
  tab.click("Review: {bobs_cause}")
  expect tab.is_visible("Their statement is absent or all zeros, so none of their pay is on it.")
  tab.click("Accept")
  expect corrected_statements(tab)[1] == ["E2", "Bob", "1600.40", "160.05"]
  expect whys(tab)
    == ["Bob 1: The figure in Bob’s box 1 is wrong; {bobs_cause}", "Bob 2: {bobs_cause}"]
}

const saved_with_his_cause =
  `{"books":{"company":"Tiny Co","year":2026,"codes":["Pay"],"boxes":[{"id":"1","title":""}],`
    + `"employees":[{"id":"E2","name":"Bob","checks":[`
    + `{"id":2,"number":"201","worked_through":"2026-03-06","paid_on":"2026-03-06",`
    + `"is_void":false,"lines":[{"code":"Pay","amount":900.15}]}],"draft":{}}]},`
    + `"review":{"supplied_rules":{"boxes":{"1":{"feeds":{"Pay":"add"}}}},"entries":[`
    + `{"fault":{"kind":"left_out_of_draft","changes":[{"recount":["E2",2,"left_out"]}]}}]}}`

test "a year that was saved with his cause still has it" {
  expect whys(open_saved("/", saved_with_his_cause)) == ["Bob 1: {bobs_cause}"]
}
