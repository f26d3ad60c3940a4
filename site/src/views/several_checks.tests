// What's said of a cause that's about more than one check.
import test_tabs { BrowserTab, css }
import ../test_helpers/downloads { correct_figures, whys }
import ../test_helpers/revised_year { revise }
import ../test_helpers/steps { accept, cards, check_either_way }

with test_tabs

const ann = """
  Employee ID,Name,Check,Paid on,Status,Pay
  E1,Ann,101,2026-03-13,Void,500.10
  E1,Ann,102,2026-06-19,Void,700.20
  E1,Ann,103,2026-09-18,Paid,1000.30
  """

const ann_and_bob = "{ann}\nE2,Bob,201,2026-06-19,Void,800.40\nE2,Bob,202,2026-09-18,Paid,2000.50"
const draft = "Employee ID,Name,1\nE1,Ann,1700.50\nE2,Bob,2800.90"
const both_voids = "2 voided checks dated Jun 19, 2026 were counted"

fn in_box_of(tab: BrowserTab, id: Str) -> List<Text> {
  tab.visit("/employees?id={id}")
  tab.texts(css(".reasons h3"))
}

test "the title has the pay date, and each person is told of just their own check" {
  set_time_limit(120s)
  tab = check_either_way(ann_and_bob, draft)
  (anns, bobs) = ("Voided check 102 was counted", "Voided check 201 was counted")
  expect cards(tab) == ["{both_voids}: Fixes 2, Breaks 0"]
  expect in_box_of(tab, "E1") == [anns] and in_box_of(tab, "E2") == [bobs]
  accept(tab, bobs)
  expect whys(tab) == ["Ann 1: {anns}", "Bob 1: {bobs}"]
  expect tab.texts(css(".entries h2")) == [both_voids]

  // So it is when the cause is carried over.
  expect revise(tab, draft.replace("2800.90", "2000.50")) == ["Ann 1 Missed", "Bob 1 Made"]
  expect whys(tab) == ["Ann 1: {anns}"]
}

test "a check with no number is named by its date" {
  set_time_limit(120s)
  var stubs = Text(ann_and_bob)
  for number in [101, 102, 103, 201, 202] { stubs = stubs.replace(",{number},", ",,") }
  tab = check_either_way(stubs, draft)
  told = "Voided check of Jun 19, 2026 was counted"
  expect in_box_of(tab, "E1") == [told] and in_box_of(tab, "E2") == [told]
  accept(tab, told)
  expect whys(tab) == ["Ann 1: {told}", "Bob 1: {told}"]
}

test "one person's checks are all named, the earliest first" {
  set_time_limit(120s)
  tab = check_either_way(ann, "Employee ID,Name,1\nE1,Ann,2200.60")
  title = "2 voided checks dated Mar 13, 2026 and Jun 19, 2026 were counted"
  expect cards(tab) == ["{title}: Fixes 1, Breaks 0"]
  accept(tab, title)
  expect whys(tab) == ["Ann 1: Voided checks 101 and 102 were counted"]
}

test "of two checks that were counted twice, one is named by its number and one by its date" {
  set_time_limit(120s)
  stubs = """
    Employee ID,Name,Check,Paid on,Pay
    E1,Ann,101,2026-03-06,500.10
    E1,Ann,102,2026-06-19,700.25
    E2,Bob,,2026-03-06,300.45
    E2,Bob,,2026-06-19,800.40
    """
  tab = check_either_way(stubs, "Employee ID,Name,1\nE1,Ann,1900.60\nE2,Bob,1901.25")
  title = "2 checks dated Jun 19, 2026 were counted twice"
  expect cards(tab) == ["{title}: Fixes 2, Breaks 0"]
  accept(tab, title)
  expect correct_figures(tab) == [
    "Ann 1200.35: Check 102 was counted twice",
    "Bob 1100.85: Check of Jun 19, 2026 was counted twice",
  ]
}
