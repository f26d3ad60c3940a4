// Two employees can have the same name, and a figure must never be taken for the other one's.
import test_tabs { BrowserTab, css, wait }
import ../test_helpers/steps { choose_files, give, rows }

with test_tabs

const stubs = """
  Employee ID,Name,Paid on,Pay,Tips,Tax
  E1,Ann Lee,2026-05-01,700,30,81
  E2,Ann Lee,2026-05-01,500,20,60
  E3,Bo,2026-05-01,901,10,90
  """

// The draft leaves out the second Ann Lee's tips, and swaps two digits of the first one's tax.
const draft = "Employee ID,1,2\nE1,730,18\nE2,500,60\nE3,911,90"
const rules = "Pay code,1,2\nPay,Add,\nTips,Add,\nTax,,Add"

test "the correction list says which of two namesakes a figure is for" {
  tab = choose_files(stubs, draft, rules: rules)
  tab.click("Check this year")
  tab.visit("/employees?id=E2")
  tab.click("Correct it by hand")
  tab.click("Accept")
  tab.click("Corrections")
  expect rows(tab, "Figures to change")
    == [["Ann Lee (E2)", "1", "500.00", "520.00", "+20.00", "1"]]
}

fn expect_told_apart(tab: BrowserTab) {
  screen = tab.screen()
  expect screen.contains("Ann Lee (E") and not screen.contains("Bo (")
  expect not screen.replace("Ann Lee (E1)", "").replace("Ann Lee (E2)", "").contains("Ann Lee")
}

test "no screen names one of two namesakes without her ID" {
  set_time_limit(120s)
  tab = choose_files(stubs, draft, rules: rules)
  give(tab, "draft", "Employee ID,1,2\nE1,730,18\nE3,911,90")
  expect tab.texts(css(".alert")).size == 1
  expect_told_apart(tab)

  give(tab, "draft", draft)
  tab.click("Check this year")
  expect_told_apart(tab)
  for _ in 0..2 {
    tab.click(css(".causes li:first-child button"))
    expect_told_apart(tab)
    tab.click("Accept")
    wait(4s)
  }

  tab.click("Corrections")
  expect tab.texts(css(".entries small")).map(it => it.cut_text(" · ").0)
    == ["Employee setup", "Typing slip"]
  expect_told_apart(tab)
}
