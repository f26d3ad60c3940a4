import test_tabs { BrowserTab, css, open_tab }
import ../payroll/cause { Cause }
import ../test_helpers/downloads { downloaded, rows_in }
import ../test_helpers/fixtures { person, stub }
import ../test_helpers/saved_years { open_saved, saved_year }
import ../test_helpers/steps {
  accept, accept_every_true_cause, check_files, group_life, new_cap, progress, rows, voided,
}

with test_tabs

test "the list starts empty, and says how many boxes are still unexplained" {
  tab = open_tab("/corrections")
  expect tab.has_text(css(".empty"), "Nothing has been accepted yet.")
  expect tab.texts(css(".alert"))
    == ["48 boxes are still unexplained, and not corrected here. See the likely causes"]
}

// Ines has 24 checks of 4,791.67, with 12.65 of life, 86.45 of health, 45.00 of transit and 335.42
// of 401(k) on each.
test "a figure is listed with its draft, its correct amount and its reason" {
  tab = open_tab("/")
  accept(tab, group_life, blame: "The draft")
  tab.click("Corrections")
  expect rows(tab, "Figures to change").filter(row => row[0] == "Ines Moreau") == [
    ["Ines Moreau", "1", "103,795.20", "104,098.80", "+303.60", "1"],
    ["Ines Moreau", "3", "111,845.28", "112,148.88", "+303.60", "1"],
    ["Ines Moreau", "5", "111,845.28", "112,148.88", "+303.60", "1"],
  ]

  expect tab.has_text(css("hgroup"), "9 figures to change on 4 statements")
  expect tab.texts(css(".entries small")) == ["Pay code · behind 9 figures"]
}

test "a box with two causes waits for both, and then names both" {
  tab = open_tab("/")
  accept(tab, voided)
  tab.click("Corrections")
  expect rows(tab, "Figures to change").map(row => row[1]) == ["2", "4", "6", "12D"]
  tab.click("Statements")
  accept(tab, group_life, blame: "The draft")
  tab.click("Corrections")
  box_1 = rows(tab, "Figures to change").first_where(row => row[0] == "Dev Raman")
  expect box_1 == ["Dev Raman", "1", "97,110.50", "93,085.92", "−4,024.58", "1 2"]
}

// Ann's box 1 is over by nine voided checks, which are accepted one at a time.
fn year_with_nine_reasons() -> Text {
  checks = List.filled_by(9, id => stub(id, "2026-03-01", [("Pay", 100)], is_void: true))
  entries = checks.map(check => {
    Entry.fault(Cause { kind: :voided, changes: [:recount("Ann", check.id, :once)] })
  })

  saved_year([person("Ann", checks, 900, 0)], entries)
}

fn expect_reasons_in_sight(tab: BrowserTab) {
  expect not tab.overflows_horizontally(css(".figures, .figures td"))
  sheet = tab.bounding_box(css(".figures"))
  for reason in tab.bounding_boxes(css(".figures .reason")) {
    expect reason.x + reason.width <= sheet.x + sheet.width
  }
}

test "in a window 1,280 wide, every reason is in sight, however many a figure has" {
  set_time_limit(120s)
  tab = open_tab("/")
  tab.resize(1280, 800)
  accept(tab, voided)
  accept(tab, group_life, blame: "The draft")
  tab.click("Corrections")
  expect_reasons_in_sight(tab)
  crowded = open_saved("/corrections", year_with_nine_reasons())
  crowded.resize(1280, 800)
  expect rows(crowded, "Figures to change").map(row => row[5]) == ["1 2 3 4 5 6 7 8 9"]
  expect_reasons_in_sight(crowded)
}

test "withdrawing an entry shows what it would break first" {
  tab = open_tab("/")
  accept(tab, voided)
  accept(tab, new_cap, blame: "My rules")
  tab.click("Corrections")
  tab.click("Withdraw: {new_cap}")
  expect tab.texts(css("dialog .would-be-broken dd")) == ["Amara Okafor and Farid Haddad"]
  tab.click("Withdraw, and break 2 statements")
  expect tab.texts(css(".entries h2")) == [voided]
  tab.click("Statements")
  expect tab.is_visible(new_cap) and progress(tab) == ["5", "0", "11"]
}

// The other tests of the arithmetic run as native code, and not as the page's JavaScript. Eleven of
// Ann's checks come to over ten billion dollars, before eleven more take nearly all back.
test "the largest amounts and the smallest stay exact in the browser, and after a reload" {
  set_time_limit(120s)
  (most, most_back) = ("ann,2026-05-01,999999999.99,\n", "ann,2026-06-01,-999999999.98,\n")
  dimes = "bo,2026-05-01,0.10,0.03\nbo,2026-05-01,0.20,\n"
  tab = check_files(
    "Employee ID,Paid on,Pay,401k\n{most.repeat(11)}{most_back.repeat(11)}{dimes}",
    "Employee ID,1\nann,-999999999.88\nbo,0.27",
    rules: "Pay code,1\nPay,Add\n401k,Subtract",
  )

  expect rows(tab, "Statements") == [["ann", "−999,999,999.99"], ["bo", "Matches"]]
  tab.click("ann")
  tab.click("Correct it by hand")
  tab.click("Accept")
  tab.reload()
  tab.click("Corrections")
  expect rows_in(downloaded(tab, "Download the list"))
    == ["ann,ann,1,-999999999.88,0.11,999999999.99,The figure in ann’s box 1 is wrong"]
  expect rows_in(downloaded(tab, "Corrected statements")) == ["ann,ann,0.11", "bo,bo,0.27"]
}

// Dev's box 2 needs only the voided check, and his box 1 needs the group life too.
test "the corrected statements keep the draft's figure in a box that's still unexplained" {
  tab = open_tab("/")
  accept(tab, voided)
  tab.click("Corrections")
  box_2 = rows(tab, "Figures to change")[0]
  statements = downloaded(tab, "Corrected statements")
  dev = statements.lines().first_where(line => line.contains("Dev Raman")) else ""
  expect box_2[1] == "2" and box_2[2] != box_2[3]
  expect dev.starts_with("E104,Dev Raman,97110.50,{box_2[3].replace(",", "")},")
}

test "the downloads have the corrections and the corrected statements" {
  set_time_limit(120s)
  tab = open_tab("/")
  accept_every_true_cause(tab)
  tab.click("See the correction list")
  expect tab.count(css(".alert")) == 0
  texts = ["Download the list", "Corrected statements"].map(button => downloaded(tab, button))
  (list, statements) = (texts[0].lines(), texts[1].lines())
  expect list.size == 1 + 46 + 1
  expect list.has("E109,Ines Moreau,1,103795.20,104098.80,303.60,\"{group_life}\"")
  expect list.last() == ",,,,,,\"Rule changed: {new_cap}\""
  expect statements[9]
    == "E109,Ines Moreau,104098.80,11711.04,112148.88,6953.28,112148.88,1626.24,8050.08"
}
