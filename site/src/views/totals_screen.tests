import test_tabs { BrowserTab, css, open_tab }
import ../test_helpers/downloads { downloaded, rows_in }
import ../test_helpers/revised_year { grid, revise }
import ../test_helpers/steps { accept, check_files, new_cap, rows }

with test_tabs

const stubs = """
  Employee ID,Name,Check,Work through,Paid on,Status,Pay,Life,401k,Tax
  E1,Ann,101,2025-12-26,2026-01-02,Paid,2000.00,10.00,100.00,240.00
  E1,Ann,102,2026-03-20,2026-03-31,Paid,2000.00,10.00,100.00,240.00
  E1,Ann,103,2026-03-27,2026-04-01,Paid,2100.50,10.00,105.03,252.06
  E1,Ann,104,2026-12-25,2027-01-04,Paid,2000.00,10.00,100.00,240.00
  E2,Bob,201,2026-06-26,2026-06-30,Paid,3000.00,25.00,,360.00
  E2,Bob,202,2026-09-25,2026-09-30,Void,1500.00,,,180.00
  E2,Bob,203,2026-12-25,2026-12-31,Paid,3000.00,25.00,,360.00
  """

const draft = "Employee ID,Name,1,2\nE1,Ann,5825.47,732.06\nE2,Bob,7550.00,900.00"
const second_draft = "Employee ID,Name,1,2\nE1,Ann,5925.47,732.06\nE2,Bob,5950.00,720.00"
const rules = "Pay code,1,2\nPay,Add,\nLife,Add,\n401k,Subtract,\nTax,,Add"

const download_button = "Download the totals"

const at_first: List<Text> = [
  "1 | 3,820.00 | 5,030.47 | 0.00 | 3,025.00 | 11,875.47 | 13,375.47 | +1,500.00",
  "2 | 480.00 | 612.06 | 0.00 | 360.00 | 1,452.06 | 1,632.06 | +180.00",
]

fn open_year(stubs_file: Str = stubs, draft_file: Str = draft) -> BrowserTab {
  check_files(stubs_file, draft_file, rules: rules)
}

fn shown(tab: BrowserTab) -> List<Text> {
  tab.click("Totals")
  rows(tab, "Totals").map(row => row.join(" | "))
}

test "the totals are shown and downloaded, whatever the rows' order or the draft's faults" {
  set_time_limit(120s)
  lines = stubs.lines()
  tab = open_year(each(stubs, "{lines[0]}\n{lines[1..].reversed().join("\n")}"))
  file: List<Str> = [
    "Box,Q1,Q2,Q3,Q4,Year,Draft,Difference",
    "1,3820.00,5030.47,0.00,3025.00,11875.47,13375.47,1500.00",
    "2,480.00,612.06,0.00,360.00,1452.06,1632.06,180.00",
  ]

  expect shown(tab) == at_first and downloaded(tab, download_button).lines() == file
  expect tab.texts(css("thead th")).join(",") == file[0]
  expect tab.texts(css("hgroup p")) == ["Tiny Co, 2026"]
  expect tab.texts(css(".off")) == ["+1,500.00", "+180.00"]
  expect tab.downloads()[0].name == "totals-2026.csv"
  tab.click("Statements")
  accept(tab, "Voided check 202 was counted")
  expect shown(tab) == at_first and downloaded(tab, download_button).lines() == file
}

test "a change to the rules counts from when it's accepted until it's withdrawn" {
  set_time_limit(120s)
  tab = open_year()
  tab.click("Rules")
  tab.type("Life in box 1", "ignore")
  expect shown(tab) == at_first
  tab.click("Rules")
  tab.click("Review")
  tab.click("Accept, and break 1 statement")
  expect shown(tab) == [
    "1 | 3,800.00 | 4,995.47 | 0.00 | 3,000.00 | 11,795.47 | 13,375.47 | +1,580.00",
    at_first[1],
  ]

  tab.click("Corrections")
  tab.click(css(".entries button"))
  tab.click("Withdraw")
  expect shown(tab) == at_first
}

test "a reversal takes its check out of the quarter that it was paid in, and touches no other" {
  tab = open_year("{stubs}\nE2,Bob,201,2026-06-26,2026-07-15,Void,-3000.00,-25.00,,-360.00")
  expect shown(tab) == [
    "1 | 3,820.00 | 2,005.47 | 0.00 | 3,025.00 | 8,850.47 | 13,375.47 | +4,525.00",
    "2 | 480.00 | 252.06 | 0.00 | 360.00 | 1,092.06 | 1,632.06 | +540.00",
  ]
}

test "an adjustment can make a quarter negative" {
  tab = open_year("{stubs}\nE2,Bob,204,,2026-07-01,Paid,-200.00,,,-24.00")
  expect shown(tab) == [
    "1 | 3,820.00 | 5,030.47 | −200.00 | 3,025.00 | 11,675.47 | 13,375.47 | +1,700.00",
    "2 | 480.00 | 612.06 | −24.00 | 360.00 | 1,428.06 | 1,632.06 | +204.00",
  ]

  expect rows_in(downloaded(tab, download_button))[1]
    == "2,480.00,612.06,-24.00,360.00,1428.06,1632.06,204.00"
}

test "someone who's in only one file counts on that side" {
  tab = open_year("{stubs}\nE3,Cy,301,,2026-10-01,Paid,1000.00,,,120.00", "{draft}\nE4,Di,500,0")
  expect shown(tab) == [
    "1 | 3,820.00 | 5,030.47 | 0.00 | 4,025.00 | 12,875.47 | 13,875.47 | +1,000.00",
    "2 | 480.00 | 612.06 | 0.00 | 480.00 | 1,572.06 | 1,632.06 | +60.00",
  ]
}

test "a revised draft leaves the quarters, and mistakes that cancel aren't called a match" {
  set_time_limit(120s)
  tab = open_year()
  _ = revise(tab, second_draft)
  expect grid(tab) == ["Ann | +100.00 | Matches", "Bob | −100.00 | Matches"]
  expect shown(tab) == [
    "1 | 3,820.00 | 5,030.47 | 0.00 | 3,025.00 | 11,875.47 | 11,875.47 | 0.00",
    "2 | 480.00 | 612.06 | 0.00 | 360.00 | 1,452.06 | 1,452.06 | 0.00",
  ]

  expect tab.texts(css("hgroup p")) == ["Tiny Co, 2026, draft 2"]
  expect tab.count(css(".off")) == 0 and not tab.screen().lower_ascii().contains("match")
  tab.click(download_button)
  expect tab.downloads()[0].name == "totals-2026-draft-2.csv"
}

test "a revised draft of just the changes is added up with the statements that it keeps" {
  set_time_limit(120s)
  tab = open_year()
  revised_year.choose_draft(tab, "Employee ID,Name,2,1\nE2,Bob,720.00,6049.99")
  tab.click(revised_year.tick)
  tab.click(revised_year.offer)
  expect shown(tab) == [
    "2 | 480.00 | 612.06 | 0.00 | 360.00 | 1,452.06 | 1,452.06 | 0.00",
    "1 | 3,820.00 | 5,030.47 | 0.00 | 3,025.00 | 11,875.47 | 11,875.46 | −0.01",
  ]

  expect tab.texts(css(".off")) == ["−0.01"]
}

// Raising the cap adds 8,400 each for Amara and Farid, and 5,766.72 for Pia, all in Q4.
test "the sample's totals, whose cap only moves when the rules are blamed" {
  set_time_limit(120s)
  tab = open_tab("/")
  before = shown(tab)
  expect before[0]
    == "1 Wages | 356,909.32 | 357,500.78 | 356,946.05 | 377,944.02 | 1,449,300.17 | 1,456,345.05 | +7,044.88"
  expect before[6].contains("| 88,864.08 | 88,990.58 | +126.50") and before[6].starts_with("12D")
  expect before[2].contains("| 378,690.32 | 302,489.94 | 1,439,094.65 |")
  tab.click("Statements")
  accept(tab, steps.group_life, blame: "The draft")
  expect shown(tab) == before
  tab.click("Statements")
  accept(tab, new_cap, blame: "My rules")
  expect shown(tab)[2].contains("| 378,690.32 | 325,056.66 | 1,461,661.37 |")
}

test "every box has its row, however many there are" {
  set_time_limit(120s)
  boxes = List.filled_by(120, i => "{120 - i}")
  tab = open_year(draft_file: "Employee ID,{boxes.join(",")}\nE1,{boxes.join(",")}")
  tab.click("Totals")
  expect rows(tab, "Totals").map(row => row[0]) == boxes
}

// The sample on its second draft, so that the bar has every link, and a count of corrections.
fn revised_sample() -> BrowserTab {
  tab = open_tab("/")
  accept(tab, steps.january)
  tab.click("Files")
  _ = revise(tab, downloaded(tab, "Download the draft"))
  tab
}

test "the totals and the whole bar fit any screen, with Comparison in it or not" {
  set_time_limit(120s)
  is_revised = each(false, true)
  tab = if is_revised { revised_sample() } else { open_tab("/") }
  tab.click("Totals")
  for width in [320, 390, 768, 769, 900, 1100, 1200] {
    tab.resize(width, 800)
    expect not tab.overflows_horizontally(css("html, .brand, nav, nav a, .totals, .totals td"))
    expect tab.bounding_box(css(".brand")).height < 40  // It's on one line.
    links = tab.bounding_boxes(css("nav a"))
    expect links.size == if is_revised { 6 } else { 5 }
    expect links.all(link => link.x >= 0 and link.x + link.width <= F64(width))
    expect links.all(link => links.count(other => other.overlaps(link)) == 1)
  }
}

// A4 is about 700 pixels wide inside its margins.
test "totals in the billions are printed whole on an upright sheet, without the buttons" {
  set_time_limit(120s)
  paid = ["01", "04", "07", "10"].map(month => "E1,2026-{month}-01,999999999.99")
  tab = open_year(
    "Employee ID,Paid on,Pay\n{paid.join("\n")}",
    "Employee ID,Box 1 Medicare wages\nE1,-999999999",
  )
  tab.click("Totals")
  expect tab.is_visible("Print") and tab.is_visible("−4,999,999,998.96")
  tab.resize(700, 1000)
  tab.set_printing(true)
  expect not tab.overflows_horizontally(css("html, .totals, .totals td"))
  expect tab.is_visible("Tiny Co, 2026") and not tab.is_visible("Print")
}
