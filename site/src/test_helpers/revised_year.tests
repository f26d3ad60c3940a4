// Ann, Bob and Cy's year, whose drafts the tests of revisions share. Ann's boxes should be 2,010
// and 240, Bob's 3,025 and 360, and Cy's 1,000 and 120.
import test_tabs { BrowserTab, css }
import /site/src/test_helpers/steps { accept, give, rows }
import ./steps { check_files }

pub const stubs = """
  Employee ID,Name,Check,Paid on,Status,Pay,Life,Tax
  E1,Ann,101,2026-03-06,Paid,2000.00,10.00,240.00
  E1,Ann,102,2026-03-20,Void,1500.00,,180.00
  E2,Bob,201,2026-03-06,Paid,3000.00,25.00,360.00
  E3,Cy,301,2026-03-06,Paid,1000.00,,120.00
  """

pub const rules = "Pay code,1,2\nPay,Add,\nLife,Add,\nTax,,Add"
pub const voided = "Voided check 102 was counted"
pub const life = "Life is ignored in box 1"
pub const offer = "Open as a revised draft"
pub const tick = "It has only the statements that changed"
pub const ann_and_di = "Employee ID,Name,1,2\nE1,Ann,2010.00,240.00\nE4,Di,500.00,0.00"

// A draft that's correct, except for the figures that are given.
pub fn draft(ann: Str = "2010,240", bob: Str = "3025,360", cy: Str = "1000,120") -> Text {
  "Employee ID,Name,1,2\nE1,Ann,{ann}\nE2,Bob,{bob}\nE3,Cy,{cy}"
}

pub fn first_draft() -> Text { draft(ann: "3500,420", bob: "3000,360") }

pub fn open_year(first: Str) -> BrowserTab { check_files(stubs, first, rules: rules) }

pub fn with_list_sent(first: Str = first_draft()) -> BrowserTab {
  tab = open_year(first)
  accept(tab, voided)
  accept(tab, life, blame: "The draft")
  tab
}

pub fn choose_draft(tab: BrowserTab, text: Str) {
  tab.click("Files")
  give(tab, "draft", text)
}

// Returns the comparison that was shown first.
pub fn revise(tab: BrowserTab, text: Str) -> List<Text> {
  choose_draft(tab, text)
  shown = compared(tab)
  tab.click(offer)
  shown
}

// Each row of the comparison, as its name, its box and its result.
pub fn compared(tab: BrowserTab) -> List<Text> {
  rows(tab, "Comparison").map(row => "{row[0]} {row[2]} {row[6]}")
}

// The count of each result, in their order.
pub fn counts(tab: BrowserTab) -> Text { tab.texts(css(".counts dd")).join(" ") }

pub fn heading(tab: BrowserTab) -> Text { tab.texts(css(".shell > header > .muted")).join("") }

pub fn grid(tab: BrowserTab) -> List<Text> {
  tab.click("Statements")
  rows(tab, "Statements").map(row => row.join(" | "))
}

pub fn entries(tab: BrowserTab) -> List<Text> {
  tab.click("Corrections")
  tab.texts(css(".entries h2"))
}
