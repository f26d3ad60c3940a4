// Steps and questions that the page tests share.
import test_tabs { BrowserTab, css, wait }

pub const january = "Pay dated Jan 5, 2027 was counted in 2026"
pub const group_life = "Group life is ignored in boxes 1, 3 and 5"
pub const new_cap = "Box 3 is capped at $184,500.00"
pub const voided = "Voided check 10524 was counted"
pub const transit_for_all = "Transit pass is ignored in boxes 1, 3 and 5"

// `blame` is "The draft" or "My rules", for a cause that asks.
pub fn accept(tab: BrowserTab, cause: Str, blame: Str? = none) {
  tab.click("Review: {cause}")
  if blame is some(choice) { tab.click(choice) }
  tab.click("Accept")
  wait(4s)  // A person takes longer over the next cause than the toast stays.
}

pub fn accept_every_true_cause(tab: BrowserTab) {
  accept(tab, january)
  accept(tab, group_life, blame: "The draft")
  accept(tab, new_cap, blame: "My rules")
  accept(tab, voided)
  accept(tab, "Check 10771 was left out")
  accept(tab, "{transit_for_all}, for Grace Lindqvist only")
  accept(tab, "Two digits are swapped in Maeve Donnelly’s box 2")
}

// How many statements match, are explained and are unexplained.
pub fn progress(tab: BrowserTab) -> List<Text> { tab.texts(css(".progress b")) }

// The cells of the table with this label, a row at a time.
pub fn rows(tab: BrowserTab, label: Str) -> List<List<Text>> {
  table = "table[aria-label='{label}']"
  width = tab.count(css("{table} thead th"))
  tab.texts(css("{table} tbody tr > *")).chunks(width).list().map(row => row.list())
}

pub fn give(tab: BrowserTab, part: Str, text: Str) {
  tab.add_file("{part}.csv", "text/csv", text.bytes)
  tab.drop_files(css("[data-part={part}]"), ["{part}.csv"])
}

pub fn said_of(tab: BrowserTab, part: Str) -> Text {
  tab.texts(css("[data-part={part}] [role=status]")).join("")
}

// A downloaded file of the sample's, with each employee in it `times` times over.
pub fn multiplied(file: Str, times: Int) -> Text {
  lines = file.lines()
  var text = "{lines[0]}\n"
  for round in 0..times {
    for line in lines[1..] { text.add("{round}-{line}\n") }
  }

  text
}
