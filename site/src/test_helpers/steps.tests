// Steps and questions that the page tests share.
import test_tabs { BrowserTab, css, open_tab, wait }

pub const january = "Pay dated Jan 5, 2027 was counted in 2026"
pub const group_life = "Group life is ignored in boxes 1, 3 and 5"
pub const new_cap = "Box 3 is capped at $184,500.00"
pub const voided = "Voided check 10524 was counted"
pub const transit_for_all = "Transit pass is ignored in boxes 1, 3 and 5"

const pay_in_box_1 = "Pay code,1\nPay,Add"

// `blame` is "The draft" or "My rules", for a cause that asks.
pub fn accept(tab: BrowserTab, cause: Str, blame: Str? = none) {
  tab.click("Review: {cause}")
  if blame is some(choice) { tab.click(choice) }
  tab.click("Accept")
  wait(4s)  // A person takes longer over the next cause than the toast stays.
}

pub fn accept_every_true_cause(tab: BrowserTab) {
  accept(tab, january)
  accept(tab, group_life, blame: "The draft")
  accept(tab, new_cap, blame: "My rules")
  accept(tab, voided)
  accept(tab, "Check 10771 was left out")
  accept(tab, "{transit_for_all}, for Grace Lindqvist only")
  accept(tab, "Two digits are swapped in Maeve Donnelly’s box 2")
}

// How many statements match, are explained and are unexplained.
pub fn progress(tab: BrowserTab) -> List<Text> { tab.texts(css(".progress b")) }

// Each card, as "Check 101 was left out: Fixes 1, Breaks 0".
pub fn cards(tab: BrowserTab) -> List<Text> {
  titles = tab.texts(css(".causes h3"))
  List.filled_by(titles.size, i => {
    "{titles[i]}: {tab.texts(css(".causes li:nth-child({i + 1}) dt")).join(", ")}"
  })
}

// The cells of the table with this label, a row at a time.
pub fn rows(tab: BrowserTab, label: Str) -> List<List<Text>> {
  table = "table[aria-label='{label}']"
  width = tab.count(css("{table} thead th"))
  tab.texts(css("{table} tbody tr > *")).chunks(width).list().map(row => row.list())
}

pub fn give(tab: BrowserTab, part: Str, text: Str) {
  tab.add_file("{part}.csv", "text/csv", text.bytes)
  tab.drop_files(css("[data-part={part}]"), ["{part}.csv"])
}

// The Files screen, with all three files given to it.
pub fn choose_files(stubs: Str, draft: Str, rules: Str = pay_in_box_1) -> BrowserTab {
  tab = open_tab("/files")
  give(tab, "stubs", stubs)
  give(tab, "draft", draft)
  give(tab, "rules", rules)
  tab
}

// Opens the files as Tiny Co's, in the tax year that the page picks.
pub fn check_files(stubs: Str, draft: Str, rules: Str = pay_in_box_1) -> BrowserTab {
  tab = choose_files(stubs, draft, rules: rules)
  tab.type("Company", "Tiny Co")
  tab.click("Check this year")
  tab
}

// Opens the files for 2026, once with the stubs' rows as they are, and once with them reversed.
pub fn check_either_way(stubs: Str, draft: Str, rules: Str = pay_in_box_1) -> BrowserTab {
  lines = stubs.lines()
  in_order = if each(false, true) { lines[1..].reversed() } else { lines[1..].list() }
  tab = choose_files("{lines[0]}\n{in_order.join("\n")}", draft, rules: rules)
  tab.type("Tax year", "2026")
  tab.click("Check this year")
  tab
}

pub fn said_of(tab: BrowserTab, part: Str) -> Text {
  tab.texts(css("[data-part={part}] [role=status]")).join("")
}

// A downloaded file of the sample's, with each employee in it `times` times over.
pub fn multiplied(file: Str, times: Int) -> Text {
  lines = file.lines()
  var text = "{lines[0]}\n"
  for round in 0..times {
    for line in lines[1..] { text.add("{round}-{line}\n") }
  }

  text
}
