// Steps and questions that the tests of what's blamed share.
import csv
import test_tabs { BrowserTab, css, open_tab }
import ../test_helpers/steps { give }

// Checks the year once with the stubs' rows as they are, and once with them reversed.
pub fn check_either_way(stubs: Str, draft: Str, rules: Str = "Pay code,1\nPay,Add") -> BrowserTab {
  (lines, tab) = (stubs.lines(), open_tab("/files"))
  rows = if each(false, true) { lines[1..].reversed() } else { lines[1..].list() }
  give(tab, "stubs", "{lines[0]}\n{rows.join("\n")}")
  give(tab, "draft", draft)
  give(tab, "rules", rules)
  tab.type("Tax year", "2026")
  tab.click("Check this year")
  tab
}

// Each card, as "Check 101 was left out: Fixes 1, Breaks 0".
pub fn cards(tab: BrowserTab) -> List<Text> {
  titles = tab.texts(css(".causes h3"))
  List.filled_by(titles.size, i => {
    "{titles[i]}: {tab.texts(css(".causes li:nth-child({i + 1}) dt")).join(", ")}"
  })
}

// The rows of one of the downloads on the Corrections screen, without the headings.
pub fn downloaded(tab: BrowserTab, button: Str) -> List<List<Text>> {
  tab.click("Corrections")
  tab.click(button)
  file = tab.downloads().last() else panic("nothing was downloaded")
  csv.rows(file.text(), ',')[1..].list()
}

// Each row of the downloaded list, as "Ann 1: Check 101 was left out".
pub fn whys(tab: BrowserTab) -> List<Text> {
  downloaded(tab, "Download the list").map(row => "{row[1]} {row[2]}: {row[6]}")
}
