// Steps and questions that the tests of what's blamed share.
import csv
import test_tabs { BrowserTab }

// The rows of one of the downloads on the Corrections screen, without the headings.
pub fn downloaded(tab: BrowserTab, button: Str) -> List<List<Text>> {
  tab.click("Corrections")
  tab.click(button)
  file = tab.downloads().last() else panic("nothing was downloaded")
  csv.rows(file.text(), ',')[1..].list()
}

// Each row of the downloaded list, as "Ann 1: Check 101 was left out".
pub fn whys(tab: BrowserTab) -> List<Text> {
  downloaded(tab, "Download the list").map(row => "{row[1]} {row[2]}: {row[6]}")
}
