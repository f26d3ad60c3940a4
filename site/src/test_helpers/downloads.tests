// Reading back what's downloaded.
import csv
import test_tabs { BrowserTab }

// Clicks the button, and returns the file that it gave.
pub fn downloaded(tab: BrowserTab, button: Str) -> Text {
  earlier = tab.downloads().size
  tab.click(button)
  tab.downloads()[earlier].text()
}

// The cells of each row below the headings.
pub fn cells_in(file: Str) -> List<List<Text>> { csv.rows(file, ',')[1..].list() }

// Each row below the headings, without the quotes that a cell may or may not be given.
pub fn rows_in(file: Str) -> List<Text> { cells_in(file).map(row => row.join(",")) }

fn correction_list(tab: BrowserTab) -> List<List<Text>> {
  tab.click("Corrections")
  cells_in(downloaded(tab, "Download the list"))
}

// Each row of the correction list's download, as "Ann 1: Check 101 was left out".
pub fn whys(tab: BrowserTab) -> List<Text> {
  correction_list(tab).map(row => "{row[1]} {row[2]}: {row[6]}")
}

// The same with the correct figure in place of the box, as "Ann 1200.35: Check 101 was left out".
pub fn correct_figures(tab: BrowserTab) -> List<Text> {
  correction_list(tab).map(row => "{row[1]} {row[4]}: {row[6]}")
}
