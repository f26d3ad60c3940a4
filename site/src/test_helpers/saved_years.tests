// Planting a year in the browser's storage, as if an earlier visit had saved it.
import json
import test_tabs { BrowserTab, open_tab }
import ../desk { Year }
import ../payroll/books { Employee }
import ../payroll/review { Entry, Review }
import ./fixtures { company, plain_basis }

// Opens the page at this address, with `saved` in place of the sample.
pub fn open_saved(address: Str, saved: Str) -> BrowserTab {
  tab = open_tab(address)
  tab.store(:local, "year-end", saved)
  tab.reload()
  tab
}

// What's saved for the fixtures' company and rules, with these entries accepted.
pub fn saved_year(employees: List<Employee>, entries: List<Entry>) -> Text {
  json.encode(Year {
    books: company(employees),
    review: Review { supplied_rules: plain_basis().rules, entries },
  })
}
