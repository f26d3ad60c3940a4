import test_tabs { BrowserTab, css, open_tab }
import /site/src/test_helpers/steps { accept, rows }

with test_tabs

fn sum_lines(tab: BrowserTab) -> List<Text> {
  tab.texts(css(".sum dt, .sum dd")).chunks(2).list().map(line => line.join(" "))
}

// Amara has 24 checks of 9,375.00, with 41.25 of life and 86.45 of health on each, and a bonus.
test "a box in the grid opens onto its arithmetic, cap and all" {
  tab = open_tab("/")
  tab.click(css("a[href='/employees?id=E101&box=3']"))
  expect tab.texts(css("h1")) == ["Amara Okafor"]
  expect sum_lines(tab) == [
    "Regular pay 225,000.00", "Bonus 12,000.00", "Group life 990.00", "Health plan −2,074.80",
    "Over the yearly cap −59,815.20", "From the stubs 176,100.00", "Unexplained 8,400.00",
    "On the draft 184,500.00",
  ]

  tab.click(css("[role=tab]:last-child"))
  expect sum_lines(tab)
    == ["401(k) 23,700.00", "From the stubs 23,700.00", "On the draft 23,700.00"]
  expect tab.address() == "/employees?id=E101&box=12D"
}

// The voided check has 9.20 of life on it too, which makes 25 times that still to explain.
test "what's accepted and what's left are shown apart" {
  tab = open_tab("/")
  accept(tab, steps.voided)
  tab.click("Dev Raman")
  expect sum_lines(tab).last_items(4) == [
    "From the stubs 93,085.92",
    "Accepted causes 4,254.58",
    "Unexplained −230.00",
    "On the draft 97,110.50",
  ]
}

test "the checks that don't count are listed, and marked" {
  tab = open_tab("/employees?id=E104&box=12D")
  checks = rows(tab, "Checks")
  expect checks.size == 26
  expect checks.filter(row => row[3] != "") == [
    ["10004", "Dec 31, 2025", "Jan 5, 2026", "2025 work, counted here", "252.50", "252.50"],
    ["10524", "Jul 15, 2026", "Jul 20, 2026", "Voided, so not counted", "276.50", "3,282.50"],
    ["11004", "Dec 31, 2026", "Jan 5, 2027", "Belongs to 2027", "252.50", "6,060.00"],
  ]
}

test "an unknown employee or box is no trouble" {
  tab = open_tab("/employees?id=E999")
  expect tab.texts(css("h1")) == ["Nobody has the id E999"]
  tab.visit("/employees?id=E113&box=99")
  expect tab.is_visible("How box 2 adds up")
}

test "each box of the statement has the draft's figure, and how far off it is" {
  tab = open_tab("/employees?id=E109")
  expect tab.texts(css(".drafted")).first_items(3) == ["103,795.20", "11,711.04", "111,845.28"]
  expect tab.texts(css(".tile .difference")).first_items(3) == ["−303.60", "Matches", "−303.60"]
}
