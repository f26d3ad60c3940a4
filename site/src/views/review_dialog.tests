import test_tabs { css, open_tab }
import ../test_helpers/steps {
  accept, accept_every_true_cause, group_life, january, new_cap, progress, rows,
}

with test_tabs

test "a cause's review lists every employee, with the breakage first" {
  tab = open_tab("/")
  tab.click("Review: {steps.transit_for_all}")
  listed = rows(tab, "Every employee")
  expect listed.size == 16
  expect listed[..6].map(row => row[..3].join(" | ")) == [
    "Carmen Ruiz | Breaks | Matches becomes −1,500.00",
    "Noor Siddiqui | Breaks | Matches becomes −1,080.00",
    "Otis Freeman | Breaks | Matches becomes −1,500.00",
    "Grace Lindqvist | Fixes | +1,500.00 becomes Explained",
    "Ines Moreau | Only moves | −303.60 becomes −1,383.60",
    "Amara Okafor | No change | ",
  ]

  tab.click("The draft")
  tab.click("Accept, and break 3 statements")
  expect progress(tab) == ["2", "1", "13"]
}

test "accepting a cause explains its boxes, and is remembered" {
  tab = open_tab("/")
  accept(tab, january)
  expect progress(tab) == ["5", "3", "8"]
  expect not tab.is_visible(january)
  expect rows(tab, "Statements")[1][..3]
    == ["Ben Castellano", "Explained: +2,084.10", "Explained: +234.46"]
  tab.reload()
  expect progress(tab) == ["5", "3", "8"]
}

test "a cause that's the same for everyone waits to hear which is wrong" {
  tab = open_tab("/")
  tab.click("Review: {group_life}")
  expect tab.is_disabled("Accept")
  tab.click("My rules")
  tab.click("Accept")
  expect progress(tab) == ["6", "0", "10"]
}

test "backing out of a review changes nothing, and forgets the choice" {
  tab = open_tab("/")
  tab.click("Review: {new_cap}")
  tab.click("My rules")
  tab.press("escape")
  tab.click("Review: {new_cap}")
  expect tab.is_disabled("Accept")
  tab.click("Cancel")
  expect progress(tab) == ["5", "0", "11"] and tab.count(css("dialog")) == 0
}

test "the true causes explain the whole sample" {
  tab = open_tab("/")
  accept_every_true_cause(tab)
  expect tab.texts(css("h1")) == ["Every difference is explained"]
  expect progress(tab) == ["5", "11", "0"] and tab.count(css(".cause")) == 0
}

test "a review that's open in one tab closes when another tab changes the year" {
  (first, second) = (open_tab("/"), open_tab("/"))
  first.click("Review: {january}")
  accept(second, january)
  expect first.count(css("dialog")) == 0
  expect progress(first) == ["5", "3", "8"]
}

test "the effect that's shown follows the choice of which is wrong" {
  tab = open_tab("/")
  tab.click("Review: {new_cap}")
  tab.click("The draft")
  expect rows(tab, "Every employee")[0]
    == ["Amara Okafor", "Partly fixes", "+8,400.00 becomes Explained"]
  tab.click("My rules")
  expect rows(tab, "Every employee")[0]
    == ["Amara Okafor", "Partly fixes", "+8,400.00 becomes Matches"]
}
