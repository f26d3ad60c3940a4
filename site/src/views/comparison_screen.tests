import json
import test_tabs { css }
import ../desk
import ../test_helpers/downloads { downloaded }
import ../test_helpers/revised_year { compared, counts, draft, heading, revise, with_list_sent }
import ../test_helpers/saved_years { open_saved }
import ../test_helpers/steps { rows }

with test_tabs

test "the comparison that was previewed has its own screen, and is the same after a reload" {
  set_time_limit(120s)
  tab = with_list_sent()
  expect not tab.is_visible("Comparison")
  shown = revise(tab, "Employee ID,Name,2,1\nE3,Cy,120,1000\nE2,Bob,360,3025\nE1,Ann,240,2010")
  expect tab.address() == "/comparison" and compared(tab) == shown
  tab.reload()
  expect tab.texts(css("h1")) == ["Nothing has to go back to the provider"]
  expect rows(tab, "Comparison") == [
    ["Ann", "E1", "1", "3,500.00", "2,010.00", "2,010.00", "Made"],
    ["Ann", "E1", "2", "420.00", "240.00", "240.00", "Made"],
    ["Bob", "E2", "1", "3,000.00", "3,025.00", "3,025.00", "Made"],
  ]

  // The next one replaces it, and has the boxes in draft 2's order.
  _ = revise(tab, draft(cy: "0,0"))
  expect compared(tab) == ["Cy 2 Newly wrong", "Cy 1 Newly wrong"]
  expect tab.has_text(css("hgroup"), "Draft 3 against draft 2")
}

test "it's downloaded as it's shown, and a later change to the rules alters neither" {
  set_time_limit(120s)
  tab = with_list_sent()
  _ = revise(tab, draft(bob: "3000,360", cy: "1000,210"))
  shown = rows(tab, "Comparison")
  expect tab.texts(css("h1")) == ["2 boxes have to go back to the provider"]
  expect tab.texts(css(".counts dt")) == [
    "Newly wrong", "Changed wrongly", "Missed", "Partly made", "Still unexplained", "Made",
    "Put right",
  ]

  tab.click("Rules")
  tab.type("Life in box 1", "ignore")
  tab.click("Review")
  expect rows(tab, "Every employee").map(row => [row[0], row[1]])
    == [["Ann", "Breaks"], ["Bob", "Fixes"], ["Cy", "No change"]]
  tab.click("Accept, and break 1 statement")
  tab.click("Comparison")
  expect rows(tab, "Comparison") == shown and counts(tab) == "1 0 1 0 0 2 0"
  expect downloaded(tab, "Download the comparison").lines() == [
    "Employee ID,Name,Box,Earlier,Revised,Correct,Result",
    "E3,Cy,2,120.00,210.00,120.00,Newly wrong",
    "E2,Bob,1,3000.00,3000.00,3025.00,Missed",
    "E1,Ann,1,3500.00,2010.00,2010.00,Made",
    "E1,Ann,2,420.00,240.00,240.00,Made",
  ]
}

test "when both drafts are correct, it says so" {
  set_time_limit(120s)
  tab = revised_year.open_year(draft())
  _ = revise(tab, draft())
  expect tab.is_visible("No box is wrong in either draft.") and counts(tab) == "0 0 0 0 0 0 0"
}

test "a year that was saved before there were revisions is on its first draft" {
  sample = desk.sample_year()
  tab = open_saved(
    "/comparison",
    "\{\"books\":{json.encode(sample.books)},\"review\":{json.encode(sample.review)}\}",
  )

  expect heading(tab) == "Larkspur Lantern Works · 2026" and tab.count(css(".alert")) == 0
  expect tab.has_text(css(".empty"), "This is the first draft.")
}

test "the comparison fits a phone and a tablet, before it's opened and after" {
  set_time_limit(120s)
  tab = with_list_sent()
  tab.resize(each(390, 800), 800)
  revised_year.choose_draft(tab, revised_year.ann_and_di)
  expect not tab.overflows_horizontally(css("html"))
  tab.click(revised_year.offer)
  expect not tab.overflows_horizontally(css("html, nav"))
}

test "no run of clicks and typing makes the page panic on a revised draft" {
  set_time_limit(120s)
  tab = with_list_sent()
  _ = revise(tab, draft(ann: "2000,420", cy: "1000,210"))
  revised_year.choose_draft(tab, revised_year.ann_and_di)
  tab.run_random_steps(60)
}
