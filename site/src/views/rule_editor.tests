import test_tabs { BrowserTab, css, open_tab }
import ../test_helpers/steps { accept, give, january, new_cap, progress }

with test_tabs

fn set_cap(tab: BrowserTab, box: Str, typed: Str) {
  tab.type("Yearly cap on box {box}", typed)
  tab.press("enter")
}

test "the table shows the rules in force" {
  tab = open_tab("/")
  accept(tab, new_cap, blame: "My rules")
  tab.click("Rules")
  expect tab.value("401(k) in box 1") == "subtract" and tab.value("401(k) in box 3") == "ignore"
  expect tab.value("401(k) in box 12D") == "add"
  expect tab.value("Yearly cap on box 3") == "184,500.00" and tab.value("Yearly cap on box 5") == ""
}

test "an edit shows who it would fix and break, and changes nothing yet" {
  tab = open_tab("/rules")
  tab.type("Transit pass in box 1", "ignore")
  expect tab.texts(css("aside li")) == ["Transit pass is ignored in box 1"]
  expect tab.texts(css("aside dt")) == ["Fixes 0", "Partly fixes 1", "Only moves 1", "Breaks 3"]
  tab.click("Statements")
  expect progress(tab) == ["5", "0", "11"]
  tab.click("Rules")
  expect tab.value("Transit pass in box 1") == "ignore"
  tab.click("Discard")
  expect tab.value("Transit pass in box 1") == "subtract" and tab.is_visible("Try a change")
}

test "an edit that's put back is no proposal" {
  tab = open_tab("/rules")
  tab.type("Bonus in box 1", "ignore")
  tab.type("Bonus in box 1", "subtract")
  expect tab.texts(css("aside li")) == ["Bonus is subtracted from box 1"]
  tab.type("Bonus in box 1", "add")
  expect tab.is_visible("Try a change")
}

test "a proposal of several edits keeps each, and changes no other cell" {
  tab = open_tab("/rules")
  tab.type("Bonus in box 1", "ignore")
  tab.type("Bonus in box 3", "subtract")
  tab.type("Overtime in box 1", "subtract")
  set_cap(tab, "1", "90,000.01")
  tab.type("Overtime in box 1", "add")
  tab.click("Review")
  tab.click(css("dialog footer button.danger"))
  tab.reload()
  expect ["1", "3", "5"].map(box => tab.value("Bonus in box {box}"))
    == ["ignore", "subtract", "add"]
  expect ["1", "3", "5"].map(box => tab.value("Yearly cap on box {box}"))
    == ["90,000.01", "176,100.00", ""]
  expect tab.value("Overtime in box 1") == "add"
}

test "an accepted proposal becomes the rule, and goes on the correction list" {
  tab = open_tab("/rules")
  set_cap(tab, "3", "$184,500")
  tab.click("Review")
  tab.click("Accept")
  expect tab.is_visible("Try a change") and tab.value("Yearly cap on box 3") == "184,500.00"
  tab.click("Corrections")
  expect tab.texts(css(".entries h2, .entries small")) == [new_cap, "A change to your rules"]
}

test "a proposal can be blamed on the draft instead, which leaves the rules alone" {
  tab = open_tab("/rules")
  tab.type("Group life in box 5", "ignore")
  tab.click("Review")
  tab.click("The draft")
  tab.click("Accept")
  expect tab.is_visible("Try a change") and tab.value("Group life in box 5") == "add"
}

test "a cap that isn't an amount is turned down, and a blank one is no cap" {
  tab = open_tab("/rules")
  set_cap(tab, "3", "-5")
  expect tab.has_text(css(".toast"), "“-5” isn’t a cap.")
  expect tab.is_visible("Try a change") and tab.value("Yearly cap on box 3") == "176,100.00"
  set_cap(tab, "3", "")
  expect tab.texts(css("aside li")) == ["Box 3 has no yearly cap"]
}

test "an edit is dropped once the same change is accepted from a cause" {
  tab = open_tab("/rules")
  set_cap(tab, "3", "184500")
  tab.click("Statements")
  accept(tab, new_cap, blame: "My rules")
  tab.click("Rules")
  expect tab.is_visible("Try a change")
}

type Interruption = reload | other_tab | cause | withdrawal | new_draft | new_rules | new_name

fn interrupt(tab: BrowserTab, how: Interruption) {
  match how {
    :reload => tab.reload()
    :other_tab => accept(open_tab("/"), january)
    :cause | :withdrawal => {
      tab.click("Statements")
      accept(tab, new_cap, blame: "My rules")
      if how == :cause { return }
      tab.click("Corrections")
      tab.click("Withdraw: {new_cap}")
      tab.click(css("dialog footer button:last-child"))
    }
    :new_draft | :new_rules | :new_name => {
      tab.click("Files")
      if how == :new_draft { give(tab, "draft", "Employee ID,1,5\nE101,5,5") }
      if how == :new_rules { give(tab, "rules", "Pay code,1\nBonus,Add") }
      tab.type("Company", "Tiny Co")
      tab.click("Check this year")
    }
  }
}

test "a proposal that she's still working on outlasts whatever else she does" {
  set_time_limit(120s)
  tab = open_tab("/rules")
  tab.type("Bonus in box 1", "ignore")
  set_cap(tab, "5", "90,000.01")
  interrupt(tab, each(Interruption.all))
  tab.click("Rules")
  expect tab.texts(css("aside li"))
    == ["Bonus is ignored in box 1", "Box 5 is capped at $90,000.01"]
}

test "an edit is dropped once a file of rules makes it, and starting over drops the rest" {
  set_time_limit(120s)
  tab = open_tab("/rules")
  tab.type("Bonus in box 1", "ignore")
  tab.type("Bonus in box 3", "subtract")
  tab.click("Files")
  give(tab, "rules", "Pay code,1\nOvertime,Add")
  tab.click("Check this year")
  tab.click("Rules")
  expect tab.texts(css("aside li")) == ["Bonus is subtracted from box 3"]
  tab.click("Files")
  tab.click("Start over with the sample")
  tab.click("Start over")
  tab.click("Rules")
  expect tab.is_visible("Try a change")
}

test "two tabs build one proposal, and neither accepts it without seeing all of it" {
  set_time_limit(120s)
  (first, second) = (open_tab("/rules"), open_tab("/rules"))
  first.type("Bonus in box 1", "ignore")
  first.click("Review")
  expect first.count(css("dialog")) == 1
  second.type("Bonus in box 3", "ignore")
  expect first.count(css("dialog")) == 0
  expect first.texts(css("aside li")) == ["Bonus is ignored in boxes 1 and 3"]
}
