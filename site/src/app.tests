import test_tabs { css, open_tab }
import ./test_helpers/downloads { downloaded }
import ./test_helpers/saved_years { open_saved }
import ./test_helpers/steps { accept, give, multiplied, progress }

with test_tabs

test "the page opens on the sample, with its mismatches counted" {
  tab = open_tab("/")
  expect tab.texts(css("h1")) == ["11 of 16 statements have something to explain"]
  expect tab.texts(css(".progress li")) == ["Matches 5", "Explained 0", "Unexplained 11"]
  expect tab.attribute(css(".bar .is-open"), "style")?.contains("flex-grow: 11") == true
}

test "an address that leads nowhere has a way back" {
  tab = open_tab("/nowhere")
  tab.click("Back to the statements")
  expect tab.is_visible("Draft minus stubs")
}

test "each cause says who it would fix and who it would break" {
  tab = open_tab("/")
  expect tab.texts(css(".cause h3")) == [
    "Pay dated Jan 5, 2027 was counted in 2026",
    "Group life is ignored in boxes 1, 3 and 5",
    "Check 10771 was left out",
    "Voided check 10524 was counted",
    "Transit pass is ignored in boxes 1, 3 and 5, for Grace Lindqvist only",
    "Box 3 is capped at $184,500.00",
    "Two digits are swapped in Maeve Donnelly’s box 2",
    "Transit pass is ignored in boxes 1, 3 and 5",
  ]

  expect tab.texts(css(".causes li:first-child dt")) == ["Fixes 3", "Breaks 0"]
  expect tab.texts(css(".costly dt")) == ["Fixes 1", "Only moves 1", "Breaks 3"]
  expect tab.texts(css(".costly dd"))
    == ["Grace Lindqvist", "Ines Moreau", "Carmen Ruiz, Noor Siddiqui and Otis Freeman"]
}

test "pointing at a cause lights up the boxes that it would fix and break" {
  tab = open_tab("/")
  tab.hover(css(".costly"))
  expect tab.texts(css("td .would-be-fixed")) == ["+1,500.00", "+1,500.00", "+1,500.00"]
  expect tab.count(css("td .would-be-broken")) == 9
  tab.hover(css("h1"))
  expect tab.count(css("td .would-be-broken")) == 0
}

test "when nothing can be saved, she's told so and can go on" {
  tab = open_tab("/")
  tab.set_storage_full(true)
  accept(tab, steps.january)
  accept(tab, "Check 10771 was left out")
  expect tab.has_text(css(".alert"), "no room to save") and progress(tab) == ["5", "4", "7"]
}

test "a saved year that's damaged isn't mistaken for hers" {
  tab = open_saved("/", `{"books": 7}`)
  expect tab.has_text(css(".alert"), "couldn’t be read, so this is the sample")
}

test "a company of 480 is checked, and its review still reaches everyone" {
  set_time_limit(120s)
  tab = open_tab("/files")
  give(tab, "stubs", multiplied(downloaded(tab, "Download the stubs"), 30))
  give(tab, "draft", multiplied(downloaded(tab, "Download the draft"), 30))
  tab.click("Check this year")
  expect progress(tab) == ["150", "0", "330"]
  tab.click("Review: {steps.january}")
  expect tab.texts(css("dialog dt")) == ["Fixes 90", "Breaks 0"]
  expect tab.has_text(css("dialog"), "of 480")
  tab.click("Accept")
  tab.reload()
  expect progress(tab) == ["150", "90", "240"]
}

test "no run of clicks and typing makes the page panic" {
  set_time_limit(120s)
  open_tab(each("/", "/rules", "/files", "/employees?id=E104")).run_random_steps(60)
}

test "every screen fits a phone" {
  tab = open_tab("/")
  tab.resize(390, 800)
  accept(tab, steps.january)
  expect tab.is_visible("try your own files")
  for screen in ["/", "/employees?id=E104", "/rules", "/corrections", "/totals", "/files"] {
    tab.visit(screen)
    expect not tab.overflows_horizontally(css("html"))
  }
}
