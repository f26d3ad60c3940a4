import test_tabs { css, open_tab }
import /site/src/test_helpers/steps { accept, group_life, new_cap, progress, rows, voided }

with test_tabs

test "a box names the cause that explains it, or the two that do together" {
  tab = open_tab("/employees?id=E104&box=2")
  expect tab.texts(css(".reasons h2, .reasons > p, .reasons h3"))
    == ["What explains the $478.64", "This does, to the cent.", voided]
  tab.visit("/employees?id=E104&box=1")
  expect tab.texts(css(".reasons > p, .reasons h3"))
    == ["These two do together, to the cent.", group_life, voided]
}

test "a code that's hidden behind the wrong cap is still named" {
  tab = open_tab("/employees?id=E116&box=3")
  expect tab.texts(css(".reasons h3")) == [group_life, new_cap]
}

test "a cause can be accepted from a box, which stays open" {
  tab = open_tab("/employees?id=E104")
  accept(tab, voided)
  expect tab.texts(css(".reasons h2")) == ["What explains the $230.00"]
  accept(tab, group_life, blame: "The draft")
  expect tab.count(css(".reasons")) == 0 and tab.texts(css(".verdict")) == ["Explained"]
  expect tab.is_visible("How box 1 adds up")
}

test "a box that's corrected by hand gets the figure from the stubs" {
  tab = open_tab("/employees?id=E109&box=5")
  tab.click("Correct it by hand")
  expect tab.texts(css("dialog h2")) == ["The figure in Ines Moreau’s box 5 is wrong"]
  tab.click("Accept")
  tab.click("Corrections")
  expect rows(tab, "Figures to change")
    == [["Ines Moreau", "5", "111,845.28", "112,148.88", "+303.60", "1"]]
}

test "a cause that would count a hand correction's difference again is shown to break it" {
  tab = open_tab("/employees?id=E109&box=5")
  tab.click("Correct it by hand")
  tab.click("Accept")
  tab.click("All statements")
  expect tab.texts(css(".costly .would-be-broken dd")).has("Ines Moreau")
  expect progress(tab) == ["5", "0", "11"]
}
