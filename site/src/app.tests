import test_tabs { css, open_tab }

with test_tabs

test "the page opens on the sample, with its mismatches counted" {
  tab = open_tab("/")
  expect tab.texts(css("h1")) == ["11 of 16 statements have something to explain"]
  expect tab.texts(css(".progress li")) == ["Matches 5", "Explained 0", "Unexplained 11"]
}

test "an address that leads nowhere has a way back" {
  tab = open_tab("/nowhere")
  tab.click("Back to the statements")
  expect tab.is_visible("Draft minus stubs")
}
