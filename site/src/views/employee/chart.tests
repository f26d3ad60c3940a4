import test_tabs { BrowserTab, css, open_tab }

with test_tabs

fn coordinate(tab: BrowserTab, selector: Str, name: Str) -> F64 {
  tab.attribute(css(selector), name)?.to_float() else panic("it has no such number")
}

test "January's check is drawn reaching the draft's figure" {
  tab = open_tab("/employees?id=E102&box=1")
  expect tab.count(css(".step.counted")) == 24 and tab.count(css(".other-year")) == 1
  expect tab.texts(css(".draft text")) == ["Draft 49,595.70"]
  expect coordinate(tab, ".step.outside", "y") == coordinate(tab, ".draft line", "y1")

  // The check is 2,084.10 of the 49,595.70 that fill the picture's 204 units.
  expect (coordinate(tab, ".step.outside", "height") - 8.572).abs() < 0.001
  expect tab.count(css(".cap")) == 0
}

test "a cap is drawn once, across the whole year" {
  tab = open_tab("/employees?id=E101&box=3")
  expect tab.texts(css(".cap text")) == ["Cap 176,100.00"]

  // With next January's 9,329.80, the steps reach 245,245.00.
  expect (coordinate(tab, ".cap line", "y1") - (226.0 - 204.0 * 176_100.0 / 245_245.0)).abs()
    < 0.001
}

test "a box with nothing in it is drawn flat" {
  tab = open_tab("/employees?id=E102&box=12D")
  expect coordinate(tab, ".draft line", "y1") == coordinate(tab, ".ground", "y1")
}
