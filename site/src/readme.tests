// README.md's example, with its files and its download taken from README.md itself.
import test_tabs { css }
import ./test_helpers/downloads { downloaded }
import ./test_helpers/steps { accept, cards, choose_files }

with test_tabs

const readme: Str = embed "../../README.md"

fn csv_blocks() -> List<Text> {
  readme.split_text("```csv\n").list()[1..].map(rest => Text(rest.cut_text("```").0))
}

test "the example runs as it's shown" {
  set_time_limit(120s)
  [stubs, draft, rules, corrections] = csv_blocks() else panic("the example has four files")
  (voided, life) = ("Voided check 102 was counted", "Life is ignored in box 1")
  tab = choose_files(stubs, draft, rules: rules)
  expect tab.texts(css(".alert")) == []
  tab.type("Company", "Tiny Co")
  tab.click("Check this year")
  expect tab.texts(css("h1")) == ["2 of 3 statements have something to explain"]
  expect cards(tab) == ["{voided}: Fixes 1, Breaks 0", "{life}: Fixes 1, Breaks 0"]
  accept(tab, voided)
  accept(tab, life, blame: "The draft")
  expect tab.texts(css("h1")) == ["Every difference is explained"]
  tab.click("Corrections")
  expect downloaded(tab, "Download the list").lines() == corrections.lines()
}
