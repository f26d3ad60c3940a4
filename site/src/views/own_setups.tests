// A pay code that's wrong for just a few people.
import test_tabs { BrowserTab, css }
import ../payroll/cause { Cause }
import ../test_helpers/downloads { whys }
import ../test_helpers/fixtures { person, stub }
import ../test_helpers/saved_years { open_saved, saved_year }
import ../test_helpers/steps { accept, cards, check_either_way, progress }

with test_tabs

const life_stubs = """
  Employee ID,Name,Paid on,Pay,Life
  E1,Ann,2026-06-19,1000.10,10.00
  E2,Bob,2026-06-19,2000.20,25.00
  """

const cy = "E3,Cy,2026-06-19,3000.30,40.00"
const life_draft = "Employee ID,Name,1,3\nE1,Ann,1000.10,1010.10\nE2,Bob,2025.20,2000.20"
const life_rules = "Pay code,1,3\nPay,Add,Add\nLife,Add,Add"
const anns = "Life is ignored in box 1, for Ann only"
const bobs = "Life is ignored in box 3, for Bob only"

fn harmless(tab: BrowserTab) -> List<Text> { cards(tab).filter(it => it.ends_with("Breaks 0")) }

test "a code that's ignored in different boxes is a cause for each person" {
  set_time_limit(120s)
  tab = check_either_way(life_stubs, life_draft, rules: life_rules)
  expect harmless(tab) == ["{anns}: Fixes 1, Breaks 0", "{bobs}: Fixes 1, Breaks 0"]
  accept(tab, anns)
  accept(tab, bobs)
  expect whys(tab) == ["Ann 1: {anns}", "Bob 3: {bobs}"]
}

test "those with just the same mistake share a cause" {
  set_time_limit(120s)
  tab = check_either_way(
    "{life_stubs}\n{cy}",
    "{life_draft}\nE3,Cy,3000.30,3040.30",
    rules: life_rules,
  )
  expect harmless(tab) == [
    "Life is ignored in box 1, for Ann and Cy only: Fixes 2, Breaks 0",
    "{bobs}: Fixes 1, Breaks 0",
  ]
}

test "a code that's subtracted for one and added for another is two causes" {
  set_time_limit(120s)
  stubs = "{life_stubs}\n{cy}".replace("Life", "Health")
  tab = check_either_way(stubs, "Employee ID,Name,1\nE1,Ann,990.10\nE2,Bob,2025.20\nE3,Cy,3000.30")
  expect harmless(tab) == [
    "Health is subtracted from box 1, for Ann only: Fixes 1, Breaks 0",
    "Health is added to box 1, for Bob only: Fixes 1, Breaks 0",
  ]
}

// With nobody's box right, Bob's mistake breaks nothing, and so is offered as everyone's.
test "a cause for everyone isn't a reason for someone whose own cause takes its place" {
  set_time_limit(120s)
  stubs = life_stubs.replace("Life", "Health")
  tab = check_either_way(stubs, "Employee ID,Name,1\nE1,Ann,990.10\nE2,Bob,2025.20")
  (general, own) = ("Health is added to box 1", "Health is subtracted from box 1, for Ann only")
  accept(tab, general, blame: "The draft")
  accept(tab, own)
  expect whys(tab) == ["Ann 1: {own}", "Bob 1: {general}"]
}

test "a saved cause that joins different mistakes is kept, and says which is whose" {
  set_time_limit(120s)
  checks = [stub(1, "2026-06-19", [("Pay", 1000), ("Life", 10)])]
  joined = Cause {
    kind: :own_pay_code,
    changes: [
      :for_one("Ann", :feed("1", "Life", :ignore)),
      :for_one("Bob", :feed("3", "Life", :ignore)),
    ],
  }

  people = [person("Ann", checks, 1000, 1010), person("Bob", checks, 1010, 1000)]
  tab = open_saved("/", saved_year(people, [:fault(joined)]))
  expect progress(tab) == ["0", "2", "0"]
  expect whys(tab) == ["Ann 1: {anns}", "Bob 3: {bobs}"]
  expect tab.texts(css(".entries h2")) == ["{anns}; {bobs}"]
}
