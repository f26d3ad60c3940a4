// No claim says what a view draws. So these steps are taken on the page and in a plain model, and
// every preview has to name just the people whom the change then fixes and breaks.
import test_tabs { BrowserTab, css, wait }
import ../payroll/money { Usd }
import ../test_helpers/fixtures { person, stub }
import ../test_helpers/saved_years { open_saved, saved_year }
import ../test_helpers/steps { rows }

with test_tabs

// Each has two checks of `pay`, and a draft of box 3 that's right under some of the rules below.
table Person | label: Str | pay: Int | life: Int | drafted: Int {
  ann        | "Ann"      | 1000     | 10        | 2000
  bo         | "Bo"       | 1000     | 20        | 2020
  cy         | "Cy"       | 3000     | 30        | 5000
  di         | "Di"       | 3000     | 40        | 5960
}

table Life   | choice: Str | word: Str  | sign: Int {
  added      | "add"       | "Add"      | 1
  ignored    | "ignore"    | ""         | 0
  subtracted | "subtract"  | "Subtract" | -1
}

table Ceiling | typed: Str | dollars: Int {
  low         | "2000"     | 2000
  usual       | "5000"     | 5000
  lifted      | ""         | 1_000_000
}

data Setting { life: Life, cap: Ceiling }
type Edit = life(Life) | cap(Ceiling)
type Step = accept(Edit) | withdraw_oldest | open_file(Setting)

fn in_force(supplied: Setting, accepted: [Edit]) -> Setting {
  var setting = copy supplied
  for change in accepted {
    match change {
      :life(life) => setting.life = life
      :cap(cap) => setting.cap = cap
    }
  }

  setting
}

fn is_right(who: Person, setting: Setting) -> Bool {
  who.drafted == min(2 * who.pay + who.life * setting.life.sign, setting.cap.dollars)
}

fn open_tiny_year() -> BrowserTab {
  employees = Person.all.map(who => {
    checks = [
      stub(1, "2026-03-01", [("Pay", Usd(who.pay)), ("Life", Usd(who.life))]),
      stub(2, "2026-04-01", [("Pay", Usd(who.pay))]),
    ]

    person(who.label, checks, Usd(2 * who.pay + who.life), Usd(who.drafted))
  })

  open_saved("/", saved_year(employees, []))
}

// Returns how many statements the change breaks.
fn expect_preview(tab: BrowserTab, within: Str, before: Setting, after: Setting) -> Int {
  fixed = Person.all.filter(who => not is_right(who, before) and is_right(who, after))
  broken = Person.all.filter(who => is_right(who, before) and not is_right(who, after))
  for (outcome, label, people) in [("fixed", "Fixes", fixed), ("broken", "Breaks", broken)] {
    tally = "{within} .tally .would-be-{outcome}"
    names = tab.texts(css("{tally} dd")).join("")
    expect tab.texts(css("{tally} dt")) == ["{label} {people.size}"]
    expect Person.all.filter(who => names.contains(who.label)) == people
  }

  broken.size
}

fn confirm(tab: BrowserTab, verb: Str, broken: Int) {
  tab.click(if broken == 0 { verb } else { "{verb}, and break {broken.with_noun("statement")}" })
  wait(4s)
}

fn follow(steps: [Step]) {
  tab = open_tiny_year()
  var supplied = Setting { life: :added, cap: :usual }, accepted = List<Edit>()
  for step in steps {
    before = in_force(supplied, accepted)
    match step {
      :accept(change) => {
        after = in_force(before, [change])
        tab.click("Rules")
        match change {
          :life(life) => tab.type("Life in box 3", life.choice)
          :cap(cap) => {
            tab.type("Yearly cap on box 3", cap.typed)
            tab.press("enter")
          }
        }

        _ = expect_preview(tab, "aside", before, after)
        tab.click("Review")
        confirm(tab, "Accept", expect_preview(tab, "dialog", before, after))
        accepted.push(change)
      }
      :withdraw_oldest => {
        accepted.remove(0)
        tab.click("Corrections")
        tab.click(css(".entries li:first-child button"))
        confirm(
          tab,
          "Withdraw",
          expect_preview(tab, "dialog", before, in_force(supplied, accepted)),
        )
      }
      :open_file(setting) => {
        tab.click("Files")
        feeds = "Pay,Add,Add\nLife,Add,{setting.life.word}"
        file = "Pay code,1,3\n{feeds}\nYearly cap,,{setting.cap.typed}"
        tab.add_file("rules.csv", "text/csv", file.bytes)
        tab.type(css("[data-part=rules] input[type=file]"), "rules.csv")
        _ = expect_preview(tab, "main", before, setting)
        tab.click("Check this year")
        if not accepted.is_empty() { tab.click("Start a new list") }
        (supplied, accepted) = (setting, [])
      }
    }

    tab.click("Statements")
    expect rows(tab, "Statements").map(row => row[2] == "Matches")
      == Person.all.map(who => is_right(who, in_force(supplied, accepted)))
  }
}

test "each edit does what its preview says, on top of the earlier ones" {
  set_time_limit(120s)
  follow([
    :accept(:life(:ignored)),
    :accept(:cap(:low)),
    :accept(:cap(:lifted)),
    :accept(:life(:subtracted)),
    :accept(:life(:added)),
  ])
}

test "a withdrawal does what its preview says, which is nothing if a later edit overrides it" {
  set_time_limit(120s)
  follow([
    :accept(:cap(:low)),
    :accept(:life(:subtracted)),
    :accept(:cap(:lifted)),
    :withdraw_oldest,
    :withdraw_oldest,
    :withdraw_oldest,
  ])
}

test "a file of rules does what its preview says, whatever was accepted before it" {
  set_time_limit(120s)
  follow([
    :open_file(Setting { life: :subtracted, cap: :lifted }),
    :accept(:life(:ignored)),
    :open_file(Setting { life: :added, cap: :usual }),
    :accept(:cap(:low)),
    :withdraw_oldest,
  ])
}
