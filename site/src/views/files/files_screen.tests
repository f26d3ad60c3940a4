import test_tabs { css, open_tab }
import /site/src/test_helpers/downloads { downloaded }
import /site/src/test_helpers/steps {
  accept, accept_every_true_cause, choose_files, give, group_life, january, new_cap, progress, rows,
  said_of,
}

with test_tabs

// The draft counts Ann's voided check, and leaves Bo's tips out. Cy was paid and has no statement.
const stubs = """
  Employee ID,Name,Check,Work through,Paid on,Status,Pay,Tips,401k
  a/1,Ann,1,2025-03-01,2025-03-05,Paid,700.10,,70
  a/1,Ann,2,2025-04-01,2025-04-05,Void,55.55,,
  a/1,Ann,3,2025-12-31,2026-01-05,Paid,9,,
  b 2,Bo,4,2025-03-01,2025-03-05,Paid,900,0.01,
  c,Cy,5,2025-06-01,2025-06-05,Paid,40,,
  """

const draft = "Employee ID,Box 1 Wages,Box 3 Capped\na/1,685.65,755.65\nb 2,900,800"
const rules = "Pay code,1,3\nPay,Add,Add\nTips,Add,Add\n401k,Subtract,\nYearly cap,,800"

test "her own three files are checked in place of the sample" {
  tab = choose_files(stubs, draft, rules: rules)
  tab.type("Company", "Tiny Co")
  expect said_of(tab, "stubs") == "stubs.csv: 5 checks, 3 pay codes"
  expect tab.value("Tax year") == "2025"
  expect tab.texts(css(".alert")) == ["Paid, but not in the draft: Cy."]
  tab.click("Check this year")
  tab.reload()
  expect tab.has_text(css("hgroup"), "Tiny Co’s 2025 draft is rebuilt from 5 pay stubs")
  expect rows(tab, "Statements")
    == [["Ann", "+55.55", "+55.55"], ["Bo", "−0.01", "Matches"], ["Cy", "−40.00", "−40.00"]]

  // Bo's round 900.00 is the highest in its box, so a cap would explain it as well as his tips do.
  expect tab.texts(css(".cause h3")) == [
    "Cy was left out of the draft",
    "Voided check 2 was counted",
    "Check 5 was left out",
    "Tips is ignored in box 1",
    "Box 1 is capped at $900.00",
  ]

  expect not tab.is_visible("try your own files")
  tab.click("Ann")
  expect tab.has_text(css("hgroup"), "a/1 · 3 pay stubs")
}

test "the year and the company that she typed outlast choosing, refusing or removing any file" {
  set_time_limit(120s)
  (part, text) = each(("stubs", stubs), ("draft", draft), ("rules", rules))
  tab = open_tab("/files")
  tab.type("Company", "Tiny Co")
  tab.type("Tax year", "2027")
  tab.press("enter")
  for file in [text, "Wrong heading"] {
    give(tab, part, file)
    expect tab.value("Tax year") == "2027" and tab.value("Company") == "Tiny Co"
  }

  tab.click("Remove the file of {part}")
  expect tab.value("Tax year") == "2027" and tab.value("Company") == "Tiny Co"
}

test "once a year is open, the one that she typed for it doesn't hold back the next stubs'" {
  tab = open_tab("/files")
  tab.type("Tax year", "2027")
  tab.press("enter")
  tab.click("Check this year")
  tab.click("Files")
  give(tab, "stubs", stubs)
  expect tab.value("Tax year") == "2025"
}

test "whatever an employee's ID is, their statement can be opened" {
  set_time_limit(120s)
  id = each(".", "..", "...", "%2e", "x?y#z&box=1+2", "a\\b/../é")
  tab = open_tab("/files")
  give(tab, "draft", "Employee ID,Name,1\n{id},Zed,5")
  tab.click("Check this year")
  tab.click("Zed")
  tab.reload()
  expect tab.texts(css("h1")) == ["Zed"]
}

test "a file that can't be read says why, and holds things up until it's removed" {
  tab = open_tab("/files")
  give(tab, "draft", draft)
  give(tab, "draft", "Employee ID,1\na,lots")
  expect said_of(tab, "draft")
    == "draft.csv wasn’t read. On line 2, “lots” isn’t an amount in dollars and cents."
  expect tab.is_disabled("Check this year")
  tab.click("Remove the file of draft")
  expect said_of(tab, "draft") == "Now open: 16 statements, 7 boxes"
  tab.click("Check this year")
  expect progress(tab) == ["5", "0", "11"]
}

test "whichever file is refused, the warnings and the rules' preview wait until it's replaced" {
  (refused, replacement) = each(("stubs", stubs), ("draft", draft), ("rules", rules))
  tab = choose_files(stubs, draft, rules: rules)
  give(tab, refused, "Wrong heading")
  expect tab.texts(css(".alert")) == []
  expect tab.count(css(".tally")) == 0 and tab.is_disabled("Check this year")
  give(tab, refused, replacement)
  expect tab.count(css(".tally")) == 1
  expect tab.texts(css(".alert")) == ["Paid, but not in the draft: Cy."]
}

test "a file of rules shows what it would fix and break before it's used" {
  tab = open_tab("/files")
  in_force = downloaded(tab, "Download the rules")
  give(tab, "rules", in_force.replace("Transit pass,Subtract", "Transit pass,"))
  expect tab.texts(css(".tally dt")) == ["Fixes 0", "Partly fixes 1", "Only moves 1", "Breaks 3"]
  tab.click("Check this year")
  expect progress(tab) == ["2", "0", "14"]
}

test "a file of rules is compared with the rules in force, and then opened as it was previewed" {
  set_time_limit(120s)
  tab = open_tab("/files")
  first_rules = downloaded(tab, "Download the rules")
  tab.click("Statements")
  accept(tab, new_cap, blame: "My rules")
  accept(tab, january)
  tab.click("Files")
  expect tab.count(css(".tally")) == 0

  // The file has the old cap, and January's cause is cleared with the list.
  give(tab, "rules", first_rules)
  expect tab.texts(css(".tally dt")) == ["Fixes 0", "Only moves 1", "Breaks 5"]
  expect rows(tab, "Every employee")[..6].map(row => [row[0], row[1], row[4]]) == [
    ["Amara Okafor", "Breaks", "Matches becomes +8,400.00"],
    ["Ben Castellano", "Breaks", "Explained: +2,084.10 becomes +2,084.10"],
    ["Farid Haddad", "Breaks", "Matches becomes +8,400.00"],
    ["Hugo Baptiste", "Breaks", "Explained: +2,173.47 becomes +2,173.47"],
    ["Luis Ferreira", "Breaks", "Explained: +2,010.33 becomes +2,010.33"],
    ["Pia Novak", "Only moves", "−441.60 becomes +5,325.12"],
  ]

  tab.click("Check this year")
  tab.click("Start a new list")
  expect progress(tab) == ["5", "0", "11"]
  expect rows(tab, "Statements")[0][3] == "+8,400.00"
}

test "a file of rules shows the explained statements that it would leave unexplained" {
  set_time_limit(120s)
  tab = open_tab("/")
  accept(tab, january)
  expect progress(tab) == ["5", "3", "8"]
  tab.click("Files")
  give(tab, "rules", downloaded(tab, "Download the rules"))
  expect tab.texts(css(".tally dt")) == ["Fixes 0", "Breaks 3"]
  expect rows(tab, "Every employee")[0][..3]
    == ["Ben Castellano", "Breaks", "Explained: +2,084.10 becomes +2,084.10"]
  tab.click("Check this year")
  tab.click("Start a new list")
  expect progress(tab) == ["5", "0", "11"]
}

test "with a new draft too, a file of rules isn't blamed for the old draft's causes" {
  set_time_limit(120s)
  tab = open_tab("/")
  accept(tab, january)
  tab.click("Files")
  give(tab, "rules", downloaded(tab, "Download the rules"))
  expect tab.has_text(css("main"), "Opening them clears the correction list")
  give(tab, "draft", downloaded(tab, "Download the draft").replace("49595.70", "49595.71"))
  expect tab.texts(css(".tally dt")) == ["Fixes 0", "Breaks 0"]
  expect not tab.has_text(css("main"), "Opening them clears the correction list")
}

test "the rules are downloaded with the changes that she accepted, and not the draft's faults" {
  tab = open_tab("/")
  accept(tab, new_cap, blame: "My rules")
  accept(tab, group_life, blame: "The draft")
  tab.click("Files")
  file = downloaded(tab, "Download the rules")
  lines = file.lines()
  expect lines.has("Group life,Add,,Add,,Add,,") and lines.last() == "Yearly cap,,,184500.00,,,,"
}

test "with no file of rules, the new year keeps the rule changes and none of the causes" {
  set_time_limit(120s)
  tab = open_tab("/")
  accept(tab, new_cap, blame: "My rules")
  accept(tab, january)
  tab.click("Files")
  give(tab, "draft", downloaded(tab, "Download the draft"))
  tab.click("Check this year")
  tab.click("Start a new list")
  expect tab.is_visible(january) and rows(tab, "Statements")[0][3] == "Matches"
}

test "the corrected statements, opened as a new draft, all match" {
  set_time_limit(120s)
  tab = open_tab("/")
  accept_every_true_cause(tab)
  tab.click("Corrections")
  corrected = downloaded(tab, "Corrected statements")
  tab.click("Files")
  give(tab, "draft", corrected)
  tab.click("Check this year")
  tab.click("Start a new list")
  expect tab.texts(css("h1")) == ["Every statement matches the stubs"]
  expect progress(tab) == ["16", "0", "0"]
}

test "the correction list is only cleared once she agrees, and never for a new name" {
  tab = open_tab("/")
  accept(tab, january)
  tab.click("Files")
  tab.type("Company", "Larkspur Inc")
  tab.click("Check this year")
  expect tab.has_text(css("hgroup"), "Larkspur Inc") and progress(tab) == ["5", "3", "8"]
  tab.click("Files")
  tab.type("Tax year", "2027")
  tab.click("Check this year")
  tab.click("Cancel")
  tab.click("Statements")
  expect progress(tab) == ["5", "3", "8"]
}

test "starting over brings back the sample and its rules" {
  tab = open_tab("/")
  accept(tab, new_cap, blame: "My rules")
  tab.click("Files")
  tab.click("Start over with the sample")
  tab.click("Start over")
  expect tab.is_visible(new_cap)
}
