// Opening a revised draft, and the correction list that it leaves.
import test_tabs { css, open_tab }
import /site/src/test_helpers/downloads { downloaded, rows_in }
import /site/src/test_helpers/steps {
  accept, accept_every_true_cause, give, new_cap, progress, rows,
}
import ../../test_helpers/revised_year {
  ann_and_di, choose_draft, compared, counts, draft, entries, first_draft, grid, heading, life,
  offer, open_year, revise, tick, voided, with_list_sent,
}

with test_tabs

test "a correct draft in another order makes every correction, and empties the list" {
  set_time_limit(120s)
  tab = with_list_sent()
  expect heading(tab) == "Tiny Co · 2026"
  choose_draft(tab, "Employee ID,Name,2,1\nE3,Cy,120,1000\nE2,Bob,360,3025\nE1,Ann,240,2010")
  expect compared(tab) == ["Ann 1 Made", "Ann 2 Made", "Bob 1 Made"]
  expect counts(tab) == "0 0 0 0 0 3 0"
  expect tab.is_visible("As a revised draft: Nothing has to go back to the provider")
  tab.click(offer)
  tab.reload()
  expect entries(tab) == [] and heading(tab) == "Tiny Co · 2026 · draft 2"
  tab.click("Statements")
  expect progress(tab) == ["3", "0", "0"]
}

test "a missed correction stays listed, and a new mistake is searched for" {
  set_time_limit(120s)
  tab = with_list_sent()
  expect revise(tab, draft(bob: "3000,360", cy: "1000,210"))
    == ["Cy 2 Newly wrong", "Bob 1 Missed", "Ann 1 Made", "Ann 2 Made"]
  tab.reload()
  expect grid(tab)
    == ["Ann | Matches | Matches", "Bob | Explained: −25.00 | Matches", "Cy | Matches | +90.00"]
  expect tab.texts(css(".cause h3")) == ["Two digits are swapped in Cy’s box 2"]
  expect entries(tab) == [life]
  expect tab.texts(css(".entries small")) == ["Pay code · carried over · behind 1 figure"]
  expect rows(tab, "Figures to change") == [["Bob", "1", "3,000.00", "3,025.00", "+25.00", "1"]]
  tab.click("Withdraw: {life}")
  expect rows(tab, "Every employee").map(row => [row[0], row[1]])
    == [["Bob", "Breaks"], ["Ann", "No change"], ["Cy", "No change"]]
  tab.click("Withdraw, and break 1 statement")
  expect grid(tab)[1] == "Bob | −25.00 | Matches"
}

test "a partly made box keeps one reason, and the next draft is compared with this one" {
  set_time_limit(120s)
  tab = with_list_sent()
  expect revise(tab, draft(ann: "2000,420")) == ["Ann 2 Missed", "Ann 1 Partly made", "Bob 1 Made"]
  expect grid(tab)[1] == "Bob | Matches | Matches"
  expect entries(tab) == [voided, life]
  expect tab.has_text(css("hgroup"), "Tiny Co, 2026, draft 2")
  expect rows_in(downloaded(tab, "Download the list"))
    == ["E1,Ann,1,2000.00,2010.00,10.00,{life}", "E1,Ann,2,420.00,240.00,-180.00,{voided}"]
  expect rows_in(downloaded(tab, "Corrected statements"))
    == ["E1,Ann,2010.00,240.00", "E2,Bob,3025.00,360.00", "E3,Cy,1000.00,120.00"]

  expect revise(tab, draft()) == ["Ann 1 Made", "Ann 2 Made"]
  expect entries(tab) == [] and heading(tab) == "Tiny Co · 2026 · draft 3"
}

test "a box that's changed wrongly keeps no cause" {
  set_time_limit(120s)
  tab = with_list_sent()
  expect revise(tab, draft(ann: "2001,420"))
    == ["Ann 1 Changed wrongly", "Ann 2 Missed", "Bob 1 Made"]
  expect grid(tab)[0] == "Ann | −9.00 | Explained: +180.00"
  expect entries(tab) == [voided]
}

test "a box that wasn't listed is still unexplained or put right, and keeps its causes if unchanged" {
  set_time_limit(120s)
  tab = open_year(first_draft())
  accept(tab, voided)
  choose_draft(tab, draft())
  expect compared(tab) == ["Ann 2 Made", "Ann 1 Put right", "Bob 1 Put right"]
  expect revise(tab, first_draft())
    == ["Ann 2 Missed", "Ann 1 Still unexplained", "Bob 1 Still unexplained"]
  expect grid(tab)[..2] == ["Ann | −10.00 | Explained: +180.00", "Bob | −25.00 | Matches"]
  expect entries(tab) == [voided]
  expect rows(tab, "Figures to change") == [["Ann", "2", "420.00", "240.00", "−180.00", "1"]]
}

test "a cause that's carried in one box is offered again for another" {
  set_time_limit(120s)
  tab = open_year(first_draft())
  accept(tab, voided)
  expect revise(tab, draft(ann: "3510,420"))[1] == "Ann 1 Still unexplained"
  expect grid(tab)[0] == "Ann | +1,500.00 | Explained: +180.00"
  accept(tab, voided)
  expect progress(tab) == ["2", "1", "0"]
}

test "people who are absent have zeros, unless the file has only the statements that changed" {
  set_time_limit(120s)
  tab = with_list_sent()
  choose_draft(tab, ann_and_di)
  expect compared(tab)[..5] == [
    "Bob 2 Newly wrong",
    "Cy 1 Newly wrong",
    "Cy 2 Newly wrong",
    "Di 1 Newly wrong",
    "Bob 1 Changed wrongly",
  ]

  expect rows(tab, "Comparison")[4][3..6] == ["3,000.00", "0.00", "3,025.00"]
  expect counts(tab) == "4 1 0 0 0 2 0"
  unpaid = "In the draft, but not paid in 2026: Di."
  expect tab.texts(css(".alert")) == ["Paid, but not in the draft: Bob and Cy.", unpaid]
  tab.click(tick)
  expect compared(tab) == ["Di 1 Newly wrong", "Bob 1 Missed", "Ann 1 Made", "Ann 2 Made"]
  expect tab.texts(css(".alert")) == [unpaid]
  tab.click(offer)
  expect grid(tab) == [
    "Ann | Matches | Matches",
    "Bob | Explained: −25.00 | Matches",
    "Cy | Matches | Matches",
    "Di | +500.00 | Matches",
  ]
}

test "the tick is about one file, and does nothing while there's no offer" {
  set_time_limit(120s)
  tab = open_year(first_draft())
  choose_draft(tab, ann_and_di)
  tab.click(tick)
  give(tab, "rules", revised_year.rules)
  expect tab.has_text(css(".alert"), "Paid, but not in the draft: Bob and Cy.")
  tab.click("Remove the file of rules")
  expect tab.is_checked(tick)
  give(tab, "draft", ann_and_di)
  expect not tab.is_checked(tick)
}

test "leaving out someone who had no stubs makes her correction" {
  set_time_limit(120s)
  tab = with_list_sent("{first_draft()}\nE4,Di,500.00,0.00")
  tab.click("Di")
  tab.click("Correct it by hand")
  tab.click("Accept")
  expect revise(tab, draft()) == ["Ann 1 Made", "Ann 2 Made", "Bob 1 Made", "Di 1 Made"]
  expect entries(tab) == []
}

test "in the sample, one missed correction and one new mistake stand out from 45 that were made" {
  set_time_limit(120s)
  tab = open_tab("/")
  accept_every_true_cause(tab)
  tab.click("Corrections")
  corrected = downloaded(tab, "Corrected statements")
  lines = corrected.lines().map(line => {
    var cells = line.split(',').list().map(cell => Text(cell))
    if cells[1] == "Keiko Tanaka" { cells[3] = "9601.44" }
    if cells[1] == "Otis Freeman" { cells[2] = "43794.60" }
    cells.join(",")
  })

  choose_draft(tab, lines.join("\n"))
  expect counts(tab) == "1 0 1 0 0 45 0"
  expect compared(tab)[..2] == ["Otis Freeman 1 Newly wrong", "Keiko Tanaka 2 Missed"]
  tab.click(offer)
  tab.click("Statements")
  expect progress(tab) == ["14", "1", "1"]
  expect entries(tab) == [new_cap, "Check 10771 was left out"]
  expect rows(tab, "Figures to change").map(row => row[..3].join(" "))
    == ["Keiko Tanaka 2 9,601.44"]
  tab.click("Withdraw: {new_cap}")
  expect tab.texts(css("dialog .would-be-broken dd"))
    == ["Amara Okafor, Farid Haddad and Pia Novak"]
}

test "a draft with other boxes can't be a revision, and the screen says which" {
  set_time_limit(120s)
  tab = open_year(first_draft())
  choose_draft(tab, "Employee ID,1,3\nE1,2010,240")
  expect tab.is_disabled(offer) and not tab.is_disabled("Check this year")
  expect tab.is_visible(
    "A revised draft needs the same boxes, but box 3 is added and box 2 is missing."
  )
  expect counts(tab) == ""
}

test "there's no offer with another file, a refused one or another year" {
  set_time_limit(120s)
  tab = open_year(first_draft())
  tab.click("Files")
  expect not tab.is_visible(offer)
  for (part, text) in [
    ("stubs", revised_year.stubs),
    ("rules", revised_year.rules),
    ("rules", "Wrong"),
  ] {
    give(tab, "draft", draft())
    expect tab.is_visible(offer) and tab.is_visible(tick)
    give(tab, part, text)
    expect not tab.is_visible(offer) and not tab.is_visible(tick) and counts(tab) == ""
    tab.click("Remove the file of {part}")
  }

  tab.type("Tax year", "2027")
  expect not tab.is_visible(offer)
  tab.type("Tax year", "2026")
  expect tab.is_visible(offer)
  give(tab, "draft", "Employee ID,1,2\nE1,lots,240")
  expect not tab.is_visible(offer)
}

test "opening a year in any other way drops the comparison and the number, once she agrees" {
  set_time_limit(120s)
  tab = with_list_sent()
  _ = revise(tab, draft())
  tab.click("Files")
  var (button, agree) = ("Check this year", "Start a new list")
  match each("draft", "rules", "year", "sample") {
    "draft" => give(tab, "draft", first_draft())
    "rules" => give(tab, "rules", revised_year.rules)
    "year" => tab.type("Tax year", "2027")
    else => (button, agree) = ("Start over with the sample", "Start over")
  }

  tab.click(button)
  expect tab.has_text(css("dialog"), "The comparison and the draft’s number will be dropped.")
  tab.click("Cancel")
  expect heading(tab) == "Tiny Co · 2026 · draft 2"
  tab.click(button)
  tab.click(agree)
  tab.visit("/comparison")
  expect not heading(tab).contains("draft") and tab.has_text(css(".empty"), "the first draft")
}

test "a new name for the company comes with a revised draft, and drops nothing by itself" {
  set_time_limit(120s)
  tab = with_list_sent()
  choose_draft(tab, draft())
  tab.type("Company", "Tiny Inc")
  tab.click(offer)
  expect heading(tab) == "Tiny Inc · 2026 · draft 2"
  tab.click("Files")
  tab.type("Company", "Tiny LLC")
  tab.click("Check this year")
  tab.click("Comparison")
  expect heading(tab) == "Tiny LLC · 2026 · draft 2" and counts(tab) == "0 0 0 0 0 3 0"
}

test "a ticked file is only opened as a whole draft once she has been told" {
  set_time_limit(120s)
  tab = open_year(first_draft())
  choose_draft(tab, ann_and_di)
  tab.click(tick)
  tab.click("Check this year")
  expect tab.has_text(css("dialog"), "anyone who isn’t in it will have no statement")
  tab.click("Start a new list")
  expect grid(tab)[2] == "Bob | −3,025.00 | −360.00"
}

test "a draft that's waiting in one tab is compared with what another has opened since" {
  set_time_limit(120s)
  tab = with_list_sent()
  choose_draft(tab, draft())
  _ = revise(open_tab("/"), draft(ann: "2000,420"))
  expect compared(tab) == ["Ann 1 Made", "Ann 2 Made"]
  tab.click(offer)
  expect heading(tab) == "Tiny Co · 2026 · draft 3"
}
