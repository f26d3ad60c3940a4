// Which check is blamed when several of a person's would fit.
import test_tabs { BrowserTab, css }
import ../test_helpers/downloads { correct_figures, whys }
import ../test_helpers/steps { accept, cards, check_either_way, check_files }

with test_tabs

const headings = "Employee ID,Name,Check,Work through,Paid on,Pay"

const ann_past_both_ends = """
  E1,Ann,100,2025-12-12,2025-12-19,2000.10
  E1,Ann,101,2026-06-12,2026-06-19,2000.10
  E1,Ann,102,2026-12-11,2026-12-18,2000.10
  E1,Ann,103,2026-12-25,2027-01-04,2000.10
  """

const bob_into_january =
  "E2,Bob,201,2026-06-12,2026-06-19,900.15\nE2,Bob,202,2026-12-25,2027-01-04,700.15"

const counted_in_january = "Pay dated Jan 4, 2027 was counted in 2026"
const guess_for_ann = "Another check would fit too, so this is a guess for Ann."

// Each person is given as their stubs and their row of the draft.
fn check(people: [(Str, Str)]) -> BrowserTab {
  check_either_way(
    "{headings}\n{people.map(it => it.0).join("\n")}",
    "Employee ID,Name,1\n{people.map(it => it.1).join("\n")}",
  )
}

// What the only cause's review says about another check.
fn said_of_another(tab: BrowserTab) -> List<Text> {
  tab.click(css(".cause button"))
  tab.texts(css("dialog p")).filter(it => it.lower_ascii().contains("another check"))
}

test "the pay date that fits the most people is blamed, and the review says that it's a guess" {
  set_time_limit(120s)
  (bobs, cause) = each(
    (Text(bob_into_january), counted_in_january),
    (
      bob_into_january.replace("2026-12-25,2027-01-04", "2025-12-12,2025-12-19"),
      "Pay dated Dec 19, 2025 was counted in 2026",
    ),
  )
  tab = check([(ann_past_both_ends, "E1,Ann,6000.30"), (bobs, "E2,Bob,1600.30")])
  expect cards(tab) == ["{cause}: Fixes 2, Breaks 0"]
  expect said_of_another(tab) == [guess_for_ann]
}

test "for one person, it's the date nearest the year's end" {
  set_time_limit(120s)
  tab = check([(ann_past_both_ends, "E1,Ann,6000.30")])
  expect cards(tab) == ["{counted_in_january}: Fixes 1, Breaks 0"]
  expect said_of_another(tab) == [guess_for_ann]
}

test "where only one check fits, the review says nothing of another" {
  set_time_limit(120s)
  (drafted, cause) =
    each(("1600.30", counted_in_january), ("1800.30", "Check 201 was counted twice"))
  tab = check([(bob_into_january, "E2,Bob,{drafted}")])
  expect cards(tab) == ["{cause}: Fixes 1, Breaks 0"]
  expect said_of_another(tab) == []
}

const ann_salaried =
  "E1,Ann,101,,2026-03-06,2000.10\nE1,Ann,102,,2026-06-19,2000.10\nE1,Ann,103,,2026-12-18,2000.10"

const bob_hourly =
  "E2,Bob,201,,2026-03-06,900.15\nE2,Bob,202,,2026-06-19,700.15\nE2,Bob,203,,2026-12-18,800.35"

test "someone else's check shows which of a salaried person's was left out" {
  set_time_limit(120s)
  tab = check([(ann_salaried, "E1,Ann,4000.20"), (bob_hourly, "E2,Bob,1700.50")])
  expect cards(tab) == ["2 checks dated Jun 19, 2026 were left out: Fixes 2, Breaks 0"]
  expect said_of_another(tab) == [guess_for_ann]
  tab.click("Accept")
  expect whys(tab) == ["Ann 1: Check 102 was left out", "Bob 1: Check 202 was left out"]
}

test "alone, it's her last, unless one crosses the year's boundary" {
  set_time_limit(120s)
  (dates, cause) = each(
    (",2026-03-06", "Check 103 was left out"),
    ("2025-12-26,2026-01-02", "Pay dated Jan 2, 2026 was left out of 2026"),
  )
  tab = check([(ann_salaried.replace(",2026-03-06", dates), "E1,Ann,4000.20")])
  expect cards(tab) == ["{cause}: Fixes 1, Breaks 0"]
  expect said_of_another(tab) == [guess_for_ann]
}

test "checks that only fit together, by the date of the work, are no guess" {
  set_time_limit(120s)
  stubs = """
    E1,Ann,101,2025-12-26,2026-01-02,500.10
    E1,Ann,102,,2026-06-19,700.25
    E1,Ann,103,2026-12-25,2027-01-04,900.45
    """
  (tab, cause) = (check([(stubs, "E1,Ann,1600.70")]), "Checks were counted by the date of the work")
  expect cards(tab) == ["{cause}: Fixes 1, Breaks 0"]
  expect said_of_another(tab) == []
  tab.click("Accept")
  expect correct_figures(tab) == ["Ann 1200.35: {cause}"]
}

const headings_with_status = "Employee ID,Name,Check,Work through,Paid on,Status,Pay"

test "a voided check and a January one that each fit are both offered, as guesses" {
  set_time_limit(120s)
  stubs = """
    {headings_with_status}
    E1,Ann,101,,2026-03-06,Void,500.10
    E1,Ann,102,,2026-06-19,Paid,700.25
    E1,Ann,103,2026-12-25,2027-01-04,Paid,500.10
    """
  tab = check_either_way(stubs, "Employee ID,Name,1\nE1,Ann,1200.35")
  causes = ["Voided check 101 was counted", counted_in_january]
  expect cards(tab) == causes.map(cause => "{cause}: Fixes 1, Breaks 0")
  for cause in causes {
    tab.click("Review: {cause}")
    expect tab.is_visible(guess_for_ann)
    tab.click("Cancel")
  }
}

test "of two rows that differ only in their work dates, a void cancels the first in the file" {
  set_time_limit(120s)
  (first, second, cause) = each(
    ("2025-12-26", "2026-01-01", "Check 101 was left out"),
    ("2026-01-01", "2025-12-26", "Pay dated Jan 2, 2026 was left out of 2026"),
  )
  stubs = """
    {headings_with_status}
    E1,Ann,101,{first},2026-01-02,Paid,500.10
    E1,Ann,101,{second},2026-01-02,Paid,500.10
    E1,Ann,101,,2026-01-09,Void,-500.10
    E1,Ann,102,,2026-06-19,Paid,700.25
    """
  tab = check_files(stubs, "Employee ID,Name,1\nE1,Ann,700.25")
  expect cards(tab) == ["{cause}: Fixes 1, Breaks 0"]
  accept(tab, cause)
  expect correct_figures(tab) == ["Ann 1200.35: {cause}"]
}
