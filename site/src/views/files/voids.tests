// Stubs with rows that cancel each other, followed from the Files screen to the grid and the
// corrections.
import test_tabs { BrowserTab, css }
import /site/src/test_helpers/downloads { downloaded }
import /site/src/test_helpers/saved_years { open_saved }
import /site/src/test_helpers/steps { accept, choose_files, give, progress, rows, said_of }

with test_tabs

const paid = "E1,Ann,102,2026-03-20,Paid,1500.00,180.00"
const reversal = "E1,Ann,102,2026-03-24,Void,-1500.00,-180.00"
const refund = "E1,Ann,102,2026-03-20,Paid,,-40.00"
const refund_negated = "E1,Ann,102,2026-03-24,Void,,40.00"
const was_counted = "Voided check 102 was counted"

// Ann's check 101 is on line 2, and these rows follow it.
fn stubs_with(more: [Str]) -> Text {
  "Employee ID,Name,Check,Paid on,Status,Pay,Tax\nE1,Ann,101,2026-03-06,Paid,2000.00,240.00\n"
    + more.join("\n")
}

// `drafted` has Ann's boxes 1 and 2, and `cap` is box 1's.
fn choose_year(stubs: Str, drafted: Str, cap: Str = "") -> BrowserTab {
  rules = "Pay code,1,2\nPay,Add,\nTax,,Add\nYearly cap,{cap},"
  choose_files(stubs, "Employee ID,Name,1,2\nE1,Ann,{drafted}", rules: rules)
}

fn check_year(stubs: Str, drafted: Str, cap: Str = "") -> BrowserTab {
  tab = choose_year(stubs, drafted, cap: cap)
  expect tab.value("Tax year") == "2026"
  tab.click("Check this year")
  tab
}

fn expect_a_match(tab: BrowserTab) {
  expect rows(tab, "Statements") == [["Ann", "Matches", "Matches"]]
  expect tab.count(css(".cause")) == 0
}

// The page is reloaded first, so the download is of what was saved.
fn open_the_download(tab: BrowserTab) {
  tab.reload()
  tab.click("Files")
  give(tab, "stubs", downloaded(tab, "Download the stubs"))
  tab.click("Check this year")
}

test "a check and its reversal are one voided check, which is downloaded as one" {
  tab = check_year(stubs_with([paid, reversal]), "2000.00,240.00")
  listed: List<List<Text>> = [
    ["101", "Mar 6, 2026", "Mar 6, 2026", "", "2,000.00", "2,000.00"],
    ["102", "Mar 20, 2026", "Mar 20, 2026", "Voided, so not counted", "1,500.00", "2,000.00"],
  ]

  expect_a_match(tab)
  tab.click("Ann")
  expect tab.has_text(css("hgroup"), "E1 · 2 pay stubs")
  expect rows(tab, "Checks") == listed

  open_the_download(tab)
  expect_a_match(tab)
  tab.click("Ann")
  expect rows(tab, "Checks") == listed
}

test "a draft that counted a reversed check is corrected down, though the reversal comes first" {
  stubs = stubs_with([paid]).replace("Tax\n", "Tax\n{reversal}\n")
  tab = check_year(stubs, "3500.00,420.00")
  expect rows(tab, "Statements") == [["Ann", "+1,500.00", "+180.00"]]
  accept(tab, was_counted)
  tab.click("Corrections")
  expect rows(tab, "Figures to change") == [
    ["Ann", "1", "3,500.00", "2,000.00", "−1,500.00", "1"],
    ["Ann", "2", "420.00", "240.00", "−180.00", "1"],
  ]
}

test "a December check that's reversed and paid again in January leaves the year" {
  stubs = stubs_with([
    "E1,Ann,102,2026-12-30,Paid,1500.00,180.00",
    "E1,Ann,102,2027-01-04,Void,-1500.00,-180.00",
    "E1,Ann,102,2027-01-05,Paid,1500.00,180.00",
  ])

  expect_a_match(check_year(stubs, "2000.00,240.00"))
}

test "two identical rows are read if one of them is reversed, and refused if not" {
  tab = check_year(stubs_with([paid, reversal, paid]), "3500.00,420.00")
  expect_a_match(tab)
  tab.click("Files")
  give(tab, "stubs", stubs_with([paid, paid]))
  expect said_of(tab, "stubs")
    == "stubs.csv wasn’t read. On line 4, check 102 is listed a second time."
}

test "a reversal cancels a row that's already Void, and not an earlier Paid one" {
  stubs = stubs_with([
    "E1,Ann,102,2026-03-20,Void,1500.00,180.00",
    reversal,
    "E1,Ann,102,2026-03-19,Paid,1500.00,180.00",
  ])

  expect_a_match(check_year(stubs, "3500.00,420.00"))
}

test "a reversal with other amounts, another employee or no number has the file refused" {
  (right, wrong) = each(
    ("-1500.00", "-1499.99"),
    ("E1,Ann,102,2026-03-24", "E2,Bo,102,2026-03-24"),
    (",102,", ",,"),
  )
  tab = choose_year(stubs_with([paid, reversal]).replace(right, wrong), "2000.00,240.00")
  expect said_of(tab, "stubs").starts_with("stubs.csv wasn’t read. On line 4, ")
  expect said_of(tab, "stubs").ends_with("Add the original check or remove the row.")
  expect tab.is_disabled("Check this year")
  expect tab.texts(css(".alert")) == []
}

test "a negative Paid row is an adjustment that counts" {
  tab = check_year(stubs_with([paid, reversal.replace("Void", "Paid")]), "2000.00,240.00")
  expect_a_match(tab)
  tab.click("Ann")
  expect tab.has_text(css("hgroup"), "E1 · 3 pay stubs")
  expect rows(tab, "Checks").map(row => row[3]) == ["", "", ""]
}

test "a refund and the Void row that negates it are one voided check, in any order" {
  set_time_limit(120s)
  var lines = stubs_with([refund, refund_negated]).lines().map(line => Text(line))
  lines.swap(1, each(1..=3))
  lines.swap(2, each(2..=3))
  tab = choose_year(lines.join("\n"), "2000.00,240.00")
  expect tab.texts(css(".alert")) == []
  tab.click("Check this year")
  expect_a_match(tab)
  tab.visit("/employees?id=E1&box=2")
  expect tab.has_text(css("hgroup"), "E1 · 2 pay stubs")
  expect rows(tab, "Checks") == [
    ["101", "Mar 6, 2026", "Mar 6, 2026", "", "240.00", "240.00"],
    ["102", "Mar 20, 2026", "Mar 20, 2026", "Voided, so not counted", "−40.00", "240.00"],
  ]
}

test "a draft that counted a voided refund is corrected up" {
  tab = check_year(stubs_with([refund, refund_negated]), "2000.00,200.00")
  if each(false, true) { open_the_download(tab) }
  expect rows(tab, "Statements") == [["Ann", "Matches", "−40.00"]]
  accept(tab, was_counted)
  tab.click("Corrections")
  expect rows(tab, "Figures to change") == [["Ann", "2", "200.00", "240.00", "+40.00", "1"]]
}

test "a voided check cancels a Paid row that negates it, unless that has another number" {
  set_time_limit(120s)
  voided = paid.replace("Paid", "Void")
  taken_back = reversal.replace("Void", "Paid")
  (stubs, drafted) = each(
    (stubs_with([voided, taken_back]), "2000.00,240.00"),
    (stubs_with([paid, reversal, taken_back]), "2000.00,240.00"),
    (stubs_with([voided, taken_back.replace("102", "103")]), "500.00,60.00"),
  )
  tab = check_year(stubs, drafted)
  expect_a_match(tab)
  open_the_download(tab)
  expect_a_match(tab)
}

test "of a refund that's paid in December and again in January, December's is cancelled" {
  stubs = stubs_with([
    "E1,Ann,102,2026-12-30,Paid,,-40.00",
    "E1,Ann,102,2027-01-04,Void,,40.00",
    "E1,Ann,102,2027-01-05,Paid,,-40.00",
  ])

  tab = choose_year(stubs, "2000.00,240.00")
  tab.type("Tax year", "2026")
  tab.click("Check this year")
  expect_a_match(tab)
}

test "a check that only moves pay between codes is voided by its opposite" {
  stubs = stubs_with([
    "E1,Ann,102,2026-03-20,Paid,-40.00,40.00",
    "E1,Ann,102,2026-03-24,Void,40.00,-40.00",
  ])

  expect_a_match(check_year(stubs, "2000.00,240.00"))
}

test "a refund whose only row is Void has the file refused" {
  tab = choose_year(stubs_with([refund.replace("Paid", "Void")]), "2000.00,240.00")
  expect said_of(tab, "stubs").starts_with("stubs.csv wasn’t read. On line 3, this reversal has no")
}

test "a reversed check explains a box that it took up to its cap" {
  tab = check_year(stubs_with([paid, reversal]), "3000.00,420.00", cap: "3000.00")
  expect rows(tab, "Statements") == [["Ann", "+1,000.00", "+180.00"]]
  accept(tab, was_counted)
  expect progress(tab) == ["0", "1", "0"]
}

// Its reversal was saved as a voided check of its own, with negative amounts.
const saved_with_a_reversal =
  `{"books":{"company":"Tiny Co","year":2026,"codes":["Pay"],"boxes":[{"id":"1","title":""}],`
    + `"employees":[{"id":"E1","name":"Ann","checks":[`
    + `{"id":2,"number":"102","worked_through":"2026-03-20","paid_on":"2026-03-20",`
    + `"is_void":false,"lines":[{"code":"Pay","amount":1500.00}]},`
    + `{"id":3,"number":"102","worked_through":"2026-03-24","paid_on":"2026-03-24",`
    + `"is_void":true,"lines":[{"code":"Pay","amount":-1500.00}]}],"draft":{"1":0.00}}]},`
    + `"review":{"supplied_rules":{"boxes":{"1":{"feeds":{"Pay":"add"}}}},"entries":[]},`
    + `"is_sample":false}`

test "a year that's already saved keeps its figures, until its stubs are opened again" {
  tab = open_saved("/", saved_with_a_reversal)
  expect tab.has_text(css("hgroup"), "from 2 pay stubs")
  expect rows(tab, "Statements") == [["Ann", "−1,500.00"]]
  open_the_download(tab)
  expect rows(tab, "Statements") == [["Ann", "Matches"]]
}

test "so does one that was saved with a refund that a Void row negates" {
  saved = saved_with_a_reversal
    .replace(
      `false,"lines":[{"code":"Pay","amount":1500`,
      `false,"lines":[{"code":"Pay","amount":-40`,
    )
    .replace("-1500", "40")
  tab = open_saved("/", saved)
  expect rows(tab, "Statements") == [["Ann", "+40.00"]] and tab.count(css(".alert")) == 0
  open_the_download(tab)
  expect rows(tab, "Statements") == [["Ann", "Matches"]]
}
