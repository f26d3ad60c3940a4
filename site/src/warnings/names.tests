// Whatever the stubs and the draft call an ID, she's told just when that's more than one person.
import ../files/joining { draft_of, join, stubs_of }
import ../files/reading { Draft, Stubs, read_draft, read_stubs }
import ../payroll/rules { Rules }
import ./warnings { warnings }

// These are in alphabetical order. A download has the ID where a name is blank.
table Written  | text: Str               | person: Str {
  blank        | ""                      | ""
  bare_comma   | ", "                    | ""
  amy          | "Amy Lee"               | "Amy"
  ann          | "Ann De Luca"           | "Ann"
  bob          | "bob"                   | "Bob"
  ann_reversed | "DELUCA,Ann"            | "Ann"
  own_id       | "E1"                    | ""
  eva          | "Éva Roy"               | "Eva"
  may          | "May Lee"               | "May"
  eva_reversed | "roy,\u{a0} E\u{301}VA" | "Eva"
}

type Rows = List<Written> where 1 <= it.size <= 4

// E2's name is never in doubt, and mustn't be taken for one of E1's.
fn stubs_naming(names: [Written]) -> Stubs {
  rows = names.map(name => "E1,\"{name.text}\",2026-05-01,1")
  read_stubs("Employee ID,Name,Paid on,Pay\nE2,Zed,2026-05-01,1\n{rows.join("\n")}")
}

fn draft_naming(name: Written) -> Draft {
  read_draft("Employee ID,Name,1\nE1,\"{name.text}\",1\nE2,Zed,1")
}

fn books_of(stubs: Stubs, draft: Draft) -> Books { join("Tiny Co", 2026, stubs, draft) }

fn told(books: Books) -> Text {
  warnings(books, Rules {}).filter_map(it => it.strip_prefix("IDs with different names: ")).join("")
}

fn due(names: [Written]) -> Text {
  var people = Set<Text>(), shown = List<Text>()
  for name in Written.all {
    if names.has(name) and name.person != "" and people.add(name.person) { shown.push(name.text) }
  }

  if shown.size < 2 { "" } else { "E1 ({shown.join(" / ")})." }
}

test "each person that an ID is given to is named once, alphabetically, if there are several" (
  on_stubs: Rows,
  drafted: Written,
) {
  books = books_of(stubs_naming(on_stubs), draft_naming(drafted))
  expect told(books) == due(on_stubs + [drafted])
  expect books_of(stubs_of(books), draft_of(books)) == books
}

test "so it is when the open year stands in for one of the files" (
  on_stubs: Rows,
  restubbed: Rows,
  redrafted: Written,
) {
  open = books_of(stubs_naming(on_stubs), draft_naming(:amy))
  expect told(books_of(stubs_naming(restubbed), draft_of(open))) == due(restubbed + [Written.amy])

  // If the new draft has no name, the statement keeps the one that it had.
  kept = if redrafted is :blank | :own_id { Written.amy } else { redrafted }
  expect told(books_of(stubs_of(open), draft_naming(redrafted))) == due(on_stubs + [kept])
}

test "a long list of IDs is shortened" {
  rows = List.filled_by(5, i => "E{i},Bob,2026-05-01,1\nE{i},Ann,2026-05-02,1")
  stubs = read_stubs("Employee ID,Name,Paid on,Pay\n{rows.join("\n")}")
  expect told(books_of(stubs, read_draft("Employee ID,1\nE0,2")))
    == "E0 (Ann / Bob), E1 (Ann / Bob), E2 (Ann / Bob) and 2 others."
}
