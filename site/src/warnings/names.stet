// Finds the IDs that the files give to more than one person.
import unicode
import extra/text_order
import ../payroll/books { Books }

// A name without its case or commas. `letters` are those of all its words, sorted.
data Spelling { words: List<Text>, letters: List<Char> }

// Each of them, as "E1 (Ann / Bob)".
pub fn ids_with_different_names(books: Books) -> List<Text> {
  books.employees.filter_map(employee => {
    on_stubs = try books.stub_names.get(employee.id)

    // The ID stands in for a blank name, here and in the downloads.
    names = different((on_stubs + [employee.name]).filter(name => name != employee.id))
    if names.size < 2 { return none }
    "{employee.id} ({names.join(" / ")})"
  })
}

// The names in alphabetical order, each in the first of its spellings.
fn different(names: [Text]) -> List<Text> {
  var kept = List<Text>(), seen = List<Spelling>()
  for name in names.sorted_by(it => (text_order.sort_key(it), Text(it))) {
    spelling = spelling_of(name)
    if spelling.words.is_empty() or seen.any(other => are_one_name(spelling, other)) { continue }
    kept.push(name)
    seen.push(spelling)
  }

  kept
}

fn spelling_of(name: Str) -> Spelling {
  plain = unicode.name_key(name.replace(",", " "))
  words = unicode.words(plain).map(word => Text(word))
  Spelling { words, letters: words.join("").chars.list().sorted() }
}

// Words may be in any order or run together, as in Ann De Luca and DELUCA, Ann. But Amy isn't May.
fn are_one_name(a: Spelling, b: Spelling) -> Bool {
  a.letters == b.letters and (has_words_of(a, b) or has_words_of(b, a))
}

fn has_words_of(name: Spelling, other: Spelling) -> Bool {
  run_together = name.words.join("")
  other.words.all(word => run_together.contains(word))
}
