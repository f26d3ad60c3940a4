// Takes a revised draft into books that are already open.
import ../payroll/books { Books, Box, have_same_stubs, person_in }
import ../payroll/wording
import ./joining { are_stubs_of, draft_of, is_from, join, stubs_of }
import ./reading { Draft, Stubs }

// The books with a revised draft in place of theirs. If it has only the statements that changed,
// everyone else keeps the one that they had.
pub fn revised(books: Books, draft: Draft, has_only_changes: Bool) -> Books {
  spec are_well_formed = books.employees.all_distinct(it => it.id)
    and draft.employees.all_distinct(it => it.id)
    and draft.employees.all(it => it.checks.is_empty())

  claim result.boxes == draft.boxes and result.employees.all_distinct(it => it.id)
  claim if are_well_formed { have_same_stubs(result, books) }

  earlier = if has_only_changes { draft_of(books).employees } else { [] }
  prove earlier.all(it => it.checks.is_empty())
  employees = Map.of(earlier + draft.employees, it => (it.id, it)).values()
  (stubs, whole) = (stubs_of(books), Draft { ..draft, employees })
  joined = join(books.company, books.year, stubs, whole)
  prove whole.employees.all_distinct(it => it.id)
  prove if are_well_formed { whole.employees.all(it => it.checks.is_empty()) }
  prove if are_well_formed { stubs.employees.all_distinct(it => it.id) }
  prove every id: Text {
    if are_well_formed { person_in(joined, id).checks == person_in(books, id).checks }
  } by {
    checks_are_kept(books, stubs, whole, joined, id)
  }

  joined
}

proof fn checks_are_kept(books: Books, stubs: Stubs, draft: Draft, joined: Books, id: Text) {
  require books.employees.all_distinct(it => it.id) and joined.employees.all_distinct(it => it.id)
  require are_stubs_of(stubs, books) and draft.employees.all(it => it.checks.is_empty())
  require every employee in joined.employees { is_from(employee, stubs, draft) }
  require every paid in stubs.employees {
    any it in joined.employees { it.id == paid.id and it.checks == paid.checks }
  }

  claim person_in(joined, id).checks == person_in(books, id).checks
}

// Why a draft with these boxes can't be a revision of the earlier one, or none if it can.
pub fn box_mismatch(earlier: [Box], boxes: [Box]) -> Text? {
  (before, after) = (earlier.map(box => box.id), boxes.map(box => box.id))
  differences = [
    (after.filter(id => not before.has(id)), "added"),
    (before.filter(id => not after.has(id)), "missing"),
  ]

  said = differences
    .filter(((ids, _)) => not ids.is_empty())
    .map(
      ((ids, how)) => "{wording.boxes_named(ids)} {if ids.size == 1 { "is" } else { "are" }} {how}"
    )
  if said.is_empty() { return none }
  "A revised draft needs the same boxes, but {said.join(" and ")}."
}
