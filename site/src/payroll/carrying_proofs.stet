part of carrying

// A box that's now correct has no cause, and one that's unchanged and wrong has those that it had.
spec fn keeps_its_causes(revision: Revision, kept: Review, id: Str, box: Str) -> Bool {
  revised = person_in(revision.books, id).drafted(box)
  causes = kept.bearing_on(id, box)
  if revised == revision.correct(id, box) { return causes.is_empty() }
  revised != person_in(revision.earlier, id).drafted(box)
    or causes == revision.review.bearing_on(id, box)
}

proof fn same_rule_changes(a: [Entry], b: [Entry]) {
  require a.size == b.size
    and every i, entry in a { changes_to_rules([entry]) == changes_to_rules([b[i]]) }
  claim changes_to_rules(a) == changes_to_rules(b)

  if a.size > 0 { same_rule_changes(a[..a.size - 1], b[..b.size - 1]) }
}

proof fn causes_are_kept(
  revision: Revision,
  verdicts: [Verdict],
  kept: Review,
  id: Text,
  box: Text,
) {
  spec sent = revision.review

  require revision.is_judged(verdicts, id, box)
  require every it in verdicts { revision.is_fair(it) }
  require kept.entries.size == sent.entries.size
  require every at, entry in kept.entries {
    is_narrowed(entry, sent.entries[at], at, verdicts, id, box)
  }

  claim keeps_its_causes(revision, kept, id, box)

  spec revised = person_in(revision.books, id).drafted(box)
  if revised == revision.correct(id, box) {
    prove every entry in kept.entries { entry.bearing_on(id, box).is_empty() }
  } else if revised == person_in(revision.earlier, id).drafted(box) {
    flat_map_same(
      kept.entries,
      it => it.bearing_on(id, box),
      sent.entries,
      it => it.bearing_on(id, box),
    )
  }
}

spec fn is_narrowed(
  now: Entry,
  was: Entry,
  position: Int,
  verdicts: [Verdict],
  id: Str,
  box: Str,
) -> Bool {
  is_kept = any it in verdicts { it.row.id == id and it.row.box == box and it.keeps(position) }
  now.bearing_on(id, box) == if is_kept { was.bearing_on(id, box) } else { [] }
}

spec fn expected_on(rules: Rules, review: Review, employee: Employee, box: Str, year: Int) -> Usd {
  changes = review.bearing_on(employee.id, box)
  drafted_with(changes, rules.for_box(box), employee.id, employee.checks, box, year)
}

// The two lists have the same rules, and expect the same figure in every box.
spec fn are_alike(books: Books, rules: Rules, a: Review, b: Review) -> Bool {
  have_same_rules(a, b) and every employee in books.employees {
    every box in books.boxes {
      expected_on(rules, a, employee, box.id, books.year)
        == expected_on(rules, b, employee, box.id, books.year)
    }
  }
}
