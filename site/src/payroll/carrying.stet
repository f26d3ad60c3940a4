// The correction list as it carries over to a revised draft.
import ./basis { Basis }
import ./books { Books, Employee, have_same_stubs, person_in }
import ./comparison { Revision, Verdict }
import ./corrections { is_moved }
import ./faults { BoxKey }
import ./money { Usd }
import ./review {
  Entry, Review, causes_leave_the_rules, changes_to_rules, have_same_rules,
  withdrawal_leaves_other_boxes,
}
import ./rules { Rules }
import ./statement { cell_of, drafted_with }

part carrying_proofs

pub fn carried_over(revision: Revision) -> Review {
  claim have_same_rules(result, revision.review)
  claim are_alike(revision.books, revision.review.basis().rules, result, box_by_box(revision))

  without_idle_causes(revision.books, revision.review.basis().rules, box_by_box(revision))
}

// What opening a revised draft does to any one of its boxes.
pub proof fn revision_does_no_harm(revision: Revision, employee: Employee, box: Text) {
  require have_same_stubs(revision.books, revision.earlier)
  require revision.books.employees.all_distinct(it => it.id)
  require any it in revision.books.employees { identical(it, employee) }
  require revision.books.boxes.any(it => it.id == box)
    and revision.earlier.boxes.any(it => it.id == box)

  spec opened = carried_over(revision)
  spec was = cell_of(
    person_in(revision.earlier, employee.id),
    box,
    revision.earlier.year,
    revision.review.basis(),
  )
  spec now = cell_of(employee, box, revision.books.year, opened.basis())

  // No correct figure changes, and a box that now has its own matches.
  claim now.rebuilt == was.rebuilt
  claim if now.draft == now.rebuilt { now.status() == :matches }

  // A box that's unchanged and still wrong is just as it was, so a missed correction stays listed.
  claim if now.draft == was.draft and was.draft != was.rebuilt { now == was }

  causes_leave_the_rules(opened, revision.review)
  prove keeps_its_causes(revision, box_by_box(revision), employee.id, box)
}

// Every entry is still there, though some may be left in no box.
fn box_by_box(revision: Revision) -> Review {
  claim have_same_rules(result, revision.review)
  claim every employee in revision.books.employees {
    every box in revision.earlier.boxes { keeps_its_causes(revision, result, employee.id, box.id) }
  }

  (sent, verdicts) = (revision.review, revision.verdicts())
  entries = List.filled_by(sent.entries.size, at => narrowed(sent.entries[at], at, verdicts))
  kept = Review { ..sent, entries }
  proof same_rule_changes(kept.entries, sent.entries)
  prove every employee in revision.books.employees {
    every box in revision.earlier.boxes { keeps_its_causes(revision, kept, employee.id, box.id) }
  } by {
    causes_are_kept(revision, verdicts, kept, employee.id, box.id)
  }

  kept
}

// The entry at this position, left in just the boxes that keep it.
fn narrowed(entry: Entry, position: Int, verdicts: [Verdict]) -> Entry {
  claim changes_to_rules([result]) == changes_to_rules([entry])
  claim every id: Text, box: Text { is_narrowed(result, entry, position, verdicts, id, box) }

  cause = entry.cause() else return entry
  fault = entry.as_fault() else panic("a cause is a fault")
  var boxes = Set<BoxKey>()
  for at, verdict in verdicts {
    invariant every id: Text, box: Text {
      boxes.has((id, box))
        == (fault.concerns(id, box) and any it in verdicts[..at] {
          it.row.id == id and it.row.box == box and it.keeps(position)
        })
    }

    row = verdict.row
    if verdict.keeps(position) and fault.concerns(row.id, row.box) { boxes.add((row.id, row.box)) }
  }

  :carried(cause, boxes)
}

// Causes can cover for each other, so that none is missed until the others have gone. So they leave
// one at a time, the latest first.
fn without_idle_causes(books: Books, rules: Rules, take review: Review) -> Review {
  claim are_alike(books, rules, result, old review)

  loop {
    count = review.entries.size
    for position in reverse 0..count {
      if is_idle(books, rules, review, position) { review = review.after(:withdraw(position)) }
    }

    if review.entries.size == count { return review }
  }
}

// Whether the entry is a cause that moves no figure.
fn is_idle(books: Books, rules: Rules, review: Review, position: Int) -> Bool {
  claim if result {
    are_alike(books, rules, review.after(:withdraw(position)), review)
  }

  fault = review.entries[position].as_fault() else return false
  rest = review.after(:withdraw(position))
  proof withdrawal_leaves_other_boxes(review, rest, position)

  basis = Basis { rules, faults: review.faults() }
  (alone, without) = (Basis { rules, faults: [fault] }, Basis { rules, faults: rest.faults() })
  books.employees.all(employee => books.boxes.all(box => {
    if not fault.concerns(employee.id, box.id) { return true }
    cell = cell_of(employee, box.id, books.year, basis)
    not is_moved(cell, employee, box.id, books.year, alone, without)
  }))
}
