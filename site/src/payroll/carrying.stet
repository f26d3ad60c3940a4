// The correction list as it carries over to a revised draft.
import ./basis { Basis, BoxKey }
import ./books { Books }
import ./cause { Cause }
import ./comparison { Revision, Verdict }
import ./corrections { is_moved }
import ./review { Entry, Review }
import ./statement { cell_of }

pub fn carried_over(revision: Revision) -> Review {
  (sent, verdicts) = (revision.review, revision.verdicts())
  entries = List.filled_by(sent.entries.size, at => narrowed(sent.entries[at], at, verdicts))
  without_idle_causes(revision.books, Review { ..sent, entries })
}

// The entry at this position, left in just the boxes that keep it.
fn narrowed(entry: Entry, position: Int, verdicts: [Verdict]) -> Entry {
  (:fault(cause) | :carried(cause, _)) = entry else return entry
  fault = entry.as_fault() else panic("a cause is a fault")
  var boxes = Set<BoxKey>()
  for verdict in verdicts {
    row = verdict.row
    keeps_it = row.revised == row.earlier or verdict.reason_left == position
    if keeps_it and fault.concerns(row.id, row.box) { boxes.add((row.id, row.box)) }
  }

  :carried(cause, boxes)
}

// Causes can cover for each other, so that none is missed until the others have gone. So they leave
// one at a time, the latest first.
fn without_idle_causes(books: Books, take review: Review) -> Review {
  loop {
    count = review.entries.size
    for position in reverse 0..count {
      if is_idle(books, review, position) { review.carry_out(:withdraw(position)) }
    }

    if review.entries.size == count { return review }
  }
}

// Whether the entry is a cause that moves no figure.
fn is_idle(books: Books, review: Review, position: Int) -> Bool {
  fault = review.entries[position].as_fault() else return false
  (basis, without) = (review.basis(), review.after(:withdraw(position)).basis())
  alone = Basis { rules: basis.rules, faults: [fault] }
  for employee in books.employees {
    for box in books.boxes {
      if not fault.concerns(employee.id, box.id) { continue }
      cell = cell_of(employee, box.id, books.year, basis)
      if is_moved(cell, employee, box.id, books.year, alone, without) { return false }
    }
  }

  true
}
