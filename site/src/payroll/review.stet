// The specialist's rules, and the correction list that she builds up as she accepts causes.
import json { Json }
import ./basis { Basis, Change, RuleChange }
import ./books { Books }
import ./cause { Cause }
import ./effect { Impact }
import ./rules { Rules }
import ./statement { statements_of }

// An entry on the correction list. Either the draft was wrong, or the rules were.
pub type Entry = fault(Cause) | new_rules(List<RuleChange>)

pub type Proposal = accept(Entry) | withdraw(position: Int)

pub data Review { supplied_rules: Rules, entries: List<Entry> = [] }
pub Review is Json

fn Entry.faults(self) -> List<Change> {
  if self is :fault(cause) { cause.changes } else { [] }
}

fn Entry.rule_changes(self) -> List<RuleChange> {
  if self is :new_rules(changes) { changes } else { [] }
}

pub fn Review.basis(self) -> Basis {
  Basis {
    rules: basis.amended(@supplied_rules, @entries.flat_map(entry => entry.rule_changes())),
    faults: @entries.flat_map(entry => entry.faults()),
  }
}

pub fn Review.carry_out(edit self, proposal: Proposal) {
  claim identical(@supplied_rules, old @supplied_rules)
  claim if proposal is :accept(entry) { @entries == old @entries + [entry] }
  claim if proposal is :withdraw(position) { @entries == (old @entries).without(position) }

  match proposal {
    :accept(entry) => @entries.push(entry)
    :withdraw(position) => _ = @entries.remove(position)
  }
}

// The review as it would be if the proposal were carried out.
pub fn Review.after(self, proposal: Proposal) -> Review {
  var review = copy self
  review.carry_out(proposal)
  review
}

// What the proposal would do to every employee.
pub fn Review.preview(self, books: Books, proposal: Proposal) -> List<Impact> {
  spec before = statements_of(books, @basis())
  spec after = statements_of(books, @after(proposal).basis())

  claim result.size == books.employees.size
  claim every i, impact in result {
    impact.employee == i
      and impact.outcome == effect.outcome_of(before[i], after[i])
      and impact.before == before[i]
      and impact.after == after[i]
  }

  effect.effect(statements_of(books, @basis()), statements_of(books, @after(proposal).basis()))
}

// Blaming the draft never changes the rules, and so never changes what a box should say.
pub proof fn faults_leave_the_rules_alone(before: Review, after: Review, cause: Cause) {
  require identical(after.supplied_rules, before.supplied_rules)
  require after.entries == before.entries + [Entry.fault(cause)]
  claim after.basis().rules == before.basis().rules
}
