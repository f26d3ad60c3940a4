// A salaried person's checks are all alike, so the figures can't say which was miscounted. This is
// README.md's rule that guesses, and it never goes by where a check is in the file.
import time { Date }
import ../payroll/cause { Cause }
import ./check_clues { CheckClue, Pair }
import ./finding { Finding, Inquiry }
import ./miscount { Miscount, PayRun }

// What the rule goes by. `people` has the IDs of those whom each pay run fits, whether or not it's
// blamed for them, and `year_end` is the day number of December 31.
data Evidence { people: Map<PayRun, Set<Text>>, year_end: Int }

// Settles each clue, and makes a finding of each pay run that's blamed for anyone.
pub fn check_findings(inquiry: Inquiry, clues: [CheckClue]) -> List<Finding> {
  evidence = evidence_in(clues, inquiry.books.year)
  var blamed = Map<PayRun, List<Miscount>>(), guessed_for = Map<PayRun, Set<Text>>()
  for clue in clues {
    for miscount in evidence.to_blame(clue) {
      blamed.get_or_insert(miscount.pay_run(), []).push(miscount)
      if is_a_guess(miscount, clue) {
        guessed_for.get_or_insert(miscount.pay_run(), Set()).add(miscount.employee)
      }
    }
  }

  blamed.map((run, miscounts) => {
    // The second look can come upon the same miscount again.
    changes = Set.of(miscounts.flat_map(it => it.changes(inquiry.books.year))).keys()
    finding = inquiry.try_out(Cause { kind: run.kind, changes })
    Finding { ..finding, guessed_for: guessed_for.get(run) else Set() }
  })
}

fn evidence_in(clues: [CheckClue], year: Int) -> Evidence {
  var evidence = Evidence {
    people: Map(),
    year_end: Date { year, month: 12, day: 31 }.day_number(),
  }

  for clue in clues {
    match clue {
      :alone(miscounts) => for miscount in miscounts { evidence.add(miscount) }
      :together(pairs) => for (first, second) in pairs {
        evidence.add(first)
        evidence.add(second)
      }
    }
  }

  evidence
}

fn Evidence.add(edit self, miscount: Miscount) {
  @people.get_or_insert(miscount.pay_run(), Set()).add(miscount.employee)
}

// The second look supposes these in turn, so their order mustn't follow the rows' either.
fn Evidence.to_blame(self, clue: CheckClue) -> List<Miscount> {
  chosen = match clue {
    :alone(miscounts) => @choose_alone(miscounts)
    :together(pairs) => @choose_together(pairs)
  }

  chosen.sorted_by(it => (Int(it.kind), it.first_check().order()))
}

// An ordinary check is only blamed where no voided or year-boundary check fits. If a voided check
// and a January one each fit, she should hear of both.
fn Evidence.choose_alone(self, miscounts: [Miscount]) -> List<Miscount> {
  on_a_boundary = miscounts.filter(it => not it.is_ordinary())
  if on_a_boundary.is_empty() { return [@likeliest(miscounts)] }
  on_a_boundary.group_by(it => it.kind).values().map(same_kind => @likeliest(same_kind))
}

// A pair is only as likely as its weaker half, and the stronger half settles what that doesn't.
fn Evidence.choose_together(self, pairs: [Pair]) -> List<Miscount> {
  (first, second) = best_of(pairs, (a, b) => {
    (weak, rival_weak) = (@weaker(a), @weaker(b))
    if @is_likelier(weak, rival_weak) { return true }
    not @is_likelier(rival_weak, weak) and @is_likelier(@stronger(a), @stronger(b))
  })

  [first, second]
}

fn Evidence.weaker(self, pair: Pair) -> read Miscount {
  if @is_likelier(pair.0, pair.1) { pair.1 } else { pair.0 }
}

fn Evidence.stronger(self, pair: Pair) -> read Miscount {
  if @is_likelier(pair.0, pair.1) { pair.0 } else { pair.1 }
}

fn Evidence.likeliest(self, miscounts: [Miscount]) -> Miscount {
  best_of(miscounts, (a, b) => @is_likelier(a, b))
}

fn Evidence.is_likelier(self, a: Miscount, b: Miscount) -> Bool {
  // The kinds are in order of likelihood, and one check goes before several that only fit together.
  if a.kind != b.kind { return Int(a.kind) < Int(b.kind) }
  if a.checks.size != b.checks.size { return a.checks.size < b.checks.size }

  // 1. The pay date that fits the most people.
  (people_a, people_b) = (@people[a.pay_run()].size, @people[b.pay_run()].size)
  if people_a != people_b { return people_a > people_b }

  // 2. The one nearest December 31.
  (days_a, days_b) = (@days_from_year_end(a), @days_from_year_end(b))
  if days_a != days_b { return days_a < days_b }

  // 3. The later, and 4. on one date, the last by number.
  a.first_check().order() > b.first_check().order()
}

fn Evidence.days_from_year_end(self, miscount: Miscount) -> Int {
  (miscount.pay_run().day - @year_end).abs()
}

// The first item that no other is better than.
fn best_of<T>(items: [T], is_better: fn(T, T) -> Bool) -> read T {
  var best = 0
  for at in 1..items.size {
    if is_better(items[at], items[best]) { best = at }
  }

  items[best]
}

// Whether the clue has a way to explain the boxes without any of this miscount's checks.
fn is_a_guess(blamed: Miscount, clue: CheckClue) -> Bool {
  match clue {
    :alone(miscounts) => miscounts.any(it => not it.shares_a_check_with(blamed))
    :together(pairs) => pairs.any(((first, second)) => {
      not first.shares_a_check_with(blamed) and not second.shares_a_check_with(blamed)
    })
  }
}
