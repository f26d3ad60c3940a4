// A salaried person's checks are all alike, so the figures can't say which was miscounted. This is
// the rule that guesses, and it never goes by where a check is in the file.
import time { Date }
import ../payroll/books { CheckOrder }
import ../payroll/cause { Cause }
import ./check_clues { Miscount, PayRun }

// The stories about one employee's checks that fit equally well. Each is one miscount, or two that
// are needed together.
pub data Tie { employee: Text, stories: List<List<Miscount>> }

// `guessed_for` has the IDs of those who have another check that would fit too.
pub data Blame { cause: Cause, guessed_for: Set<Text> = Set() }

// The IDs of those whom each pay run fits, whether or not it's blamed for them.
type Fits = Map<PayRun, Set<Text>>

// A cause for each pay run that's blamed for anyone.
pub fn settle(ties: [Tie], year: Int) -> List<Blame> {
  var fits = Fits()
  for tie in ties {
    for story in tie.stories {
      for miscount in story {
        fits.get_or_insert(miscount.pay_run(), Set()).add(tie.employee)
      }
    }
  }

  var blames = Map<PayRun, Blame>()
  for tie in ties {
    for miscount in tie.blamed(fits, year) {
      edit blame = blames.get_or_insert(miscount.pay_run(), Blame {
        cause: Cause { kind: miscount.kind, changes: [] },
      })

      for change in miscount.changes(tie.employee) {
        if not blame.cause.changes.has(change) { blame.cause.changes.push(change) }
      }

      if tie.can_do_without(miscount) { blame.guessed_for.add(tie.employee) }
    }
  }

  blames.values()
}

// That's the story whose weakest part is the likeliest. But if a voided check and a January one
// each fit by themselves, she should hear of both.
fn Tie.blamed(self, fits: Fits, year: Int) -> List<Miscount> {
  by_itself = @stories.filter(story => story.size == 1).map(story => story[0])
  on_a_boundary = by_itself.filter(it => it.kind is not :missing_check | :doubled_check)
  chosen = if on_a_boundary.is_empty() {
    @stories.max_by(story => story.map(it => likelihood(it, fits, year)).sorted()) else return []
  } else {
    by_kind = on_a_boundary.group_by(it => it.kind).values()
    by_kind.filter_map(alike => alike.max_by(it => likelihood(it, fits, year)))
  }

  chosen.sorted_by(it => (Int(it.kind), it.first_check().order()))
}

// The greater is the likelier: by kind, then fewer checks, then more people, then nearer the year's
// end, and then later by date and number.
fn likelihood(miscount: Miscount, fits: Fits, year: Int) -> (Int, Int, Int, Int, CheckOrder) {
  check = miscount.first_check()
  days_off = check.paid_on.day_number() - Date { year, month: 12, day: 31 }.day_number()
  people = fits[miscount.pay_run()].size
  (-Int(miscount.kind), -miscount.size(), people, -days_off.abs(), check.order())
}

fn Tie.can_do_without(self, miscount: Miscount) -> Bool {
  @stories.any(story => not story.any(other => other.shares_a_check_with(miscount)))
}
