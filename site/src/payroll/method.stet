// Adds up one employee's box as the draft did.
import ./amending { RuleChange, cap_after, feed_after }
import ./books { Check, Employee }
import ./faults { Change, Count }
import ./money { Usd }
import ./rules { Rule }

// How the draft worked out one employee's box, as far as is known.
pub data Method { rule: Rule, counts: Map<Int, Count> = Map(), excess: Usd = 0 }

pub fn method_of(take rule: Rule, changes: [Change]) -> Method {
  claim if changes.is_empty() { identical(result, Method { rule: old rule }) }
  claim every employee: Text, box: Text {
    if changes.all(change => change.concerns(employee, box)) {
      follows_changes(result, old rule, changes, employee, box)
    }
  }

  var method = Method { rule }
  for at, change in changes {
    invariant every employee: Text, box: Text {
      if changes.all(it => it.concerns(employee, box)) {
        follows_changes(method, old rule, changes[..at], employee, box)
      }
    }

    match change {
      :for_all(rule_change) | :for_one(_, rule_change) => rule_change.apply_to(edit method.rule)
      :recount(_, check, count) => method.counts[check] = count
      :slip(_, _, excess) => method.excess = excess
    }
  }

  method
}

pub fn Method.count(self, check: Check, year: Int) -> Count {
  @counts.get(check.id) else if check.belongs_in(year) { :once } else { :left_out }
}

// The total before the cap.
pub fn Method.total(self, employee: Employee, year: Int) -> Usd {
  claim result == employee.checks.sum(
    check => @rule.fed_by(check) * times_counted(@counts.get(check.id), check, year)
  )

  employee.checks.sum(check => @rule.share(check) * @count(check, year).times)
}

// Unless a change says otherwise, a draft counts the year's paid checks once, and no others.
pub spec fn times_counted(recount: Count?, check: Check, year: Int) -> Int {
  match recount {
    some(:left_out) => 0
    some(:once) => 1
    some(:twice) => 2
    none => if check.is_void or check.paid_on.year != year { 0 } else { 1 }
  }
}

pub fn Method.figure(self, total: Usd) -> Usd {
  claim result - @excess == if @rule.cap is some(cap) and total > cap { cap } else { total }

  @rule.capped(total) + @excess
}

// The year's total of each code that's on the employee's checks, as the draft counted them.
pub fn Method.totals_by_code(self, employee: Employee, year: Int) -> Map<Text, Usd> {
  var totals = Map<Text, Usd>()
  for check in employee.checks {
    times = @count(check, year).times
    for line in check.lines { totals.get_or_insert(line.code, 0) += line.amount * times }
  }

  totals
}

// The method is the rule, but for what the changes say about this employee's box. Where two of them
// disagree, the later holds.
pub spec fn follows_changes(
  method: Method,
  rule: Rule,
  changes: [Change],
  employee: Str,
  box: Str,
) -> Bool {
  departed = departures(changes, employee)
  method.rule.cap == cap_after(rule.cap, departed, box)
    and (every code: Text {
      method.rule.feed(code) == feed_after(rule.feed(code), departed, box, code)
    })
    and (every check: Int {
      method.counts.get(check) == recount_in(changes, employee, check)
    })
    and method.excess == slip_in(changes, employee, box)
}

// How the draft departed from the rules for this employee.
pub spec fn departures(changes: [Change], employee: Str) -> [RuleChange] {
  changes.flat_map(change => match change {
    :for_all(rule_change) => [rule_change]
    :for_one(id, rule_change) if id == employee => [rule_change]
    else => []
  })
}

pub spec fn recount_in(changes: [Change], employee: Str, check: Int) -> Count? {
  recounts =
    changes.filter(it => it is :recount(id, its_check, _) and id == employee and its_check == check)
  if recounts.last() is some(:recount(_, _, count)) { count } else { none }
}

pub spec fn slip_in(changes: [Change], employee: Str, box: Str) -> Usd {
  slips = changes.filter(it => it is :slip(id, its_box, _) and id == employee and its_box == box)
  if slips.last() is some(:slip(_, _, excess)) { excess } else { 0 }
}

// `concerns` leaves out no change that has a bearing on the box.
pub proof fn others_play_no_part(changes: [Change], employee: Str, box: Str) {
  spec own = changes.filter(change => change.concerns(employee, box))

  claim departures(own, employee).filter(it => it.sets_cap(box))
    == departures(changes, employee).filter(it => it.sets_cap(box))
  claim every code: Text {
    departures(own, employee).filter(it => it.sets_feed(box, code))
      == departures(changes, employee).filter(it => it.sets_feed(box, code))
  }

  claim every check: Int {
    recount_in(own, employee, check) == recount_in(changes, employee, check)
  }

  claim slip_in(own, employee, box) == slip_in(changes, employee, box)

  if changes.size > 0 {
    others_play_no_part(changes[..changes.size - 1], employee, box)
  }
}
