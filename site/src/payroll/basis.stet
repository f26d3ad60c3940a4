// The basis on which a draft is judged: the rules in force, and the draft's known faults.
//
// The two are kept apart. What a box should say comes from the rules alone, so no fault that's
// accepted can ever leak into a corrected figure.
import ./faults { Change, Fault, bearing_is_held, bearing_on, held_in }
import ./method { Method, follows_changes, method_of, others_play_no_part, slip_in }
import ./money { Usd }
import ./rules { Rules }

pub data Basis { rules: Rules, faults: List<Fault> = [] }

// The known changes that have a bearing on this employee's box, in the order that they're made.
pub fn Basis.changes_in(self, employee: Str, box: Str) -> List<Change> {
  claim result == bearing_on(@faults, employee, box)

  var found = List<Change>()
  for at, fault in @faults {
    invariant found == bearing_on(@faults[..at], employee, box)

    if not fault.holds_in(employee, box) { continue }
    for i, change in fault.changes {
      invariant found
        == bearing_on(@faults[..at], employee, box)
          + fault.changes[..i].filter(it => it.concerns(employee, box))

      if change.concerns(employee, box) { found.push(change) }
    }
  }

  found
}

// The basis with one more fault, which makes these changes in every box that they're about.
pub fn Basis.with_fault(self, changes: [Change]) -> Basis {
  Basis { rules: @rules, faults: @faults + [Fault { changes }] }
}

pub fn Basis.method(self, employee: Str, box: Str) -> Method {
  claim if not @faults.any(fault => fault.concerns(employee, box)) {
    identical(result, Method { rule: @rules.for_box(box) })
  }

  claim follows_changes(result, @rules.for_box(box), held_in(@faults, employee, box), employee, box)
  claim follows_changes(
    result,
    @rules.for_box(box),
    bearing_on(@faults, employee, box),
    employee,
    box,
  )

  proof bearing_is_held(@faults, employee, box)
  proof others_play_no_part(held_in(@faults, employee, box), employee, box)
  method_of(@rules.for_box(box), @changes_in(employee, box))
}

// The slip that puts `gap` more in a box, on top of any slip that's already known.
pub fn Basis.slip(self, employee: Str, box: Str, gap: Usd) -> Change {
  claim result is :slip(id, slipped, excess)
    and id == employee
    and slipped == box
    and excess == slip_in(held_in(@faults, employee, box), employee, box) + gap

  :slip(employee, box, @method(employee, box).excess + gap)
}
