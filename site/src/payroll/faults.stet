// What a draft is known to have done wrongly, and which boxes that bears on.
import ./amending { RuleChange }
import ./money { Usd }

// How often a draft counted a check.
pub table Count | times: Int {
  left_out      | 0
  once          | 1
  twice         | 2
}

// One way in which a draft can depart from the rules. Each sets something to a value, so making
// the same change twice is no different from making it once.
pub type Change =
  | for_all(RuleChange)
  | for_one(employee: Text, change: RuleChange)
  | recount(employee: Text, check: Int, count: Count)
  | slip(employee: Text, box: Text, excess: Usd)

// One employee's box, as the employee's id and the box's.
pub type BoxKey = (Text, Text)

// All that one accepted cause says that the draft did. If it was carried over from an earlier
// draft, it only holds in the boxes that kept it.
pub data Fault { changes: List<Change>, only_in: Set<BoxKey>? = none }

// Whose mistake it is, unless it's everyone's.
pub fn Change.employee(self) -> Text? {
  match self {
    :for_all(_) => none
    :for_one(id, _) | :recount(id, _, _) | :slip(id, _, _) => id
  }
}

// Whether the change has any bearing on this employee's box.
pub fn Change.concerns(self, employee: Str, box: Str) -> Bool {
  // It's never so of a change for someone else, or of one that's in another box.
  claim if self is :for_one(id, _) | :recount(id, _, _) | :slip(id, _, _) and id != employee {
    not result
  }

  claim if self is :for_all(change) | :for_one(_, change) and change.box() != box { not result }
  claim if self is :slip(_, slipped, _) and slipped != box { not result }

  match self {
    :for_all(change) => change.box() == box
    :for_one(id, change) => id == employee and change.box() == box
    :recount(id, _, _) => id == employee
    :slip(id, slipped, _) => id == employee and slipped == box
  }
}

pub fn Fault.holds_in(self, employee: Str, box: Str) -> Bool {
  @only_in is not some(boxes) or boxes.has((employee, box))
}

pub fn Fault.concerns(self, employee: Str, box: Str) -> Bool {
  @holds_in(employee, box) and @changes.any(change => change.concerns(employee, box))
}

// The changes that hold in this employee's box, whether or not they have any bearing on it.
pub spec fn held_in(faults: [Fault], employee: Str, box: Str) -> [Change] {
  faults.flat_map(fault => match fault.only_in {
    some(boxes) if not boxes.has((employee, box)) => []
    else => fault.changes
  })
}

pub spec fn bearing_on(faults: [Fault], employee: Str, box: Str) -> [Change] {
  faults.flat_map(fault => fault.bearing_on(employee, box))
}

pub proof fn bearing_is_held(faults: [Fault], employee: Str, box: Str) {
  claim bearing_on(faults, employee, box)
    == held_in(faults, employee, box).filter(change => change.concerns(employee, box))

  if faults.size > 0 { bearing_is_held(faults[..faults.size - 1], employee, box) }
}

pub spec fn Fault.bearing_on(self, employee: Str, box: Str) -> [Change] {
  claim result.is_empty() == not @concerns(employee, box)

  if @holds_in(employee, box) {
    @changes.filter(change => change.concerns(employee, box))
  } else {
    []
  }
}
