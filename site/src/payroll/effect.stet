// What a change would do to each statement. Every preview on the page comes from here.
import ./statement { Cell, Statement }

// These are in the order in which a preview lists them, so that breakage comes first.
pub table Outcome | label: Str {
  broken          | "Breaks"
  fixed           | "Fixes"
  improved        | "Partly fixes"
  shifted         | "Only moves"
  unchanged       | "No change"
}

// `employee` is a position in the books' list.
pub data Impact { employee: Int, outcome: Outcome, before: Statement, after: Statement }

// A box is broken if its draft stops agreeing with either the rebuilt or the expected figure.
// Looking only at the second would let an accepted fault hide what a new rule does.
pub fn cell_outcome(before: Cell, after: Cell) -> Outcome {
  claim (result == :unchanged) == (before == after)
  claim (result == :broken) == breaks(before, after)
  claim (result == :fixed) == fixes(before, after)

  if before == after { return :unchanged }
  if before.draft == before.rebuilt and after.draft != after.rebuilt { return :broken }
  match (before.status(), after.status()) {
    (:matches, :open) | (:explained, :open) => :broken
    (:open, :matches) | (:open, :explained) | (:explained, :matches) => :fixed
    else => :shifted
  }
}

spec fn breaks(before: Cell, after: Cell) -> Bool {
  (before.draft == before.rebuilt and after.draft != after.rebuilt)
    or (before.draft == before.expected and after.draft != after.expected)
}

spec fn fixes(before: Cell, after: Cell) -> Bool {
  not breaks(before, after) and Int(after.status()) < Int(before.status())
}

// One broken box makes a statement broken, whatever else the change fixes in it.
pub fn outcome_of(before: Statement, after: Statement) -> Outcome {
  require before.cells.size == after.cells.size

  spec breaks_a_box = any i, cell in before.cells { breaks(cell, after.cells[i]) }
  spec fixes_a_box = any i, cell in before.cells { fixes(cell, after.cells[i]) }

  claim (result == :broken) == breaks_a_box
  claim (result == :fixed) == (fixes_a_box and not breaks_a_box and after.status() != :open)
  claim (result == :improved) == (fixes_a_box and not breaks_a_box and after.status() == :open)
  claim (result == :unchanged) == (before == after)

  // A good statement is never spoiled without a warning, and a cure is never left unsaid.
  claim if before.status() == :matches and after.status() != :matches { result == :broken }
  claim if before.status() != :open and after.status() == :open { result == :broken }
  claim if before.status() != :matches and after.status() == :matches { result == :fixed }

  outcomes = List.filled_by(before.cells.size, i => cell_outcome(before.cells[i], after.cells[i]))
  if outcomes.has(:broken) { return :broken }
  if outcomes.has(:fixed) {
    return if after.status() == :open { :improved } else { :fixed }
  }

  if before == after { :unchanged } else { :shifted }
}

// Compares everyone's statements before and after a change.
pub fn effect(before: [Statement], after: [Statement]) -> List<Impact> {
  require before.size == after.size

  // Nobody is left out.
  claim result.size == before.size
  claim every i, impact in result {
    impact == Impact {
      employee: i,
      outcome: outcome_of(before[i], after[i]),
      before: before[i],
      after: after[i],
    }
  }

  List.filled_by(before.size, i => Impact {
    employee: i,
    outcome: outcome_of(before[i], after[i]),
    before: before[i],
    after: after[i],
  })
}

pub fn Impact.outcome_at(self, box: Int) -> Outcome {
  cell_outcome(@before.cells[box], @after.cells[box])
}

pub fn count_of(impacts: [Impact], outcome: Outcome) -> Int {
  impacts.count(impact => impact.outcome == outcome)
}
