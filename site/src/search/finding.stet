// A cause that has been tested against every statement.
import ../payroll/basis { Basis }
import ../payroll/books { Books }
import ../payroll/cause { Cause }
import ../payroll/effect { Impact, Outcome }
import ../payroll/statement { Statement, statements_of }

// Where a box is, as the positions of its employee and of its column.
pub data Place { employee: Int, box: Int }

// `impacts` leaves out the statements that the cause doesn't touch. `guessed_for` has the IDs of
// those for whom it blames a check, though another of theirs would fit too.
pub data Finding { cause: Cause, impacts: List<Impact>, guessed_for: Set<Text> = Set() }

// What the search works from. The statements are those of the books on this basis.
pub data Inquiry { books: read Books, basis: read Basis, statements: [Statement] }

pub fn Inquiry.try_out(self, cause: Cause) -> Finding {
  // Whatever the search thinks of, a card is given every statement that its cause would touch, just
  // as a full rebuild would find them.
  claim if @statements == statements_of(@books, @basis) {
    result.impacts
      == effect.effect(@statements, statements_of(@books, @basis.with_fault(cause.changes)))
        .filter(impact => impact.outcome != :unchanged)
  }

  after = statement.restated(@books, @basis, @statements, cause.changes)
  impacts = effect.effect(@statements, after)
  Finding { cause, impacts: impacts.filter(impact => impact.outcome != :unchanged) }
}

pub fn Inquiry.open_boxes(self) -> List<Place> {
  var places = List<Place>()
  for employee, statement in @statements {
    for box, cell in statement.cells {
      if cell.is_open() { places.push(Place { employee, box }) }
    }
  }

  places
}

pub fn Finding.is_clean(self) -> Bool { effect.count_of(@impacts, :broken) == 0 }

pub fn Finding.outcome_at(self, place: Place) -> Outcome {
  impact = @impacts.first_where(impact => impact.employee == place.employee) else return :unchanged
  impact.outcome_at(place.box)
}

pub fn Finding.fixed_boxes(self) -> List<Place> {
  @impacts.flat_map(impact => {
    places =
      List.filled_by(impact.before.cells.size, box => Place { employee: impact.employee, box })
    places.filter(place => impact.outcome_at(place.box) == :fixed)
  })
}

// A cause that breaks less comes first, and then one that fixes more.
pub fn Finding.rank(self) -> (Int, Int, Int) {
  (effect.count_of(@impacts, :broken), -@fixed_boxes().size, Int(@cause.kind))
}
