// What could explain one unexplained box.
import /site/src/desk
import /site/src/payroll/cause { Cause }
import /site/src/payroll/money
import /site/src/payroll/statement { Cell }
import /site/src/search/explanation
import /site/src/search/finding { Inquiry, Place }
import ../cause_list { CauseCard }

pub view Reasons(place: Place, cell: Cell) {
  live explained = explanation.explain(
    Inquiry { books: desk.books, basis: desk.basis, statements: desk.statements },
    desk.findings,
    place,
  )

  fn correct_by_hand() {
    (employee, box) = (desk.books.employees[place.employee].id, desk.books.boxes[place.box].id)
    desk.open_review(:cause(Cause {
      kind: :by_hand,
      changes: [desk.basis.slip(employee, box, cell.gap())],
    }))
  }

  id = desk.books.employees.get(place.employee)?.id else return

  <section class="reasons stack" aria-labelledby="reasons">
    <h2 id="reasons">"What explains the {money.dollars(cell.gap().abs())}"</h2>
    match @explained {
      :alone(findings) => {
        <p>
          if findings.size == 1 {
            "This does, to the cent."
          } else {
            "Any one of these does, to the cent."
          }
        </p>
        for finding in findings key finding.cause { <CauseCard finding={finding} employee={id}/> }
      }
      :together(first, second) => {
        <p>"These two do together, to the cent."</p>
        <CauseCard finding={first} employee={id}/>
        <CauseCard finding={second} employee={id}/>
      }
      :unknown => <p>"No pay code, cap or check that was tried accounts for it."</p>
    }
    <div><button on.click={correct_by_hand()}>"Correct it by hand"</button></div>
  </section>
}
