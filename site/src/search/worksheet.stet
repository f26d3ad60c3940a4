// One employee's totals, on which an idea can be tried with a little arithmetic. An idea that works
// here is only a clue. The causes that clues lead to are then tested against everyone.
import ../payroll/basis { Basis }
import ../payroll/books { Books, Employee }
import ../payroll/method { Method }
import ../payroll/money { Usd }

// How one box was added up. `total` is before the cap.
pub data Working { box: Text, draft: Usd, method: Method, total: Usd }

pub fn worksheet(books: Books, employee: Employee, basis: Basis) -> List<Working> {
  books.boxes.map(box => {
    method = basis.method(employee.id, box.id)
    total = method.total(employee, books.year)
    Working { box: box.id, draft: employee.drafted(box.id), method, total }
  })
}

pub fn Working.expected(self) -> Usd { @method.figure(@total) }

pub fn Working.is_open(self) -> Bool { @expected() != @draft }

pub fn Working.is_closed_by(self, extra: Usd) -> Bool {
  @is_open() and @method.figure(@total + extra) == @draft
}

pub fn Working.is_opened_by(self, extra: Usd) -> Bool {
  not @is_open() and @method.figure(@total + extra) != @draft
}
