// The place where one of the three files is chosen, or downloaded as it stands.
import browser
import icons { Icon }
import uploads
import /site/src/desk
import /site/src/files/writing
import ./chosen { Part }

table title(part: Part) -> Str {
  :stubs => "Pay stubs"
  :draft => "Draft statements"
  :rules => "Rules"
}

table layout(part: Part) -> Str {
  :stubs => "A row for each check: Employee ID, Name, Check, Work through, Paid on and Status (Paid or Void), then a column for each pay code. Deductions are positive. To void a check, mark its row Void, or add a Void row with the same employee and check number and every amount negated. A check that adds up to less than zero, such as a refund, can only be voided the second way. An adjustment that exactly negates a voided check needs another number if it’s to count."
  :draft => "A row for each employee: Employee ID and Name, then a column for each box, headed like “Box 1 Wages”."
  :rules => "A row for each Pay code, with Add, Subtract or nothing under each box. A row called “Yearly cap” has the caps."
}

fn contents(part: Part) -> Text {
  employees = chosen.books.employees
  match part {
    :stubs => {
      checks = employees.sum(employee => employee.checks.size)
      "{checks.with_noun("check")}, {chosen.books.codes.size.with_noun("pay code")}"
    }
    :draft => {
      drafted = employees.count(employee => not employee.draft.is_empty())
      "{drafted.with_noun("statement")}, {chosen.books.boxes.size.with_noun("box", "boxes")}"
    }
    :rules => "rules for {chosen.rules_to_use.boxes.size.with_noun("box", "boxes")}"
  }
}

fn download(part: Part) {
  text = match part {
    :stubs => writing.stubs_csv(desk.books)
    :draft => writing.statements_csv(desk.books, desk.statements, cell => cell.draft)
    :rules => writing.rules_csv(desk.books, desk.basis.rules)
  }

  Files.download(File([text], "{part.name}-{desk.books.year}.csv"))
}

fn choose_first(part: Part, files: [File]) {
  if files.first() is some(file) { chosen.choose(part, file) }
}

pub view FileCard(part: Part) {
  <uploads.DropZone class="file-card" data-part={part.name} on.files={choose_first(part, value)}>
    <h2>{title(part)}</h2>
    <p class="muted">{layout(part)}</p>
    <p role="status">
      match chosen.choices.get(part) {
        none => "Now open: {contents(part)}"
        some(:read(name)) => <b class="success">"{name}: {contents(part)}"</b>
        some(:refused(name, why)) => <span class="danger">"{name} wasn’t read. {why}"</span>
      }
    </p>
    <div class="row">
      <uploads.FileButton
        aria-label="Choose a file of {part.name}"
        accept=".csv,.tsv,.txt"
        multiple={false}
        on.files={choose_first(part, value)}
      >
        <Icon name={icons.upload}/>
        "Choose a file"
      </uploads.FileButton>
      if chosen.choices.has(part) {
        <button
          class="ghost"
          aria-label="Remove the file of {part.name}"
          on.click={chosen.forget(part)}
        >
          "Remove"
        </button>
      } else {
        <button class="ghost" aria-label="Download the {part.name}" on.click={download(part)}>
          <Icon name={icons.download}/>
          "Download"
        </button>
      }
    </div>
  </uploads.DropZone>
}
