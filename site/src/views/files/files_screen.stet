// Where she opens her own files in place of the sample.
import router
import widgets/dialog
import /site/src/desk
import /site/src/warnings/warnings { Warning, warnings }
import ../comparison_table { ComparisonTable, verdict_on }
import ../effect_table { EffectTable }
import ../frame { Frame }
import ./chosen { Part, TaxYear }
import ./file_card { FileCard }

const comparison_dropped = "The comparison and the draft’s number will be dropped."

pub view FilesScreen() at "/files" in Frame {
  <title>"Files"</title>
  <header>
    <hgroup>
      <h1>"Check your own year"</h1>
      <p>
        "Drop in CSV files, or download these to see how they’re laid out. Nothing leaves this browser."
      </p>
    </hgroup>
    <button class="ghost" on.click={await start_over()}>"Start over with the sample"</button>
  </header>
  <div class="columns">
    for part in Part.all { <FileCard part={part}/> }
  </div>
  <div class="row">
    <label>
      "Company" <input value={chosen.books.company} on.change={chosen.set_company(value)}/>
    </label>
    <YearField/>
  </div>
  if chosen.revision is not none {
    <label>
      <input
        type="checkbox"
        checked={chosen.has_only_changes}
        on.change={chosen.set_only_changes(checked)}
      />
      "It has only the statements that changed"
    </label>
  }

  // The open year stands in for a refused file, so these would be about the wrong people.
  if not chosen.has_refusal {
    if chosen.starts_afresh { <Warnings/> }
    <NewRules/>
    <RevisedDraft/>
  }
  <div class="row">
    if chosen.offers_revision {
      <button
        class.primary={chosen.revision is not none}
        disabled={chosen.revision is none}
        on.click={open_revised()}
      >
        "Open as a revised draft"
      </button>
    }
    <button
      class.primary={chosen.revision is none}
      disabled={chosen.has_refusal}
      on.click={await open_chosen()}
    >
      "Check this year"
    </button>
    if chosen.has_refusal {
      <span class="muted">"First replace or remove the file that wasn’t read."</span>
    } else if chosen.offers_revision and chosen.box_mismatch is some(why) {
      <span class="muted">{why}</span>
    }
  </div>
}

// The year is set at each key, so that its warnings show before the click that opens it.
view YearField() {
  var typed = TaxYear.of(chosen.books.year)
  live year = TaxYear.of(chosen.books.year)

  task follow_year {
    restart on @year

    @typed = @year
  }

  <label>
    "Tax year"
    <input
      inputmode="numeric"
      size="6"
      value={edit @typed}
      on.input={if @typed is some(given) { chosen.set_year(given) }}
      on.change={if value.is_blank() { @typed = @year }}
      placeholder="{chosen.books.year}"
    />
  </label>
}

view Warnings() {
  for warning in warnings(chosen.revision?.books else chosen.books, chosen.rules_to_use) {
    <p class="alert warning">{warning}</p>
  }
}

// A file of rules is a rule change like any other, so it shows what it would fix and break.
view NewRules() {
  live preview = chosen.opening.preview()

  impacts = @preview else return

  <div>
    <h2>"With these rules in place of the current ones"</h2>
    if chosen.opening.keeps_figures() and not desk.basis.faults.is_empty() {
      <p>
        "Opening them clears the correction list, so a box that it explains is broken too, unless these rules make it match."
      </p>
    }
    <EffectTable books={chosen.books} impacts={impacts}/>
  </div>
}

view RevisedDraft() {
  live comparison = chosen.revision?.comparison()

  rows = @comparison else return

  <div class="revision stack">
    <hgroup>
      <h2>"As a revised draft: {verdict_on(rows)}"</h2>
      <p>"Your stubs and rules stay, and the correction list carries over."</p>
    </hgroup>
    <ComparisonTable rows={rows}/>
  </div>
}

fn open_revised() {
  desk.open_revision(chosen.revision else return)
  chosen.forget_all()
  router.push("/comparison")
}

fn open_chosen() {
  if not chosen.starts_afresh {
    desk.rename_company(chosen.books.company)
  } else if losses().is_empty() or await agrees_to_a_new_list() {
    desk.open_year(chosen.opening)
  } else {
    return
  }

  show_statements()
}

// What she'd lose by opening the chosen files as a new year, in sentences.
fn losses() -> List<Text> {
  var said = List<Text>()
  entries = desk.review.entries.size
  if entries > 0 {
    said.push("The {entries.with_noun("entry", "entries")} on it will be cleared.")
  }

  if desk.round is not none { said.push(comparison_dropped) }

  // The tick hides the warning of who isn't in the file, and only a revised draft heeds it.
  if chosen.revision is not none and chosen.has_only_changes {
    said.push(
      "The file will be taken as a whole draft, so anyone who isn’t in it will have no statement."
    )
  }

  said
}

fn agrees_to_a_new_list() -> Bool {
  kept = if chosen.new_rules is none { " Changes to your rules are kept." } else { "" }
  await dialog.confirm(
    "Start a new correction list?",
    detail: losses().join(" ") + kept,
    accept: "Start a new list",
  )
}

fn start_over() {
  sample = desk.sample_year()
  var detail = "The open year, its rules and its correction list will be replaced."
  if desk.round is not none { detail.add(" {comparison_dropped}") }
  if Warning.unfed_codes.text(sample.books, sample.review.supplied_rules) is some(warning) {
    detail.add(" {warning}")
  }

  if await dialog.confirm(
    "Start over with the sample?",
    detail: detail,
    accept: "Start over",
    is_destructive: true,
  ) {
    desk.open_sample()
    show_statements()
  }
}

fn show_statements() {
  chosen.forget_all()
  router.push("/")
}
