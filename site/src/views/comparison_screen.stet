// The record of how the open draft compared with the one before it.
import browser
import icons { Icon }
import ../desk { Round }
import ../files/writing
import ./comparison_table { ComparisonTable, verdict_on }
import ./frame { Frame }

pub view ComparisonScreen() at "/comparison" in Frame {
  <title>"Comparison"</title>
  if desk.round is some(round) {
    <header>
      <hgroup>
        <h1>{verdict_on(round.comparison)}</h1>
        <p>
          "Draft {round.number} against draft {round.number - 1}, as it stood when it was opened. "
          "Later causes and rule changes don’t alter this."
        </p>
      </hgroup>
      <button class="primary" on.click={download(round)}>
        <Icon name={icons.download}/>"Download the comparison"
      </button>
    </header>
    <ComparisonTable key={round.number} rows={round.comparison}/>
  } else {
    <h1>"Comparison"</h1>
    <div class="empty">
      <Icon name={icons.git_compare_arrows}/>
      <p>
        "This is the first draft. When a revised one comes back, "
        <a href="/files">"open it"</a>
        " to compare them."
      </p>
    </div>
  }
}

fn download(round: Round) {
  text = writing.comparison_csv(round.comparison)
  Files.download(File([text], "comparison-{desk.books.year}-draft-{round.number}.csv"))
}
