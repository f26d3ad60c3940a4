// The causes that the search has found.
import icons { Icon }
import ../desk
import ../payroll/cause { Cause }
import ../payroll/wording
import ../search/finding { Finding }
import ./tally { Tally }

pub view CauseList(on.point: Cause?) {
  <section class="causes" aria-labelledby="causes">
    <header>
      <h2 id="causes">"Likely causes"</h2>
      <p class="muted">
        "What the draft seems to have done."
        if not desk.findings.is_empty() {
          <span class="wide-only">" Point at one to try it."</span>
        }
      </p>
    </header>
    if desk.findings.is_empty() { <NoCauses/> }
    <ul tabindex="-1">
      for finding in desk.findings key finding.cause {
        <li
          on.pointerenter={on.point(finding.cause)}
          on.pointerleave={on.point(none)}
          on.focusin={on.point(finding.cause)}
          on.focusout={on.point(none)}
        >
          <CauseCard finding={finding}/>
        </li>
      }
    </ul>
  </section>
}

view NoCauses() {
  <div class="none-left">
    if desk.statements.any(statement => statement.status() == :open) {
      <Icon name={icons.search_x}/>
      <h3>"Nothing fits what’s left"</h3>
      <p>
        "Open a box to see how it adds up and correct it by hand, or try a change to the rules."
      </p>
    } else if desk.review.entries.is_empty() {
      <Icon name={icons.circle_check_big}/>
      <h3>"Nothing to explain"</h3>
      <p>"The draft agrees with the stubs in every box."</p>
    } else {
      <Icon name={icons.circle_check_big}/>
      <h3>"Every cent is accounted for"</h3>
      <p>"The correction list has what to change before the statements go out."</p>
      <a class="button primary" href="/corrections">"See the correction list"</a>
    }
  </div>
}

// `employee` is the ID of the person whose box the card is in, if any.
pub view CauseCard(finding: Finding, employee: Text? = none) {
  live title = match employee {
    some(id) => wording.reason(desk.books, finding.cause).given_to(id)
    none => wording.title(desk.books, finding.cause)
  }

  <article class="cause" class.costly={not finding.is_clean()}>
    <small class="eyebrow">{finding.cause.kind.label}</small>
    <button
      class="small"
      aria-label="Review: {@title}"
      on.click={desk.open_review(:cause(finding.cause))}
    >
      "Review"
    </button>
    <h3>{@title}</h3>
    <Tally books={desk.books} impacts={finding.impacts}/>
  </article>
}
