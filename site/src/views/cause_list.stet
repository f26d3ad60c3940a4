// The causes that the search has found.
import ../desk
import ../payroll/cause { Cause }
import ../payroll/wording
import ../search/finding { Finding }
import ./tally { Tally }

pub view CauseList(on.point: Cause?) {
  <section class="causes" aria-labelledby="causes">
    <header>
      <h2 id="causes">"Likely causes"</h2>
      if not desk.findings.is_empty() {
        <p class="muted wide-only">"What the draft seems to have done. Point at one to try it."</p>
      }
    </header>
    <ul tabindex="-1">
      for finding in desk.findings key finding.cause {
        <li
          on.pointerenter={on.point(finding.cause)}
          on.pointerleave={on.point(none)}
          on.focusin={on.point(finding.cause)}
          on.focusout={on.point(none)}
        >
          <CauseCard finding={finding}/>
        </li>
      }
    </ul>
  </section>
}

pub view CauseCard(finding: Finding) {
  live title = wording.title(desk.books, finding.cause)

  <article class="cause" class.costly={not finding.is_clean()}>
    <small class="eyebrow">{finding.cause.kind.label}</small>
    <button class="small" aria-label="Review: {@title}" on.click={desk.open_review(finding.cause)}>
      "Review"
    </button>
    <h3>{@title}</h3>
    <Tally books={desk.books} impacts={finding.impacts}/>
  </article>
}
