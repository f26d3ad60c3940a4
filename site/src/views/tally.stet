// Who a change would fix and who it would break. Every proposal on the page is shown with this.
import ../payroll/books { Books }
import ../payroll/effect { Impact, Outcome }
import ../payroll/wording

// "Fixes" and "Breaks" are there even when they're nobody, so that silence never has to be trusted.
pub view Tally(books: Books, impacts: List<Impact>) {
  live labels = books.labels()

  <dl class="tally">
    for outcome in [Outcome.fixed, :improved, :shifted, :broken] {
      names = impacts
        .filter(impact => impact.outcome == outcome)
        .filter_map(impact => @labels.get(impact.employee))
      if names.is_empty() and outcome is :improved | :shifted { continue }
      <div class="would-be-{outcome.name}" class.nobody={names.is_empty()}>
        <dt>"{outcome.label} {names.size}"</dt>
        <dd>{wording.some_of(names)}</dd>
      </div>
    }
  </dl>
}
