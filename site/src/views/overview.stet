// The first screen: how far the draft is from the stubs.
import ../desk
import ../payroll/statement { Status }
import ../payroll/cause { Cause }
import ./cause_list { CauseList }
import ./frame { Frame }
import ./grid { Grid }

pub view Overview() at "/" in Frame {
  // The cause that the pointer or the focus is on, whose effect the grid shows.
  var pointed_at: Cause? = none
  live spotlight = desk.findings.first_where(finding => finding.cause == @pointed_at)

  <title>"Pay Stubs and Year End"</title>
  <Headline/>
  <div class="workbench">
    <CauseList on.point={@pointed_at = value}/>
    <Grid spotlight={@spotlight}/>
  </div>
}

view Headline() {
  live statuses = desk.statements.map(statement => statement.status())
  live open = @statuses.count(status => status == :open)
  live stub_count = desk.books.employees.sum(employee => employee.checks.size)

  <header class="headline">
    <hgroup>
      <h1>
        if @open > 0 {
          "{@open} of {@statuses.size.with_noun("statement")} {if @open == 1 { "has" } else { "have" }} something to explain"
        } else if @statuses.has(:explained) {
          "Every difference is explained"
        } else {
          "Every statement matches the stubs"
        }
      </h1>
      <p>
        "Each box of {desk.books.company}’s {desk.books.year} {desk.draft_name} is rebuilt from "
        "{@stub_count.with_noun("pay stub")}, to the cent."
        if desk.is_sample {
          " It’s a sample, so " <a href="/files">"try your own files"</a> " too."
        }
      </p>
    </hgroup>
    <Progress statuses={@statuses}/>
  </header>
}

view Progress(statuses: List<Status>) {
  <div class="progress">
    <div class="bar" aria-hidden="true">
      for status in Status.all {
        <span class="is-{status.name}" style.flex-grow={statuses.count(it => it == status)}></span>
      }
    </div>
    <ul>
      for status in Status.all {
        <li class="is-{status.name}">
          "{status.label} "
          <b>"{statuses.count(it => it == status)}"</b>
        </li>
      }
    </ul>
  </div>
}
