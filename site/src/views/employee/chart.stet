// The picture of a box filling up through the year.
import /site/src/payroll/books { Check }
import /site/src/payroll/breakdown { Posting }
import /site/src/payroll/money { Usd }
import /site/src/payroll/statement { Cell }
import /site/src/payroll/wording
import ./staircase { Staircase, Step }

pub view Chart(postings: List<Posting>, cell: Cell, cap: Usd?, year: Int) {
  // A cap that's far above the pay would only flatten the picture.
  live near_cap = if cap is some(limit) and limit <= max(cell.rebuilt, cell.draft) {
    cap
  } else {
    none
  }

  live stairs = Staircase(postings, [cell.draft, @near_cap else 0])

  <figure class="chart">
    <svg
      viewBox="0 0 {staircase.width} {staircase.height}"
      role="img"
      aria-label="The checks add up to {money.dollars(cell.rebuilt)}, and the draft says {money.dollars(cell.draft)}."
    >
      for i, step in @stairs.steps key i {
        is_new_month = i == 0 or month_of(@stairs.steps[i - 1]) != month_of(step)
        <Stair step={step} year={year} is_labeled={is_new_month}/>
      }
      if @near_cap is some(limit) {
        <rect class="over-cap" x="0" y="0" width={staircase.width} height={@stairs.y(limit)}/>
        <Level
          class="cap"
          x={190.0}
          y={@stairs.y(limit)}
          label="Cap {money.figure(limit)}"
          is_above={limit > cell.draft}
        />
      }
      <Level
        class="draft is-{cell.status().name}"
        x={6.0}
        y={@stairs.y(cell.draft)}
        label="Draft {money.figure(cell.draft)}"
      />
      <line class="ground" x1="0" x2={staircase.width} y1={@stairs.y(0)} y2={@stairs.y(0)}/>
    </svg>
    <figcaption>
      <span class="counted">"Paid in {year}"</span>
      <span class="voided">"Voided"</span>
      <span class="outside">"Paid in another year"</span>
    </figcaption>
  </figure>
}

fn month_of(step: Step) -> (Int, Int) {
  (step.posting.check.paid_on.year, step.posting.check.paid_on.month)
}

fn standing(check: Check, year: Int) -> Literal {
  if check.is_void { "voided" } else if check.belongs_in(year) { "counted" } else { "outside" }
}

view Stair(step: Step, year: Int, is_labeled: Bool) {
  check = step.posting.check

  if check.paid_on.year != year {
    <rect class="other-year" x={step.x} y="0" width={step.width} height={staircase.height}/>
  }
  <rect
    class="step {standing(check, year)}"
    x={step.x + step.width * 0.08}
    y={step.to}
    width={step.width * 0.84}
    height={max(step.from - step.to, 1.0)}
    rx="1.5"
  >
    <title>"{wording.date(check.paid_on)}: {money.dollars(step.posting.share)}"</title>
  </rect>
  if is_labeled {
    <text class="month" x={step.x + 3.0} y={staircase.height - 7.0}>
      {wording.month_name(check.paid_on.month)}
    </text>
  }
}

view Level(x: F64, y: F64, label: Str, is_above: Bool = true, ...g) {
  <g ...>
    <line x1="0" x2={staircase.width} y1={y} y2={y}/>
    <text x={x} y={if is_above { y - 6.0 } else { y + 15.0 }}>
      {label}
    </text>
  </g>
}
