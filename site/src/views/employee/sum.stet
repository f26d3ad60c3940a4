// A box's arithmetic, from its pay codes down to what's left unexplained.
import /site/src/payroll/breakdown { CodeTotal }
import /site/src/payroll/money { Usd }
import /site/src/payroll/statement { Cell }

pub view Sum(totals: List<CodeTotal>, cell: Cell) {
  live over_cap = totals.sum(total => total.amount) - cell.rebuilt

  <dl class="sum">
    for total in totals key total.code { <Line label={total.code} amount={total.amount}/> }
    if @over_cap != 0 { <Line label="Over the yearly cap" amount={-@over_cap}/> }
    <Line class="total" label="From the stubs" amount={cell.rebuilt}/>
    if cell.expected != cell.rebuilt {
      <Line class="is-explained gap" label="Accepted causes" amount={cell.expected - cell.rebuilt}/>
    }
    if cell.is_open() {
      <Line class="is-open gap" label="Unexplained" amount={cell.gap()}/>
    }
    <Line class="total" label="On the draft" amount={cell.draft}/>
  </dl>
}

view Line(label: Str, amount: Usd, ...div) {
  <div ...>
    <dt>{label}</dt>
    <dd>{money.figure(amount)}</dd>
  </div>
}
