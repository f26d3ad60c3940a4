// Where a cause is weighed. Nothing reaches the correction list without its effect being shown.
import widgets/dialog
import widgets/toasts
import ../desk
import ../payroll/cause { Cause }
import ../payroll/effect { count_of }
import ../payroll/review { Proposal }
import ../payroll/wording
import ./effect_table { EffectTable }

type Blame = draft | rules

pub view ReviewDialog() {
  subject = desk.under_review else return

  match subject {
    :cause(cause) => <CauseDialog cause={cause}/>
    :withdrawal(position) => <WithdrawalDialog position={position}/>
  }
}

view WithdrawalDialog(position: Int) {
  entry = desk.review.entries.get(position) else return

  <ProposalDialog
    proposal={:withdraw(position)}
    eyebrow="Withdraw entry {position + 1}"
    title={wording.entry_title(desk.books, entry)}
    verb="Withdraw"
    done="Taken off the correction list."
  >
    <p>"This is what would happen without it."</p>
  </ProposalDialog>
}

// The figures can't say whether the draft or the rules are wrong, so that isn't chosen for her.
fn first_blame(cause: Cause) -> Blame? {
  if cause.kind == :proposed { return Blame.rules }
  if cause.as_rule_changes() is none { Blame.draft } else { none }
}

view CauseDialog(cause: Cause) {
  var blame = first_blame(cause)

  live proposal: Proposal = match (@blame, cause.as_rule_changes()) {
    (some(:rules), some(changes)) => :accept(:new_rules(changes))
    else => :accept(:fault(cause))
  }

  live guessed_for = desk.findings.first_where(finding => finding.cause == cause)?.guessed_for

  <ProposalDialog
    proposal={@proposal}
    eyebrow="{cause.kind.label}{if cause.kind == :proposed { "" } else { " · in the draft" }}"
    title={wording.title(desk.books, cause)}
    verb="Accept"
    is_ready={@blame is not none}
    done="Added to the correction list."
  >
    <p>{wording.detail(desk.books, desk.basis.rules, cause)}</p>
    if @guessed_for is some(ids) and not ids.is_empty() {
      <p>{wording.guess_for(desk.books, ids)}</p>
    }
    if cause.as_rule_changes() is not none {
      <fieldset class="blame">
        <legend>"Which is wrong?"</legend>
        <label>
          <input
            type="radio"
            name="blame"
            aria-label="The draft"
            checked={@blame == :draft}
            on.change={@blame = :draft}
          />
          <span><b>"The draft."</b>" Keep my rules, and correct the statements."</span>
        </label>
        <label>
          <input
            type="radio"
            name="blame"
            aria-label="My rules"
            checked={@blame == :rules}
            on.change={@blame = :rules}
          />
          <span><b>"My rules."</b>" Change them, and rebuild every statement."</span>
        </label>
      </fieldset>
    }
  </ProposalDialog>
}

view ProposalDialog(
  proposal: Proposal,
  eyebrow: Str,
  title: Str,
  verb: Str,
  done: Str,
  is_ready: Bool = true,
  children: view(),
) {
  live impacts = desk.review.preview(desk.books, proposal)
  live broken = count_of(@impacts, :broken)

  fn confirm() {
    toasts.show(done, kind: :success, duration: 3s)
    desk.carry_out(proposal)
  }

  <dialog.Dialog class="review" aria-labelledby="review-title" on.close={desk.close_review()}>
    <hgroup>
      <p class="eyebrow">{eyebrow}</p>
      <h2 id="review-title" tabindex="-1" autofocus>{title}</h2>
    </hgroup>
    children()
    <EffectTable books={desk.books} impacts={@impacts}/>
    <footer>
      if not is_ready { <span class="muted">"First say which is wrong."</span> }
      <button type="button" on.click={desk.close_review()}>"Cancel"</button>
      <button
        type="button"
        class={if @broken > 0 { "danger" } else { "primary" }}
        disabled={not is_ready}
        on.click={confirm()}
      >
        if @broken > 0 { "{verb}, and break {@broken.with_noun("statement")}" } else { {verb} }
      </button>
    </footer>
  </dialog.Dialog>
}
