// Checks a draft of the annual wage statements against the year's pay stubs.
import calls { CallError }
import widgets/dialog
import ./desk
import ./views/comparison_screen
import ./views/correction_list
import ./views/employee/employee_screen
import ./views/files/chosen
import ./views/files/files_screen
import ./views/frame { Frame }
import ./views/overview
import ./views/review_dialog
import ./views/rule_editor
import ./views/totals_screen

// An entry is only accepted or withdrawn from the dialog that previews it.
claim never uses desk.carry_out except [review_dialog.ProposalDialog]

// Her proposal is only thrown away when she discards it, accepts it or starts over.
claim never uses desk.discard_rule_edits except [
  rule_editor.Proposal,
  desk.carry_out,
  desk.open_sample,
]

// Only the year that the Files screen previews is opened, or else the sample if she agrees.
claim never uses desk.replace_year except [desk.open_year, desk.open_revision, desk.open_sample]
claim before desk.open_year(opening) { opening == chosen.opening }
claim before desk.open_revision(revision) { revision == chosen.revision }
claim before desk.open_sample() { dialog.confirm returned true }

view NotFound(error: CallError) at else in Frame {
  <title>"Not found"</title>
  <h1>{error.message}</h1>
  <p><a href="/">"Back to the statements"</a></p>
}
