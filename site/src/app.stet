// Checks a draft of the annual wage statements against the year's pay stubs.
import calls { CallError }
import ./views/correction_list
import ./views/employee/employee_screen
import ./views/files/files_screen
import ./views/frame { Frame }
import ./views/overview
import ./views/rule_editor

view NotFound(error: CallError) at else in Frame {
  <title>"Not found"</title>
  <h1>{error.message}</h1>
  <p><a href="/">"Back to the statements"</a></p>
}
