// Gathers clues from every mismatched statement, joins them into causes, and keeps the best.
import ../payroll/amending { RuleChange }
import ../payroll/basis { Basis }
import ../payroll/cause { Cause, for_everyone }
import ../payroll/faults { Change }
import ./check_clues { CheckClue }
import ./code_clues { CodeClue }
import ./figure_clues
import ./finding { Finding, Inquiry, Place }
import ./ties { check_findings }
import ./worksheet { worksheet }

// What has been noticed about anyone.
data Clues { codes: List<CodeClue> = [], checks: List<CheckClue> = [] }

// The causes that are worth a look, with the most useful first.
pub fn find_causes(inquiry: Inquiry) -> List<Finding> {
  open = inquiry.open_boxes()
  var clues = Clues {}
  for position in employees_of(inquiry, open) { clues.gather(inquiry, position, inquiry.basis) }
  caps = cap_findings(inquiry, open)

  // One mistake can hide another, so whoever is still a puzzle gets a second look.
  first_round = (caps + clues.findings(inquiry)).filter(finding => finding.is_clean())
  covered = boxes_fixed_by(first_round)
  for position in employees_of(inquiry, open.filter(place => not covered.has(place))) {
    clues.look_again(inquiry, position, first_round)
  }

  found = caps + clues.findings(inquiry)
  clean = missing_statement_findings(inquiry, open)
    + without_coincidences(found.filter(it => it.is_clean()))
  costly = adding_to(clean, found.filter(finding => not finding.is_clean()))
  personal = adding_to(clean, personal_causes(inquiry, clean).map(it => inquiry.try_out(it)))
  (clean + personal + costly).sorted_by(finding => finding.rank())
}

// In the draft's order. Those who aren't in it go last, by ID and not as the stubs list them.
fn employees_of(inquiry: Inquiry, places: [Place]) -> List<Int> {
  Set.of(places.map(place => place.employee)).keys().sorted_by(position => {
    employee = inquiry.books.employees[position]
    if employee.draft.is_empty() { employee.id } else { "" }
  })
}

fn boxes_fixed_by(findings: [Finding]) -> Set<Place> {
  Set.of(findings.flat_map(finding => finding.fixed_boxes()))
}

// A change for everyone is taken for a coincidence if one other cause fixes all that it does, and
// more.
fn without_coincidences(findings: [Finding]) -> List<Finding> {
  rivals = findings.map(finding => Set.of(finding.fixed_boxes()))
  findings.filter(finding => {
    fixed = finding.fixed_boxes()
    is_outdone =
      rivals.any(rival => rival.size > fixed.size and fixed.all(place => rival.has(place)))
    fixed.is_empty() or not is_outdone or finding.cause.as_rule_changes() is none
  })
}

// The candidates that fix a box which nothing better does.
fn adding_to(better: [Finding], candidates: [Finding]) -> List<Finding> {
  var covered = boxes_fixed_by(better), kept = List<Finding>()
  for candidate in candidates.sorted_by(finding => finding.rank()) {
    fixed = candidate.fixed_boxes()
    if fixed.all(place => covered.has(place)) { continue }
    for place in fixed { covered.add(place) }
    kept.push(candidate)
  }

  kept
}

fn Clues.gather(edit self, inquiry: Inquiry, position: Int, basis: Basis) {
  employee = inquiry.books.employees[position]
  sheet = worksheet(inquiry.books, employee, basis)

  // Ignoring a box's codes would fit any missing statement, so its zeros are no sign of that.
  if not inquiry.statements[position].is_missing() {
    @codes.extend(code_clues.code_clues(inquiry.books, employee, sheet))
  }

  @checks.extend(check_clues.check_clues(employee, inquiry.books.year, sheet))
}

// Supposes that each known cause is true in turn, and looks for another that explains the rest.
fn Clues.look_again(edit self, inquiry: Inquiry, position: Int, known: [Finding]) {
  for finding in known {
    if finding.impacts.any(impact => impact.employee == position) {
      @gather(inquiry, position, inquiry.basis.with_fault(finding.cause.changes))
    }
  }

  employee = inquiry.books.employees[position]
  if check_clues.pair_clue(inquiry.books, employee, inquiry.basis) is some(clue) {
    @checks.push(clue)
  }
}

fn Clues.findings(self, inquiry: Inquiry) -> List<Finding> {
  by_code = @codes.group_by(clue => clue.code).values()
  by_code.flat_map(clues => code_findings(inquiry, clues)) + check_findings(inquiry, @checks)
}

// A misclassified code is usually wrong in several boxes, which make one cause. The boxes in which
// the change breaks something are kept apart, so that a coincidence can't taint a good cause.
fn code_findings(inquiry: Inquiry, clues: [CodeClue]) -> List<Finding> {
  by_cost = likeliest_changes(clues)
    .group_by(change => inquiry.try_out(for_everyone(:pay_code, [change])).is_clean())
  by_cost.values().map(group => inquiry.try_out(for_everyone(:pay_code, group)))
}

// One change for each box that these clues about a code point to. Two feeds can both take a box to
// its cap, and if they fit as many people, it's the one that the other boxes bear out.
fn likeliest_changes(clues: [CodeClue]) -> List<RuleChange> {
  clues.group_by(clue => clue.box).values().map(same_box => {
    by_feed = same_box.group_by(clue => clue.feed).values()
    likeliest = by_feed.max_by(group => (group.size, clues.count(it => it.feed == group[0].feed)))
      else panic("a group is never empty")
    likeliest[0].change()
  })
}

// The best other cap for each mismatched box, if there's one that fixes anything.
fn cap_findings(inquiry: Inquiry, open: [Place]) -> List<Finding> {
  var findings = List<Finding>()
  for position in Set.of(open.map(place => place.box)) {
    box = inquiry.books.boxes[position].id
    caps = figure_clues.likely_caps(inquiry.books, box)
    tried = caps.map(cap => inquiry.try_out(for_everyone(:cap, [:cap(box, cap)])))
    best = tried.min_by(finding => finding.rank()) else continue
    if not best.fixed_boxes().is_empty() { findings.push(best) }
  }

  findings
}

fn missing_statement_findings(inquiry: Inquiry, open: [Place]) -> List<Finding> {
  employees_of(inquiry, open).filter(at => inquiry.statements[at].is_missing()).map(position => {
    employee = inquiry.books.employees[position]
    sheet = worksheet(inquiry.books, employee, inquiry.basis)
    changes = figure_clues.nothing_counted(employee, sheet)
    inquiry.try_out(Cause { kind: :missing_statement, changes })
  })
}

// Where nothing general fits, a code may be set up wrongly for just a few people, or a figure may
// have been mistyped.
fn personal_causes(inquiry: Inquiry, clean: [Finding]) -> List<Cause> {
  covered = boxes_fixed_by(clean)
  var setups = Map<Text, List<Change>>(), slips = List<Cause>()
  uncovered = inquiry.open_boxes().filter(place => not covered.has(place))
  for position in employees_of(inquiry, uncovered) {
    employee = inquiry.books.employees[position]
    sheet = worksheet(inquiry.books, employee, inquiry.basis)
    for code, clues in code_clues.code_clues(inquiry.books, employee, sheet)
        .group_by(it => it.code) {
      for change in likeliest_changes(clues) {
        setups.get_or_insert(code, []).push(:for_one(employee.id, change))
      }
    }

    for slip in figure_clues.swapped_digits(employee, sheet) {
      slips.push(Cause { kind: :swapped_digits, changes: [slip] })
    }
  }

  setups.values().flat_map(changes => Cause { kind: :own_pay_code, changes }.by_setup()) + slips
}
