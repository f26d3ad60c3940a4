# Pay Stubs and Year End

A page for the payroll specialist who has to check annual wage statements before they go out. It
rebuilds every box from the year's pay stubs, finds what explains each difference from the draft,
and keeps a list of corrections. It has no server, and nothing leaves the browser.

It's written in Stet, whose pages are experimental. It has only been tried in Chromium.

    stet run --watch    # serves it at http://127.0.0.1:8080
    stet test           # runs the tests
    stet prove          # proves the claims
    stet release        # writes site/dist, for a host that answers every path with index.html

## Using it

It opens on a made-up company, whose year has seven mistakes to find.

- **Statements** shows how far off each box is, beside the likely causes. Point at a cause to light
  up what it would fix and break. Review it to see its effect on every employee, and accept it.
- **Open a box** to see it add up by pay code and by check, and which cause, or pair of causes,
  explains it. If none does, it can be corrected by hand.
- **Rules** says which codes feed each box, and the caps. An edit is a proposal until it's accepted.
- **Corrections** lists what's accepted and the figures to change. Download the list or the
  corrected statements, or withdraw an entry.
- **Files** opens your own stubs, draft and rules as CSV. Download the sample's to see the layout.
  It warns where the files don't fit each other, but not while one of them is refused.

The search tries pay codes that feed a box differently (for everyone, or for a few people), a
different or missing cap, voided checks, checks across either end of the year, checks left out or
counted twice, and swapped digits. A cause fits to the cent, but fitting doesn't make it true.

## How a void may be written

Either mark the check's own row Void, or leave it and add a reversal, which is a Void row whose
amounts add up to less than zero.

- A reversal cancels one other row, anywhere in the file, with the same employee, the same check
  number (not blank) and exactly opposite amounts. Its own date doesn't matter. The two become one
  voided check, with the cancelled row's dates and amounts, and are downloaded as one Void row.
- If several rows fit, it cancels one that's already Void, or else the earliest paid, or else the
  first in the file. No row is cancelled twice. Only then is a check refused for being listed twice.
- A reversal that cancels nothing has the file refused, with its line.
- A negative Paid row is an adjustment, which counts. A Void row and a Paid row with the same amounts
  are a void and its reissue.
- Reversals are matched as a file is read. A year that was saved with a reversal as a check of its
  own keeps its figures until its stubs are opened again.

## The rules that it keeps

**Totals are exact, and a cap applies once for each employee's year.** It's proved that a rebuilt
box is the exact total of the codes on that year's checks, cut to the cap once, and that a voided
check or one paid in another year never changes it. It's proved that a box that's a cent out never
counts as a match.

**A voided check counts in no box, however it's written, and the order of the rows changes no box.**
It's proved that when an employee's reversals are applied, every other row is kept with its dates
and amounts, that each reversal leaves a row that fits it voided, and that a Paid row is only voided
if a reversal fits it. The rest is only tested: which rows are reversals and which fit them, that
each cancels just one and which, when a file is refused, that both ways of writing a void give the
same figures and causes, and that the order plays no part.

**A proposed change shows what it would break as well as what it would fix.** It's proved that a
preview has every employee in it, that a statement in which any box stops agreeing is marked as
broken, whatever else is fixed in it, and that one which comes to match is marked as fixed. It's
proved that a cause's card is given the same effects as a full rebuild would find. That the page
draws them, for a cause, an edit, a withdrawal and a file of rules, is only tested.

**Accepting a cause adds it to the correction list.** It's proved that accepting or withdrawing
changes just that entry, and that blaming the draft never changes the rules. It's proved that just
the fully explained boxes are picked for correction, and that a corrected figure is the rebuilt one.

The proofs are about calls that return: a total too large for 64 bits would stop with an error. No
amount of a billion dollars or more is read, which keeps real files far from that.

These are only tested: reading and writing files, how each kind of cause or rule change alters a
box, the search for causes, the reasons given for a correction, the breakdown of a box, saving, and
all that's drawn. The search can miss a cause, most likely when three mistakes meet in one box.

## What was decided where the brief is silent

- A check counts in the year that it's paid, so December's work paid in January belongs to January.
- New stubs set the tax year to the one with most checks, or the earlier one if there's a tie.
- When a cause is the same for everyone, the figures can't tell whether the draft or the rules are
  wrong, so the page asks. Blaming the draft lists its figures for correction, and blaming the rules
  changes them. In the sample, the rules have last year's cap on box 3.
- An unexplained box shows what's left after the accepted causes, and isn't corrected until that's
  nothing. A change that breaks statements can still be accepted, by a button that says so.
- A box can be negative. Someone who's in only one file is checked against zero.
- A reversal still needs a date that can be read. Two identical rows that are both reversed are one
  voided check listed twice, and are refused just as two identical Void rows are.
- While a file is refused, no year can be opened, so the preview of a file of rules waits too.
- Opening a file or changing the tax year starts a new correction list, after asking. Accepted rule
  changes are kept, unless the file is one of rules.
- The year is saved in the browser, unencrypted, where there's room for about 13,000 checks. A larger
  year still works, and the page says that it isn't saved.

## The code

In site/src, payroll/ has the rules and their claims, search/ finds causes, files/ reads and writes
CSV, and sample/ makes the sample. desk.stet has the state, and views/ has the screens.

The tables, dialogs, tabs, toasts, drop zones and icons are Stet's own. Two parts were left.
extra/undo would change the rules without a preview, so an entry is withdrawn instead.
extra/data_table/grid edits the fields of a record, and the rules' columns are whatever boxes the
draft has.
