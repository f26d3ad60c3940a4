# Reviews

## 2027-01-09, after the Totals screen

Two bugs, neither of which changes a figure. No wrong total, lost data or panic was found.

Tried on the built page, in Chromium:

- 42 random years against a separate model, with voids written both ways, refunds, caps, the ends
  of quarters, shuffled rows and odd IDs. Each had causes accepted, two revised drafts, reloads, and
  its own downloads opened again. The totals, corrections and comparisons all agreed.
- Files that were cut short, pasted twice, not UTF-8, or had a row of totals. Each was refused or
  warned of.
- Double clicks on Accept and Withdraw, and a year replaced while six other tabs were open.
- Printing the totals and 3,000 corrections, and both screens at a phone's width.
- 2,000 people with 54,000 checks, where the slowest step took about 5 seconds.

### Bugs

**1. A January check that explains a box isn't offered, if the stubs have an equal one from the
December before the tax year.** That's any salaried person, in stubs that run past both ends of the
year. The rules are `Pay code,1` and `Pay,Add`, and the stubs are:

    Employee ID,Name,Check,Work through,Paid on,Pay
    E1,Ann,100,2025-12-12,2025-12-19,2000.10
    E1,Ann,101,2026-06-12,2026-06-19,2000.10
    E1,Ann,102,2026-12-11,2026-12-18,2000.10
    E1,Ann,103,2026-12-25,2027-01-04,2000.10
    E2,Bob,201,2026-06-12,2026-06-19,900.15
    E2,Bob,202,2026-12-25,2027-01-04,700.15

The draft counted the pay of January 4, so its box 1 has 6000.30 for Ann and 1600.30 for Bob.

- Right: "Pay dated Jan 4, 2027 was counted in 2026" fixes both statements, whatever else is offered.
  SPEC.md names December work paid in January as a cause that's tested, and this is the only mistake.
- Seen: that cause fixes just one. Ann gets "Pay dated Dec 19, 2025 was counted in 2026", which goes
  to the provider as the Why of her correction.
- With Ann alone in the files, her box shows only the December cause, under "This does, to the
  cent." With her rows reversed, it shows only the January one.

README.md says that the search can miss a cause, but not that the order of the rows decides which.

**2. The Corrections screen cuts off the IDs that tell namesakes apart.** Give IDs 100231 and 100232
the name Christopher Rodriguez, and accept a correction for each.

- Right: each row shows its ID, as README.md says of two employees with the same name.
- Seen: both rows read "Christopher Rodriguez (1…", and pointing at one shows no more. The name is
  cut at each width tried from 800 to 1,920 pixels. A phone and the printout have it whole.

### For the owner to decide

Each of these was seen, and follows README.md or a gap that it names.

- **Should a Void row that cancels nothing be warned of, if a Paid row has its number?** Check 101
  is Paid for 1,000.00, and a later Void row for 101 has blank amounts, or 1,000.00 again. The check
  still counts, so a draft that counted it shows as matching, with no warning.
- **Should identical rows with no check number be warned of?** A direct deposit of 1,000.00 that's
  listed twice counts as 2,000.00, and the page offers to blame the draft for leaving one out.
- **Should a rule change that alters a listed correction count as breaking it?** Ann has Pay of 1,000
  and Life of 10, and "Life is ignored in box 1" is accepted against the draft. Proposing to subtract
  Life shows "Only moves 1" and "Breaks 0", and her corrected figure goes from 1,010.00 to 990.00.
- **Should a cause about a boundary check say that an equal check would fit too?** If the draft
  missed the year's last payday, anyone whose first check has the same amounts and is for last
  December's work gets only "Pay dated Jan 2, 2026 was left out of 2026".
- **Should the page say when the last year that was opened wasn't saved?** It warns of a year that's
  too large while that's open. But a reload brings back the year before it, with no notice.
- **Should dates that may have the day first be warned of?** Pay dated 01/03/2026 and 01/11/2026 is
  read as January's, so a monthly payroll that's written that way is all in Q1.
