# Reviews

Two of these bugs are still open: the IDs that are cut off on the Corrections screen, and the click
on Review that's lost. The other bugs are fixed, and the questions are settled as README.md says.

## 2027-01-09, after the Totals screen

Two bugs, neither of which changes a figure. No wrong total, lost data or panic was found.

Tried on the built page, in Chromium:

- 42 random years against a separate model, with voids written both ways, refunds, caps, the ends
  of quarters, shuffled rows and odd IDs. Each had causes accepted, two revised drafts, reloads, and
  its own downloads opened again. The totals, corrections and comparisons all agreed.
- Files that were cut short, pasted twice, not UTF-8, or had a row of totals. Each was refused or
  warned of.
- Double clicks on Accept and Withdraw, and a year replaced while six other tabs were open.
- Printing the totals and 3,000 corrections, and both screens at a phone's width.
- 2,000 people with 54,000 checks, where the slowest step took about 5 seconds.

### Bugs

**1. A January check that explains a box isn't offered, if the stubs have an equal one from the
December before the tax year.** That's any salaried person, in stubs that run past both ends of the
year. The rules are `Pay code,1` and `Pay,Add`, and the stubs are:

    Employee ID,Name,Check,Work through,Paid on,Pay
    E1,Ann,100,2025-12-12,2025-12-19,2000.10
    E1,Ann,101,2026-06-12,2026-06-19,2000.10
    E1,Ann,102,2026-12-11,2026-12-18,2000.10
    E1,Ann,103,2026-12-25,2027-01-04,2000.10
    E2,Bob,201,2026-06-12,2026-06-19,900.15
    E2,Bob,202,2026-12-25,2027-01-04,700.15

The draft counted the pay of January 4, so its box 1 has 6000.30 for Ann and 1600.30 for Bob.

- Right: "Pay dated Jan 4, 2027 was counted in 2026" fixes both statements, whatever else is offered.
  SPEC.md names December work paid in January as a cause that's tested, and this is the only mistake.
- Seen: that cause fixes just one. Ann gets "Pay dated Dec 19, 2025 was counted in 2026", which goes
  to the provider as the Why of her correction.
- With Ann alone in the files, her box shows only the December cause, under "This does, to the
  cent." With her rows reversed, it shows only the January one.

README.md says that the search can miss a cause, but not that the order of the rows decides which.

**2. The Corrections screen cuts off the IDs that tell namesakes apart.** Give IDs 100231 and 100232
the name Christopher Rodriguez, and accept a correction for each.

- Right: each row shows its ID, as README.md says of two employees with the same name.
- Seen: both rows read "Christopher Rodriguez (1…", and pointing at one shows no more. The name is
  cut at each width tried from 800 to 1,920 pixels. A phone and the printout have it whole.

### For the owner to decide

Each of these was seen, and follows README.md or a gap that it names.

- **Should a Void row that cancels nothing be warned of, if a Paid row has its number?** Check 101
  is Paid for 1,000.00, and a later Void row for 101 has blank amounts, or 1,000.00 again. The check
  still counts, so a draft that counted it shows as matching, with no warning.
- **Should identical rows with no check number be warned of?** A direct deposit of 1,000.00 that's
  listed twice counts as 2,000.00, and the page offers to blame the draft for leaving one out.
- **Should a rule change that alters a listed correction count as breaking it?** Ann has Pay of 1,000
  and Life of 10, and "Life is ignored in box 1" is accepted against the draft. Proposing to subtract
  Life shows "Only moves 1" and "Breaks 0", and her corrected figure goes from 1,010.00 to 990.00.
- **Should a cause about a boundary check say that an equal check would fit too?** If the draft
  missed the year's last payday, anyone whose first check has the same amounts and is for last
  December's work gets only "Pay dated Jan 2, 2026 was left out of 2026".
- **Should the page say when the last year that was opened wasn't saved?** It warns of a year that's
  too large while that's open. But a reload brings back the year before it, with no notice.
- **Should dates that may have the day first be warned of?** Pay dated 01/03/2026 and 01/11/2026 is
  read as January's, so a monthly payroll that's written that way is all in Q1.

## 2027-01-09, a second look

Three bugs. Two put a false or unusable reason on a correction, and one loses a click. None changes
a figure, and no lost data or panic was found. The two bugs above haven't been fixed yet.

The last review checked the figures, so this one tried the search for causes, their wording and the
rule editor, on the built page in Chromium:

- 260 random years with one, two or three planted mistakes, accepting only the true causes. 250
  ended with nothing to explain, and each of their corrected downloads agreed with a separate model.
  The other ten each had both a check left out and one counted twice, with one person unexplained.
- 2,000 people whose statements were all wrong, with up to 53 paydays each, then revised. The
  slowest step took about 8 seconds.
- Other line endings and separators, stray quotes, and dates in the years 0, 1 and 9999.
- Bad caps and tax years, going Back during a review, a year too large to save while another tab
  accepted a cause, and going from a revised draft back to the first.
- Each screen and the review dialog from 320 to 1,400 pixels wide, with long names and large figures.

### Bugs

**1. Different mistakes with one pay code become a single cause, which is true of nobody.** The
rules add Pay and Life to boxes 1 and 3, and the stubs and the draft are:

    Employee ID,Name,Paid on,Pay,Life
    E1,Ann,2026-06-19,1000.10,10.00
    E2,Bob,2026-06-19,2000.20,25.00

    Employee ID,Name,1,3
    E1,Ann,1000.10,1010.10
    E2,Bob,2025.20,2000.20

- Right: Life is ignored in box 1 for Ann, and in box 3 for Bob. Her box 3 and his box 1 have it,
  and match.
- Seen: "Life is ignored in boxes 1 and 3, for Ann and Bob only", with "Fixes 2" and "Breaks 0". It
  goes to the provider as the Why of both corrections. The next card has the same change for
  everyone, which is the same two people, and says "Fixes 0" and "Breaks 2".
- It can contradict itself too. If the rules ignore Health, and the draft subtracts it for Ann and
  adds it for Bob, both get "Health is subtracted from box 1; Health is added to box 1, for Ann and
  Bob only". Nothing says which is whose.

**2. When two people's voided checks have the same pay date, the cause names neither check.** The
rules add Pay to box 1, the draft has 1700.50 for Ann and 2800.90 for Bob, and the stubs are:

    Employee ID,Name,Check,Paid on,Status,Pay
    E1,Ann,101,2026-03-13,Void,500.10
    E1,Ann,102,2026-06-19,Void,700.20
    E1,Ann,103,2026-09-18,Paid,1000.30
    E2,Bob,201,2026-06-19,Void,800.40
    E2,Bob,202,2026-09-18,Paid,2000.50

- Right: she can tell that check 102 explains Ann's box, and 201 Bob's. SPEC.md says that the page
  finds which checks explain each box, and it does name a voided check that's alone on its date.
- Seen: "2 voided checks were counted", with no number or date on the card, in the review, on the
  list or in the download. In Ann's box and on her row of the download, that reads as both of hers,
  though 101 wasn't counted. Several such pay dates give cards with the very same title.
- "2 checks were left out" is downloaded with no number or date too, though its review has the date.

**3. A click on Review is lost if a cap has just been typed.** In the sample's Rules, 1,400 pixels
wide, set Bonus in box 1 to Ignore. Type 184500 as box 3's cap, and then click Review with the mouse.

- Right: the review opens, with both changes.
- Seen: the button moves down 41 pixels as it's pressed, and nothing opens. A second click works.

### For the owner to decide

Each of these was seen, and follows README.md or a gap that it names.

- **Should someone who's missing from the draft be one cause?** Bob has two checks with Pay and Tax,
  and no statement. He gets "Pay is ignored in box 1, for Bob only", and the like for Tax. With only
  the first accepted, the corrected statements give him a new statement with his wages and 0.00 of
  tax. The screen warns that a box is unexplained, but the file looks complete.
- **Should every pay code that fits be offered?** Ann's Dental and Transit are both 25.00, and the
  draft fails to subtract one of them for her. Only the one whose column comes first is named.
  README.md admits this of two equal checks, but not of two equal codes.
- **Should the search try a cap that was applied to each check?** With a cap of 184,500 and checks of
  190,000 and 60,000, such a draft has 244,500.00. The only cause is "Box 3 is capped at
  $244,500.00", which breaks nothing and can be taken into the rules. With ten cents more on each
  check, there's no cause at all.
- **Should it try a cap that isn't a round hundred, and that only one person reaches?** Ann's tax is
  12,000.20, the rules have no cap, and the draft stops at 11,439.00. Nothing is offered.
- **Should her own files drop the sample's company name?** Unless she edits that field, her Totals
  and her correction list are headed "Larkspur Lantern Works".
