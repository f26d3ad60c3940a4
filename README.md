# Pay Stubs and Year End

A page for the payroll specialist who has to check annual wage statements before they go out. It
rebuilds every box from the year's pay stubs, finds what explains each difference from the draft,
and keeps a list of corrections. It has no server, and nothing leaves the browser.

It's written in Stet, whose pages are experimental. It has only been tried in Chromium.

    stet run --watch    # serves it at http://127.0.0.1:8080
    stet test           # runs the tests
    stet prove          # proves the claims
    stet release        # writes site/dist, for a host that answers every path with index.html

## Using it

It opens on a made-up company, whose year has seven mistakes to find.

- **Statements** shows how far off each box is, beside the likely causes. Point at a cause to light
  up what it would fix and break. Review it to see its effect on every employee, and accept it.
- **Open a box** to see it add up by pay code and by check, and which cause, or pair of causes,
  explains it. If none does, it can be corrected by hand.
- **Rules** says which codes feed each box, and the caps. An edit is a proposal until it's accepted,
  and is saved until she accepts it, discards it or starts over.
- **Corrections** lists what's accepted and the figures to change. Download the list or the
  corrected statements, or withdraw an entry.
- **Totals** adds up each box for the whole company, by quarter, beside the draft's total. It can be
  printed or downloaded.
- **Files** opens your own stubs, draft and rules as CSV. Download the sample's to see the layout.
  It warns where the files don't fit each other, of pay that feeds no box, of a check that counts
  though it's also listed as Void, and of an ID with different names. No warning stops a year or
  changes a figure, and none shows while a file is refused. A draft that's chosen alone can be
  opened as a revised draft.
- **Comparison** shows what a revised draft did with each wrong box, and can be downloaded.

The search tries pay codes that feed a box differently (for everyone, or for a few people), a
different or missing cap, voided checks, checks across either end of the year, checks left out or
counted twice, and swapped digits. A cause fits to the cent, but fitting doesn't make it true.

The title of a cause about several checks that were voided, left out or counted twice gives their
pay dates, earliest first, and a long list is shortened as names are. In a person's box, and on
their rows of the downloaded list, it names just their own checks, earliest paid first, by number or
else by date. That list is never shortened.

People only share a cause about a code that's wrong for a few if the draft did just the same with
that code, in the same boxes, for each of them. If a saved year has an entry that joins different
mistakes, it's kept, and its title says which is whose.

Anyone who has a wrong box, and whose statement is absent or all zeros, has a cause of their own
while any of their boxes is unexplained: "Bob was left out of the draft". It explains all of their
boxes at once. No pay code is blamed for them alone, but a check that fits is still offered.

### When several checks fit

The figures can't say which of a salaried person's checks was miscounted, so **this rule is a
guess**. Where several of a person's checks fit the same kind of cause equally well, it blames:

1. the pay date that fits the most people,
2. then the one nearest December 31 of the tax year,
3. then the later,
4. and on one date, the last by number, alphabetically, so 9 rather than 10.

An ordinary check is only blamed where no voided or year-boundary check fits. Where another of a
person's checks would fit too, of whatever kind, the cause's review says so, and names the person.

Checks fit equally well if they explain the same boxes. A pay date fits everyone who has such a
check on it, for that kind of cause, even if another is blamed for them. One check is blamed before
several that only fit together. Checks with the same date and number go by their work dates, and
then their amounts.

## How a void may be written

Either mark the check's own row Void, or leave it and add a Void row that negates it. One row
negates another if it has the same employee, the same check number (not blank) and exactly opposite
amounts (not all zero). The two can be anywhere in the file.

1. Reversals are matched first. A reversal is a Void row whose amounts add up to less than zero. It
   cancels one row that it negates: one that's already Void, or else the earliest paid, or else the
   first in the file. Its own date doesn't matter, and no row is cancelled twice. The two become one
   voided check, with the cancelled row's dates and amounts, and are downloaded as one Void row.
2. Then each voided check cancels one row that's still Paid, if it negates any. On either side, the
   earliest paid goes first, or else the first in the file. The two become one voided check, with
   the Paid row's dates and amounts, which cancels nothing further. It's downloaded as two rows, one
   Paid and one Void, so that it opens again with the same figures.
3. Only then is a check refused for being listed twice.

Any other negative Paid row is an adjustment, which counts. A Void row and a Paid row with the same
amounts are a void and its reissue, and the Paid row also counts if the Void one has blank or other
amounts. So the Files screen names each check that counts in the tax year, if the same employee has
a voided check with its number (not blank). They're in order of ID and then pay date.

There are two limits:

- A negative Void row that cancels nothing has the file refused, with its line, since it can't be
  told from a reversal whose check is missing. So to void a refund, leave it Paid and negate it.
- An adjustment that exactly negates a voided check needs another number if it's to count.

Rows are matched as a file is read. A saved year keeps the figures that it had, with no notice,
until its stubs are opened again.

## Revised drafts

When a draft is the only file chosen and the tax year is unchanged, it can be opened as a revised
draft, if it has the same boxes in any order. The stubs and the rules in force stay. People are
matched by ID, and someone who's absent from either draft has zeros in it. If she ticks "It has only
the statements that changed", those who are absent from the file keep their earlier statements.

The comparison has each box that's wrong in either draft, where correct means rebuilt from the stubs
and listed means among the figures to change. Rows go in this order, then alphabetically by ID, then
in the earlier draft's order of boxes. The first five results have to go back to the provider.

| Result | The earlier figure | The revised figure |
|-|-|-|
| Newly wrong | correct | wrong |
| Changed wrongly | listed | changed, wrong, and not partly made |
| Missed | listed | unchanged |
| Partly made | listed | changed and wrong, but one of its reasons alone explains it to the cent |
| Still unexplained | wrong, not listed | wrong, changed or not |
| Made | listed | correct |
| Put right | wrong, not listed | correct |

It's shown before the draft is opened, and is then saved with the year as a record of that moment,
which later causes and rule changes don't alter. The correction list carries over, box by box:

- A box that's unchanged and still wrong keeps its accepted causes.
- A partly made box keeps only the reason that explains it, or the earliest accepted if several do.
- Every other box keeps no cause, and is searched as usual if it's wrong.
- A cause that no longer moves any figure leaves the list. Rule changes stay on it.

A cause that's accepted later applies to every box that it's about. Each revision is compared with
the draft before it, replaces the last comparison, and has the next number, as in "draft 2". Opening
a year in any other way drops the comparison and the number, after asking. A year that was saved
without a number is on its first draft.

## Totals by quarter

The Totals screen is for tying the statements to the four quarterly returns. It has a row for each
box, in the draft's order.

- **Q1 to Q4** are what the checks paid in that calendar quarter of the tax year add to the box, for
  everyone. A voided check is in no quarter, whenever it was voided. A quarter can be negative.
- **A cap** applies to each employee's year so far. Their part of a quarter is what their box holds
  at the end of it, less what it held at the start. So with a cap of 5,000 and pay of 3,000 a
  quarter, they add 3,000, 2,000, 0 and 0. Pay that's taken back only lowers a quarter by as much as
  it brings them below the cap.
- **Year** is the four quarters added up, which is also everyone's rebuilt box added up.
- **Draft** is the box added up over the open draft's statements, with no correction made.
- **Difference** is Draft minus Year, and stands out unless it's zero. Zero is 0.00, and is never
  called a match, since two people's mistakes can cancel.

Someone who's only in the stubs, or only in the draft, counts on that side. The quarters go by the
rules in force, so neither a proposal nor a cause that blames the draft changes them. A revised
draft changes only Draft and Difference, though its order of boxes becomes the order of the rows.

## The rules that it keeps

**Totals are exact, and a cap applies once for each employee's year.** It's proved that:

- A rebuilt box is the exact total of the codes on that year's checks, cut to the cap once. A voided
  check, one paid in another year, and the order of the checks never change it.
- A box is explained if its accepted causes lead to the draft's figure. The checks are added up as
  the draft counted them, and cut to the draft's cap once. Any typing slip or correction by hand
  comes on top. Where two causes disagree, the later holds.
- A box only matches, or counts as explained, if it does so to the cent.

**No cent is lost between the files and the downloads.** Each of these steps is proved:

- An amount that's read is just what its digits and sign say, with nothing rounded, and is under a
  billion dollars. Any such amount that's written as a download writes it is read back the same.
- A row of the stubs becomes a check with the amounts in its own cells, and each employee gets their
  own checks and no others. Each cell of the draft and of the rules goes in its own box. Joining the
  stubs to the draft keeps everyone's checks and figures.
- In the downloads of the correction list and the corrected statements, each row has every cent of
  its figures, beside the right name.
- Formatting a figure for the screen keeps its sign and every cent.

The few lines that pass one step's answer to the next are only tested, against a plain model from
the files to the downloads. So are splitting a CSV file into cells and writing one, which column is
which, dates, which other spellings of an amount are accepted, that a good file isn't refused, and
downloading the stubs and rules.

**A voided check counts in no box, whatever the signs of its amounts, and the order of the rows
changes no box.** It's proved that when an employee's reversals are applied:

- Every other row is kept with its dates and amounts, and a Paid row is only voided by a reversal
  with the same number and opposite amounts.
- Each reversal takes one row, and no two take the same. Rows that are Void already go first, so a
  reissue is only voided if it has a reversal of its own. Then it's the earliest paid, or the first.
- Reversals are refused just when they outnumber the rows that they could cancel.

And when the voided checks then cancel Paid rows:

- Rows that negate each other are paired off, the earliest paid or else the first, until one side
  runs out. A pair leaves one voided check, with the Paid row's dates and amounts, and every other
  row is kept as it was.
- No check still counts while a voided check that negates it has cancelled nothing.

It's only tested which rows are reversals, that both ways of writing a void give the same figures
and causes, and that the order of a file's rows changes no box. It's also only tested that a check
listed twice is refused. That needs a check number, so two identical rows without one both count.

**Stubs that are read and then downloaded open again with the same figures.** This is only tested,
on rows of any sign and status.

**Before a year is opened from the Files screen, she's told of every pay code that's paid in it and
feeds no box.** It's proved that the list has just the stubs' codes that are on a check that counts
in the tax year, and feed none of the draft's boxes. They're in the order of the columns, each with
its exact total for everyone. It's only tested that the screen shows this list, whole, for the year
and the rules that are about to be used.

**Before a year is opened from the Files screen, she's told of every check that counts although it's
also listed as Void.** It's proved that the list has just the checks that count in the tax year and
share a number with one of the same employee's voided checks. It's only tested that every Void row
leaves such a voided check, and that the screen shows this list, whole and in order, for the year
that's about to be opened. The sample has no such check.

**The order of the stubs' rows never changes which checks a cause blames.** This is only tested, on
shuffled years with planted mistakes, and against a plain model of the rule for ties. It starts from
the checks that are left once voids are matched. If two rows differ only in their work dates and
just one is cancelled, it's still the first in the file, which can decide whether the other is a
year-boundary check.

**A correction's reason never gives a check or a mistake that's only someone else's.** This is only
tested, on the download for causes that any of three people share, including those that a saved year
may hold, and on causes for everyone that are accepted beside a person's own.

**A proposed change shows what it would break as well as what it would fix.** It's proved that:

- A preview has every employee in it. A statement in which any box stops agreeing is marked as
  broken, whatever else is fixed in it, and one which comes to match is marked as fixed. A box that
  stays explained isn't broken, even if its corrected figure changes.
- A cause's card has every effect that blaming the draft for it would have.
- A preview is of the list as it would be after the change. Accepting a rule change applies just
  that change, and every other feed and cap stays as it was. Withdrawing an entry disturbs no feed
  or cap but its own.
- A file of rules has a preview, and that's of the very rules and books that are opened. If the
  stubs, the draft and the tax year stay the same, it starts from the open year's statements, with
  their accepted causes.
- An entry is only accepted or withdrawn in the dialog that previews it. The only year or revised
  draft that can be opened is the one that the Files screen has ready, or the sample once she
  agrees. Both proofs rest on Stet's experimental model of a page, and assume that nothing else
  changes the saved year.

It's only tested that the page draws these previews, that the dialog carries out the change that it
shows, that a file of rules is compared with the year that's open, and that the rule editor gathers
her edits into one proposal.

**Accepting a cause adds it to the correction list.** It's proved that:

- Accepting or withdrawing changes just that entry, and blaming the draft never changes the rules.
- The list that the page is given has each fully explained box once, and no other box. A corrected
  figure is the rebuilt one.
- Every correction has a reason, and each reason is an accepted cause that's about that employee's
  box. Which of those causes are named is only tested.

**Every box that's wrong in either draft is in the comparison once, and it's Made or Put right just
when its revised figure is correct to the cent.** That's proved, given the two drafts' figures. It's
also proved that each row has its own three figures, and the result that the table above gives. Of
Partly made, it's proved that one accepted cause alone explains each such box, and only tested that
none is overlooked.

It's only tested that the revised figures, which are compared and then opened, are those in her
file. So are the order of the rows, the names, the counts and the download.

**Opening a revised draft changes no correct figure, and loses no missed correction. Every box that
then agrees with the stubs shows as matching.** It's proved that:

- Everyone keeps just their own checks, and the tax year stays.
- With the same checks, tax year and boxes, every correct figure stays as it was, and a box that has
  its correct figure matches. The rules in force are unchanged.
- A box that's unchanged and still wrong is explained by just as much as it was, so a missed
  correction stays listed.

The rest of the carrying over is only tested, against a plain model over several rounds: what a
changed box keeps, and which causes leave. It's also only tested when the offer is made, that it
needs the same boxes, whose statements the tick keeps, that each proved step is handed what it
expects, such as no ID twice, and that the comparison and the number last until they're dropped.

**The company's totals are exact to the cent, no check counts in two quarters, and the order of the
rows in the files changes none.** It's proved that:

- Each of the draft's boxes has one total, in order, whose quarters and Draft are just as described
  above. The Year is everyone's rebuilt box added up, and nobody's year so far goes over the cap.
- In a box with no cap, a check adds its amount to the quarter that it's paid in, and to no other.
  With a cap, it can also change what's left for later quarters, but never changes an earlier one.
  A voided check, or one paid in another year, changes none.
- The order of the employees, and of each one's checks, changes no total.
- A row of the download has every cent of its quarters, Year, Draft and Difference.

That the order of a file's rows plays no part in reading it is only tested, against a plain model
from the files to the download. It's also only tested that the screen shows these totals for the
rules in force and the open draft, and that a revised draft leaves the quarters as they were.

The proofs are about calls that return: a total too large for 64 bits would stop with an error,
which is checked as the page runs. The limit of a billion dollars keeps real files far from that.

These are only tested too: the search for causes, the wording, the other warnings about files,
saving, and all that's drawn. Of a box's breakdown, it's only proved that every check is listed and
that the running total ends at the box's figure. The search can miss a cause, most likely when three
mistakes meet in one box, or when two codes are both wrong for just one person. Where two of a
person's checks would fit equally well, its guess may be the wrong one, though the corrected figure
is the same.

## Limits

- Two identical rows with no check number both count, with no warning. So a direct deposit that's
  listed twice looks like a check that the draft left out.
- A rule change that alters a listed correction isn't counted as breaking it, so long as the box
  stays explained. Its preview says "Only moves".
- A year that's too large to save is only warned of while it's open. A reload brings back the year
  before it, with no notice.
- A date such as 01/03/2026 is read with the month first. There's no warning that it may have the
  day first, so a monthly payroll that's written that way is all in Q1.
- If two pay codes would explain one person's box equally well, a cause for that person alone names
  only the one whose column comes first.
- The search doesn't try a cap that was applied to each check. Such a draft may get no cause, or one
  that takes its figure for a yearly cap.
- Nor does it try a cap that isn't a round hundred, if only one person reaches it.
- Her own files keep the open year's company name, which at first is the sample's, unless she edits
  that field.
- The Corrections screen cuts off a long name, and with it the ID that tells two namesakes apart. The
  downloads, the printout and a phone's screen have it whole.
- Just after a cap is typed, a click on Review can be lost, since the button moves as it's pressed.
  A second click works.
- Of two rows that differ only in their work dates, a void cancels the first in the file.
- Correcting one box can give half a statement to someone who's left out of the draft.

## What was decided where the brief is silent

- A check counts in the year that it's paid, so December's work paid in January belongs to January.
- Unless she types a tax year, new stubs set it to the one with most checks, or the earlier one if
  there's a tie.
- When a cause is the same for everyone, the figures can't tell whether the draft or the rules are
  wrong, so the page asks. Blaming the draft lists its figures for correction, and blaming the rules
  changes them. In the sample, the rules have last year's cap on box 3.
- An unexplained box shows what's left after the accepted causes, and isn't corrected until that's
  nothing. An entry that breaks statements can still be accepted, by a button that says so.
- Two employees with the same name are each shown with their ID.
- A code that feeds no box is named even if it's left blank on purpose, or adds up to nothing. The
  sample's Mileage is one, so starting over names it too.
- An ID is warned of if it has different names, within the stubs or between them and the draft.
  Case, commas, the order of the words and spacing make no difference, so Ann De Luca is DELUCA,
  Ann. A blank name is no name, and nor is the ID itself, which the downloads write for a blank. A
  name that's spelled in several ways is shown in the one that comes first alphabetically.
- A statement has the draft's name, or else the one on the ID's first stub. If the open year stands
  in for the draft, or a new draft has no name, the statement's name is the one that's compared.
- A box can be negative. Someone who's in only one file is checked against zero.
- A reversal still needs a date that can be read. Two identical rows that are both cancelled are one
  voided check listed twice, and are refused just as two identical Void rows are.
- Commas in an amount have to be between the thousands, so 12,50 and 0,500 are refused.
- A correction names the causes that move its figure, alone or by being left out. If they cover for
  each other so that none does, it names every cause that's about that box.
- A cause for everyone isn't a reason for someone who was left out of the draft, or whose own cause
  was accepted later and feeds the same codes to that box in another way.
- Someone who's left out of the draft can still have one box corrected by hand, or by a cause that's
  offered for someone else too. The corrected statements then have zeros in their other boxes, until
  those are explained.
- Opening a file of rules clears the correction list, so its preview shows a box that loses its
  explanation as broken. With new figures too, it compares the rules with no cause accepted.
- While a file is refused, no year can be opened, so the preview of a file of rules waits too.
- Opening a file, other than as a revised draft, or changing the tax year starts a new correction
  list, after asking. Accepted rule changes are kept, unless the file is one of rules.
- IDs are in alphabetical order whatever their case, and a character at a time, so E10 is before E2.
- An entry that's carried over keeps its wording, and is marked, since it now holds in fewer boxes.
  If the same mistake turns up in another box, it's offered again and makes a second entry.
- A carried cause still moves a figure, listed or not, if it does so alone or by being left out. Of
  causes that only cover for each other, the later leaves, so that the box stays explained.
- The tick is about one file, and is cleared when that's replaced. It's only for a revised draft, so
  "Check this year" ignores it, and asks first.
- A revised draft's order of boxes and rows becomes the year's. With the tick, people keep their
  places. Someone who's left with no stubs and no statement is only in the comparison.
- The comparison always shows IDs. It has the revised statement's name, or else the earlier one's.
- The totals' download has only the table. Its name has the tax year, and a revised draft's number.
- The downloaded rules include those for codes and boxes that the open year doesn't have.
- The year is saved in the browser, unencrypted, where there's room for about 13,000 checks, or a
  few less with a long comparison. A larger year still works, and the page says that it isn't saved.

## The code

In site/src, payroll/ has the rules and their claims, search/ finds causes, files/ reads and writes
CSV, and sample/ makes the sample. desk.stet has the state, and views/ has the screens.

The tables, dialogs, tabs, toasts, drop zones and icons are Stet's own. Two parts were left.
extra/undo would change the rules without a preview, so an entry is withdrawn instead.
extra/data_table/grid edits the fields of a record, and the rules' columns are whatever boxes the
draft has.
