# Pay Stubs and Year End

This page is for the payroll specialist who has to check annual wage statements before they go out.
You give it the year's pay stubs, the provider's draft of the statements, and your rules for which
pay codes feed each box. It rebuilds every box from the stubs, finds what explains each difference,
and keeps a list of corrections to send back. It has no server, and nothing leaves the browser.

## Checking a year

Run `stet run`, and open http://127.0.0.1:8080. The page opens on a made-up company, whose year has
seven mistakes to find. To check a year of your own, start with three CSV files like these.

The **stubs** have a row for each check, and a column for each pay code.

```csv
Employee ID,Name,Check,Work through,Paid on,Status,Pay,Life,Tax
E1,Ann,101,2026-02-27,2026-03-06,Paid,2000.10,,240.01
E1,Ann,102,2026-03-13,2026-03-20,Void,1500.20,,180.02
E2,Bob,201,2026-02-27,2026-03-06,Paid,3000.30,25.00,360.04
E3,Cy,301,2026-02-27,2026-03-06,Paid,1000.40,,120.05
```

The **draft** has a row for each statement, and a column for each box.

```csv
Employee ID,Name,Box 1 Wages,Box 2 Tax
E1,Ann,3500.30,420.03
E2,Bob,3000.30,360.04
E3,Cy,1000.40,120.05
```

The **rules** have Add, Subtract or nothing under each box. The last row is for any yearly caps.

```csv
Pay code,1,2
Pay,Add,
Life,Add,
Tax,,Add
Yearly cap,,
```

1. Click **Files**, and drop each file on its card. Type your company's name, and click **Check this
   year**.
2. The page says "2 of 3 statements have something to explain", and offers two likely causes:
   - "Voided check 102 was counted" fixes Ann's statement, and breaks none.
   - "Life is ignored in box 1" fixes Bob's, and breaks none.
3. Click **Review** on the first to see its effect on every employee, and then click **Accept**.
4. Click **Review** on the second. It asks which is wrong, so choose **The draft**, and click
   **Accept**. The page now says "Every difference is explained".
5. Click **Corrections**, and then **Download the list**. This is the file for the provider. A
   spreadsheet doesn't show the quotes that some rows have.

```csv
Employee ID,Name,Box,Draft,Correct,Change,Why
"E1","Ann","1","3500.30","2000.10","-1500.20","Voided check 102 was counted"
"E1","Ann","2","420.03","240.01","-180.02","Voided check 102 was counted"
E2,Bob,1,3000.30,3025.30,25.00,Life is ignored in box 1
```

Each screen does a little more than that.

- **Statements** shows how far off each box is. Point at a cause to light up what it would fix and
  break. Open a box to see it add up by pay code and by check, to see which cause or pair of causes
  explains it, or to correct it by hand.
- **Rules** lets you try a change to a pay code or a cap.
- **Corrections** also downloads the corrected statements, and lets you withdraw an entry.
- **Totals** adds up each box by quarter, and can be printed or downloaded.
- **Files** also downloads the open year's three files, and opens a revised draft.
- **Comparison** shows what a revised draft did with each wrong box, and can be downloaded.

## What is proved, and what is only tested

These promises must always hold. What's *proved* has been shown by the compiler to hold for every
input. What's *only tested* has held on written examples, and often on generated years too.

| | The promise | Checked by |
|-|-|-|
| 1 | Every box is exact to the cent, and a cap applies once to each employee's year. | **Proof** |
| 2 | No cent is lost between the files and the downloads. | **Proof** of each step |
| 3 | A voided check counts in no box, whatever the signs of its amounts. | **Proof** |
| 4 | Before a year opens, you're told of all pay that feeds no box. | **Proof** of the list |
| 5 | You're also told of every check that counts though it's listed as Void. | **Proof** of the list |
| 6 | A proposed change shows what it would break, as well as what it would fix. | **Proof** |
| 7 | Accepting a cause adds it to the correction list. | **Proof** |
| 8 | A comparison has every wrong box once, and ticks off just the correct ones. | **Proof** |
| 9 | A revised draft changes no correct figure, and loses no missed correction. | **Proof** |
| 10 | The company's totals are exact, and no check counts in two quarters. | **Proof** |
| 11 | The order of a file's rows changes no box and no total. | Tests, and proof in part |
| 12 | The order of the stubs' rows never changes which checks are blamed ([one limit](#limits)). | Tests only |
| 13 | A correction's reason never gives a check or a mistake that's only someone else's. | Tests only |
| 14 | Stubs that are downloaded open again with the same figures. | Tests only |

**The search for causes, the wording, the other warnings, saving and all that's drawn on the screen
are only tested.** Each proof also stops somewhere, and tests take over from there:

1. A rebuilt box, an explained one and a matching one are proved to be as [Boxes](#boxes) says. Of a
   box's breakdown, it's only proved that every check is listed, and that the running total ends at
   the box's figure.
2. It's proved that an amount is read just as its digits and sign say, and is read back the same
   from a download. It's also proved that each employee gets just their own checks and figures, that
   each cell of the draft and the rules goes in its own box, and that formatting keeps every cent
   and the sign. Each downloaded row of the correction list and the corrected statements is proved
   to have its figures beside the right name. The few lines that join these steps are only tested.
   So are splitting and writing CSV, which column is which, dates, other spellings of an amount,
   that a good file isn't refused, and downloading the stubs and the rules.
3. Which rows are cancelled in the first two steps of [Voids](#voids) is proved, as is when a
   reversal has the file refused, and that every other row is kept as it was. It's only tested which
   rows are reversals, that both ways of writing a void give the same figures and causes, and that a
   check that's listed twice is refused.
4. The list is proved to have just those codes, in order, with exact totals. It's only tested that
   the screen shows all of it, for the year and the rules that are about to be used.
5. The list is proved to have just those checks. It's only tested that every Void row leaves a
   voided check, and that the screen shows all of the list, in order, for the year about to open.
6. Each preview is proved to be worked out as [Previews](#previews-and-rule-changes) says, and a
   cause's card to have every effect of blaming the draft for it. Accepting or withdrawing a rule
   change is proved to disturb no other rule or cap. It's also proved that an entry is only accepted
   or withdrawn in the dialog that previews it, and that only what the Files screen has ready is
   opened, or the sample once you agree. Those two proofs rest on Stet's experimental model of a
   page, and assume that nothing else changes the saved year. It's only tested that the dialog
   carries out the change that it shows, that a file of rules is compared with the year that's open,
   and how your edits are gathered into one proposal and saved.
7. It's proved that accepting or withdrawing changes just that entry, that blaming the draft never
   changes the rules, and that the list has just the explained boxes, once each, with their rebuilt
   figures. Each is proved to have a reason, and only accepted causes about that box. Which of those
   are named is only tested.
8. Given the two drafts' figures, each row is proved to have its own three figures and the result
   that [the table](#revised-drafts) gives. A Partly made box is proved to be explained by one cause
   alone, but that none is overlooked is only tested. So are the rows' order, the names, the counts,
   the download, and that the revised figures are those in your file.
9. It's also proved that everyone keeps their own checks, that the tax year and the rules stay, and
   that a box which now has its correct figure matches. It's only tested what a changed box keeps,
   which causes leave the list, when the offer is made, whose statements the tick keeps, that each
   proved step is handed what it expects, such as no ID twice, and how long the comparison lasts.
10. Each figure is proved to be as [Totals](#totals-by-quarter) says, and to be downloaded whole.
    It's only tested that the screen uses the rules in force and the open draft, and that a revised
    draft leaves the quarters as they were.
11. It's proved that the order of the employees and of their checks changes no box and no total.
    That the order of the rows plays no part in reading a file is only tested.

## The rules

### Files

- An amount is never rounded, and has to be under a billion dollars. Its commas have to be between
  the thousands, so 12,50 and 0,500 are refused.
- Unless you type a tax year, new stubs set it to the one with the most checks, or to the earlier
  one if there's a tie.
- The open year stands in for any file that you don't choose. While a file is refused, no year can
  be opened, and no warning or preview is shown.
- Opening a file, other than as a revised draft, or changing the tax year starts a new correction
  list, after asking. Accepted rule changes are kept, unless the file is one of rules.
- People are matched by ID. Someone who's in only one file is checked against zero.
- A statement has the draft's name, or else the one on the ID's first stub. Two employees with the
  same name are each shown with their ID.
- Where IDs are in alphabetical order, that ignores case and goes a character at a time, so E10 is
  before E2.
- The downloaded rules include those for codes and boxes that the open year doesn't have.
- The open year is saved in the browser, unencrypted.

### Voids

To void a check, either mark its own row Void, or leave that and add a Void row that negates it. One
row *negates* another if it has the same employee, the same check number (not blank) and exactly
opposite amounts (not all zero). The two can be anywhere in the file. They're matched in three steps
as the file is read.

1. A *reversal* is a Void row whose amounts add up to less than zero. It cancels one row that it
   negates: one that's already Void, or else the earliest paid, or else the first in the file. Its
   own date has to be readable, but doesn't matter, and no row is cancelled twice. The two become
   one voided check, with the cancelled row's dates and amounts, and are downloaded as one Void row.
2. Then each voided check cancels one row that's still Paid, if it negates any. On either side, the
   earliest paid goes first, or else the first in the file. The two become one voided check, with
   the Paid row's dates and amounts, which cancels nothing further. It's downloaded as two rows, one
   Paid and one Void.
3. Only then is the file refused if a numbered check is listed twice. Two identical rows that are
   both cancelled are refused too, just as two identical Void rows are.

Any other negative Paid row is an adjustment, which counts. A Void row and a Paid row with the same
amounts are a void and its reissue, so the Paid row counts. It also counts if the Void row has blank
or other amounts.

### Warnings

The Files screen warns of these, in this order. No warning stops a year or changes a figure.

1. Someone is paid, but isn't in the draft.
2. Someone is in the draft, but isn't paid in the tax year.
3. An ID has different names, within the stubs or between them and the draft. Case, commas, spacing
   and the order of the words make no difference, so Ann De Luca is DELUCA, Ann. A blank is no name,
   and nor is the ID itself, which the downloads write for a blank. A name that's spelled in several
   ways is shown in the one that's first alphabetically. If the open year stands in for the draft,
   or a new draft has no name, the statement's name is the one that's compared.
4. A box has no rule.
5. A box is in the rules, but not in the draft.
6. A pay code is in the rules, but not on the stubs.
7. A check counts in the tax year, though the same employee has a voided check with its number (not
   blank). Every such check is named, in order of ID and then pay date. The sample has none.
8. A pay code is on a check that counts in the tax year, but feeds none of the draft's boxes. Every
   such code is named, in the order of the columns, with its total for everyone. That's so even if
   it's left blank on purpose, or adds up to nothing. The sample's Mileage is one, so starting over
   names it too.

### Boxes

- A check counts in the year that it's paid, unless it's voided. So December's work that's paid in
  January belongs to January.
- A box is *rebuilt* as the exact total of its codes on the checks that count, cut to its cap once.
  It can be negative.
- A box *matches* if the draft has that figure to the cent, and no accepted cause says otherwise.
- A wrong box is *explained* if the accepted causes lead to the draft's figure, to the cent. The
  checks are added up as the draft counted them, and cut to the draft's cap once. Any typing slip or
  correction by hand comes on top. Where two causes disagree, the later holds.
- Any other box is *unexplained*, and shows what's left after the accepted causes.

### Causes

The search tries pay codes that feed a box differently, for everyone or for a few people. It also
tries a different or missing cap, voided checks, checks across either end of the year, checks that
were left out or counted twice, and swapped digits. A cause fits to the cent, but fitting doesn't
make it true.

- When a cause is the same for everyone, the figures can't tell whether the draft or your rules are
  wrong, so the page asks. Blaming the draft lists its figures for correction, and blaming the rules
  changes them. In the sample, the rules have last year's cap on box 3.
- People only share a cause about a code that's wrong for a few if the draft did just the same with
  that code, in the same boxes, for each of them.
- Someone's statement is *missing* if they have a wrong box, and it's absent from the draft or all
  zeros. While any of their boxes is unexplained, they have a cause of their own, such as "Bob was
  left out of the draft", which explains them all at once. No pay code is blamed for them alone, but
  a check that fits is still offered.

### When several checks fit

The figures can't say which of a salaried person's checks was miscounted, so **this rule is a
guess**. The corrected figure is the same either way. Where another of a person's checks would fit
too, of whatever kind, the cause's review says so, and names the person.

Checks fit equally well if they explain the same boxes. Among those, an ordinary check is only
blamed where no voided or year-boundary check fits, and one check is blamed before several that only
fit together. Of the checks that are left for one kind of cause, the page blames:

1. the pay date that fits the most people,
2. then the one nearest December 31 of the tax year,
3. then the later,
4. and on one date, the last by number, alphabetically, so 9 rather than 10.

A pay date fits everyone who has such a check on it, for that kind of cause, even if another is
blamed for them. Checks with the same date and number go by their work dates, and then by their
amounts.

### Previews and rule changes

- A preview has every employee in it, and shows the correction list as it would be after the change.
- A statement is *broken* if any of its boxes stops agreeing, whatever else is fixed in it, and is
  *fixed* if it comes to match. You can still accept an entry that breaks statements, by a button
  that says so.
- An edit on the Rules screen is a proposal. It's saved until you accept it, discard it or start
  over.
- A file of rules has a preview too, of the very year that's then opened. If the stubs, the draft
  and the tax year stay, it starts from the open year with its accepted causes. Opening the file
  clears those, so a box that loses its explanation is shown as broken. With new figures too, the
  two sets of rules are compared with no cause accepted.

### Corrections and their reasons

A box is only corrected once it's fully explained, and then it gets its rebuilt figure.

- Its reasons are the accepted causes that *move* its figure, which means that they change it either
  alone or by being taken away. If they cover for each other so that none does, its reasons are all
  the causes that are about that box.
- A cause for everyone isn't a reason for someone whose statement is missing. Nor is it for someone
  whose own cause was accepted later, and feeds the same codes to that box in another way.
- The title of a cause about several checks that were voided, left out or counted twice gives their
  pay dates, earliest first. A long list of those is shortened, as one of names is.
- In a person's box, and on their rows of the download, that cause names just their own checks. They
  go earliest paid first, by number or else by date, and that list is never shortened.
- If a saved year has an entry that joins different people's mistakes with one pay code, it's kept.
  Its title says which is whose, and each person is given just their own.

### Revised drafts

When a draft is the only file chosen and the tax year is unchanged, you can open it as a revised
draft, if it has the same boxes in any order. The stubs and the rules in force stay, and its order
of boxes and rows becomes the year's. Someone who's absent from either draft has zeros in it, and
someone who's left with no stubs and no statement is only in the comparison.

If you tick "It has only the statements that changed", those who are absent from the file keep their
earlier statements, and people keep their places. The tick is cleared when that file is replaced.
"Check this year" ignores it, and asks first.

The comparison has each box that's wrong in either draft. Here *correct* means rebuilt from the
stubs, and *listed* means among the figures to change. The first five results have to go back to the
provider.

| Result | The earlier figure | The revised figure |
|-|-|-|
| Newly wrong | correct | wrong |
| Changed wrongly | listed | changed, wrong, and not partly made |
| Missed | listed | unchanged |
| Partly made | listed | changed and wrong, but one of its reasons alone explains it to the cent |
| Still unexplained | wrong, not listed | wrong, changed or not |
| Made | listed | correct |
| Put right | wrong, not listed | correct |

Its rows go in that order, then alphabetically by ID, and then in the earlier draft's order of
boxes. Each shows the ID, and the revised statement's name or else the earlier one's.

You see the comparison before the draft is opened. It's then saved with the year as a record of that
moment, which later causes and rule changes don't alter. Each revision is compared with the draft
before it, replaces the last comparison, and has the next number, as in "draft 2". Opening a year in
any other way drops the comparison and the number, after asking. A year that was saved without a
number is on its first draft.

The correction list carries over, box by box:

- A box that's unchanged and still wrong keeps its accepted causes.
- A partly made box keeps only the reason that explains it, or the earliest accepted if several do.
- Every other box keeps no cause, and is searched as usual if it's wrong.
- A cause leaves the list if it no longer moves any figure, listed or not. Of causes that only cover
  for each other, the later leaves, so that the box stays explained. Rule changes stay on the list.
- An entry that's carried over keeps its wording, and is marked, since it now holds in fewer boxes.
  If the same mistake turns up in another box, it's offered again and makes a second entry. A cause
  that's accepted later applies to every box that it's about.

### Totals by quarter

The Totals screen is for tying the statements to the four quarterly returns. It has a row for each
box, in the open draft's order. Someone who's in only one file counts on that side.

- **Q1 to Q4** are what the checks that count add to the box in each calendar quarter, for everyone.
  They go by the date paid, and a quarter can be negative. A voided check is in no quarter, whenever
  it was voided. They follow the rules in force, so they aren't changed by a proposal, by a cause
  that blames the draft, or by a revised draft.
- **A cap** applies to each employee's year so far. Their part of a quarter is what their box holds
  at the end of it, less what it held at the start. So with a cap of 5,000 and pay of 3,000 a
  quarter, they add 3,000, 2,000, 0 and 0. A check never changes an earlier quarter, and pay that's
  taken back only lowers one by as much as it brings them below the cap.
- **Year** is the four quarters added up, which is also everyone's rebuilt box added up.
- **Draft** is the box added up over the open draft's statements, with no correction made.
- **Difference** is Draft minus Year, and stands out unless it's zero. Zero is 0.00, and is never
  called a match, since two people's mistakes can cancel.

The download has only the table. Its name has the tax year, and a revised draft's number.

## Limits

**In the files**

- A date such as 01/03/2026 is read with the month first. There's no warning that it may have the
  day first, so a monthly payroll that's written that way is all in Q1.
- Two identical rows with no check number both count, with no warning. So a direct deposit that's
  listed twice looks like a check that the draft left out.
- A reversal that cancels nothing has the file refused, with its line. A refund that's marked Void
  can't be told from one, so to void a refund, leave it Paid and negate it.
- An adjustment that exactly negates a voided check needs another number if it's to count.
- Of two rows that differ only in their work dates, a void cancels the first in the file. That can
  decide whether the other is a year-boundary check, and so which cause is offered.
- Your own files keep the open year's company name, which at first is the sample's, unless you edit
  that field.

**In the search**

- It can miss a cause, most likely when three mistakes meet in one box, or when two codes are both
  wrong for just one person.
- If two pay codes would explain one person's box equally well, a cause for that person alone names
  only the one whose column comes first.
- It doesn't try a cap that was applied to each check. Such a draft may get no cause, or one that
  takes its figure for a yearly cap.
- Nor does it try a cap that isn't a round hundred, if only one person reaches it.

**In the corrections**

- Correcting one box, by hand or by a cause that's offered for someone else too, can give half a
  statement to someone whose statement is missing. The corrected statements have zeros in their
  other boxes, until those are explained.
- A rule change that alters a listed correction isn't counted as breaking it, so long as the box
  stays explained. Its preview says "Only moves".

**In the browser**

- The Corrections screen cuts off a long name, and with it the ID that tells two namesakes apart.
  The downloads, the printout and a phone's screen have it whole.
- Just after you type a cap, a click on Review can be lost, since the button moves as it's pressed.
  A second click works.
- There's room to save about 13,000 checks, or a few less with a long comparison. A larger year
  still works, and the page says that it isn't saved. But a reload then brings back the year before
  it, with no notice.
- A saved year's voids aren't matched again. It keeps the figures that it had, with no notice, until
  its stubs are opened again.
- The proofs don't rule out a total that's too large for 64 bits, which would stop with an error.
  The limit of a billion dollars keeps real files far from that.
- Stet's pages are experimental, and this one has only been tried in Chromium.

## The code

    stet run --watch    # serves the page, and follows your edits
    stet test           # runs the tests, one of which follows the example above
    stet prove          # proves the claims
    stet release        # writes site/dist, for a host that answers every path with index.html

| In site/src | What's there |
|-|-|
| payroll/ | Boxes, previews, corrections, comparisons and totals, with their claims and wording |
| files/ | Reading the CSV files, matching voids, joining the files, and writing the downloads |
| warnings/ | The eight warnings, and what finds each |
| search/ | The search for causes, with the rule for when several checks fit in ties.stet |
| sample/ | The made-up company |
| desk.stet, views/ | What's open and saved, and the screens |
| test_helpers/ | What the tests share. The tests themselves are beside the code that they check |

In the code, a `Change` is one way in which a draft departs from the rules, and a `Cause` is a story
that's made of changes. A `Finding` is a cause that has been tried on every statement. Once it's
accepted it's an `Entry`, and if that blames the draft, its changes and their boxes are a `Fault`.

The tables, dialogs, tabs, toasts, drop zones and icons are Stet's own. Two parts were left.
extra/undo would change the rules without a preview, so an entry is withdrawn instead.
extra/data_table/grid edits the fields of a record, and the rules' columns are whatever boxes the
draft has.
