# Fight or Accept Disputes

This is a desk for a streaming service's chargebacks, which are card payments that customers have
asked their bank to reverse. It shows a billing clerk each disputed charge beside the account's
history, tests that history against a checklist for the customer's complaint, and says whether a
fight is worth its fee. A fight comes out as a dated statement for the bank, and the bank's answer
refines later advice.

It's a web page with no server, and all of its data stays in the browser.

## Running it

The desk is written in Stet, whose pages are experimental.

    stet run --watch    # serves it at http://127.0.0.1:8080, and needs Node 22.15 or later
    stet test           # most page tests need Chromium
    stet prove
    stet release        # writes the site to site/dist

You decide disputes on the **Queue** screen, with the buttons or with F and A, and J and K move
between them. **Ledger** lets you search, sort and download every dispute's money. **Checklists**
has the checks for each of six complaints, the fee and the chances. **Add disputes** takes CSV files
or a typed dispute, and makes and restores backups. A first visit shows a made-up sample, which goes
when you add anything of your own.

### An example

The page dates its example files from the day on which you download them, so this works on any day.
Start from a first visit.

1. Open **Add disputes**. Beside "Download an example", press **disputes.csv** and **history.csv**.
2. Press **Choose files**, and choose both. The preview says "2 new disputes for $38.48, and 8
   records of history." Press **Import**.
3. The queue opens on Ada Quill, who says that she never got the service. The advice is "Fight this
   one", and its reason is "It's worth the $15.00 fee. On average, a fight gains $3.99."
4. Press **Fight**, and then **Download**. After its dates and particulars, the statement begins:

       We contest this dispute, and ask that the amount be returned.

       1. The account watched 1 h 35 min during the billing period. [Record 2]
       2. The device that signed up was used to watch on 1 day of the billing period. [Record 2]

5. You would now send that to the bank yourself. Press **Mark as sent**, and then **Mark it**.
6. Say that the bank finds for you, and press **We won**. The case says that "$22.99 of $22.99 came
   back. The fight cost nothing."
7. Press **Next dispute**. Ben Marsh had cancelled, so the advice is "Accept this one". Press
   **Accept**. Of the $38.48 that was disputed, $15.49 is now accepted and $22.99 is won.

The banks' answers can be imported too, as the example answers.csv shows. "What goes in the files",
on the same screen, lists the columns of all three kinds of file.

## The rules

Three rules always hold, and the sections below give their terms.

1. **Viewing outside the disputed billing period is never offered as proof of use.**
2. **A fight is never advised if a cancellation counts against the charge.**
3. **Every disputed cent is open, accepted, contested, won or lost.**

### Reading the history

- **References.** The case of A to Z doesn't matter in a reference to an account or a charge, but
  any other difference does. A dispute's own reference has to match exactly.
- **Repeats.** Identical records count once, so files may overlap.
- **The charge's dates.** The desk counts in whole days, and a period includes its first day and its
  last. The dispute dates its charge, and so does each record of it. If they disagree, the clerk can
  remove the wrong record, or delete the dispute and enter it again. Meanwhile viewing,
  cancellations and reminders go by all of the dates, and the other checks go by the dispute's.
- **Viewing** counts only on days that are in every period given for the charge. Other viewing
  sways nothing, and isn't a history by itself.
- **A cancellation counts** if it took effect on or before the latest day given for the charge, or
  for the start of its period. If several count, the latest is named, and the charge is said to have
  come after it only if it was made on that day or later. Signing up again doesn't wipe one out. A
  new sign-up, like a request to cancel, matters only up to the latest day given for the charge.
- **A reminder counts** only for the next charge. It has to come before every day given for the
  disputed charge, and within the checklist's days of the dispute's day for it. No record or dispute
  may have another charge strictly between the reminder and that day.
- **"The disputed amount was refunded"** takes exactly that amount, or the whole charge, which is
  the largest amount that the dispute or any record of the charge gives.
- **A check that there was no cancellation, or no second charge,** fails unless the sign-up or the
  charge itself is on record. A second charge is one that a record or a dispute has for any day of
  the dispute's period.
- **The timeline** shades just the days on which viewing counts. It stacks icons that would touch,
  and gives the days after a cancellation a lane of their own.

### The advice

The first of these that applies gives the advice.

1. If a cancellation counts, it's to accept.
2. If the deadline has passed, it's to accept.
3. If the account has no history, or some of it can't be read, it's "History needed".
4. If the evidence is lacking, it's to accept.
5. If a fight gains at least a cent on average, it's to fight, and otherwise it's to accept.

Essential, important and helpful checks are worth 3, 2 and 1 points.

| Evidence | When | Starting chance |
|-|-|-|
| Strong | It has 80% of the points, or the whole charge was refunded. | 75% |
| Fair | It has 60% of the points. | 50% |
| Thin | It has fewer. | 25% |
| Lacking | An essential check fails or none is met, and the whole charge wasn't refunded. | 5% |

The starting chance counts as four fights, and is averaged with the outcomes of the sent fights that
had the same complaint and strength. A win in part counts as its share. Weaker evidence never gets a
better chance than stronger.

The fee starts at $15 and comes back after a win in full, and the clerk can change both. So the
average gain counts on the fee by a second chance, in which a win in part is a loss. That's shown
where it's lower, and the chance that a fight needs to pay allows for the gap between the two. If a
win would pay but no chance is enough, the advice says that too few wins are in full.

Notes beside the advice change no verdict or total. In this order, they say that:

1. The history is missing or can't be read.
2. The charge's dates disagree.
3. The dispute is for more than the largest record of its charge.
4. The account has other disputes over that charge, at any stage.
5. The customer signed up again after the cancellation.
6. Some of the charge has been refunded already.

### Deciding and sending

- **The clerk may overrule the advice,** but can't begin a fight after the deadline. A late dispute
  stays open until it's accepted. Only an open dispute can be decided or deleted, and only a
  contested one can be answered.
- **A decision keeps the evidence, the fee and the figures of its day,** so later edits don't change
  what a statement asserts.
- **A statement** gives the checks that were met, any refund of the charge, and a cancellation that
  counts, with any new sign-up. If only a record's day for the charge or its period puts that on or
  after the cancellation, it gives that day too. It spells references as its dispute does.
- **A fight begins unsent,** and its money is contested. Its statement asks for the company's name
  if there's none, and its case says to send it only while that can be done in time.
- **"Mark as sent"** records a day, from the decision's up to the earliest of today, the deadline
  and any answer's day, and offers the last of those. Nothing else marks a fight, but one that was
  saved before there were marks counts as sent on the day of its decision.
- **Only a sent fight costs its fee or changes the chances.** An unsent one can still be answered,
  and its money is won or lost all the same, but its case says that it isn't counted.
- **Each step can be taken back.** Taking back an outcome keeps the mark, and the mark has to go
  before a fight is reopened. A yes to reopening doesn't count if the deadline passed after the
  question.
- **The "To send" pile** has the unsent, unanswered fights by deadline, with the time left or
  "Missed". The Contested pile has the sent ones, earliest first. Ties go by reference.
- **"Download all"** saves the statements in "To send" as one file, and changes no case. The file is
  named for the day of the press, as in `statements-2027-03-01.txt`. Each statement has the text of
  its own download, in the pile's order, and a line of 40 equals signs stands between two.
- **That file leaves out** fights with a warning, and those whose deadline has passed, though a late
  one's own case still offers its statement. A notice counts what's in and what's out, and a missed
  fight counts only as missed. The button is unavailable if the file would be empty, but just after
  the last deadline passes, a press gives the notice and no file.

### Warnings

Until the bank answers, a fight gets a warning while its statement doesn't fit the account's
history. The first of these that applies is the one that's shown.

1. A cancellation counts that's later than any that the statement gives.
2. The statement cites viewing that's now outside the period.
3. A record that it cites has gone or no longer counts, or a check that it met now fails.
4. A new statement would tell of a cancellation in any other way, or not at all. That includes a
   change to the new sign-up or to a day that it quotes, and a cancellation that can't now be read.
5. The history is missing, and the advice was to fight. Or some of it can't be read, unless the
   advice was that the history was needed, or that a cancellation barred the fight.

A warning shows on the fight's row and its case, which says if the statement has already gone. The
statement can be read on screen, but not copied, downloaded, printed or marked as sent, and the
browser prints the warning in its place. The clerk can still record the bank's answer, or reopen an
unsent fight.

### Importing

Any bad row or file blocks the whole import, since it might hold a cancellation. A row is bad if
it's malformed, or if it says that something happened after today. An empty line is skipped, as is a
full row of blank cells below the heading. Every other row is imported, counted as a repeat or
reported, and no dispute is ever replaced.

Two files of the same name are both imported, unless the first has a problem. Then the second is
taken for its mended copy, and the page says so. "Leave out" drops just its own file, even on a
double click.

A file of answers has the columns `dispute`, `outcome` (won, lost or part), `date` and `recovered`,
which only a part needs. A file with a `complaint` or `event` column is never taken for one. Each
row is the first of these that fits.

1. It's **set aside** if its dispute is unknown, unreadable or a sample, or if `recovered` doesn't
   fit the outcome. A part is more than nothing and less than all. A sum that's negative or too
   large doesn't fit, but one that can't be read as dollars and cents is malformed.
2. It's **a repeat,** whatever its date, if the same sum came back by the recorded answer, or if
   it's "lost" for an accepted dispute.
3. It's **set aside** if its dispute isn't contested, or its date is before the fight was decided or
   sent.
4. It's **an answer,** and is recorded with its date. If several rows, in any of the files, answer
   one dispute with the same sum, the earliest counts and the rest are repeats. If their sums
   differ, all are set aside.

A row that's set aside changes nothing and blocks nothing. The preview lists each, with its file,
line and reason.

### Saved data

Tabs share one desk. Removing a record, deleting a dispute, emptying the desk and restoring a backup
all ask first. A half-typed dispute outlasts a visit to another screen, but not a reload.

Every screen warns of saved data that can't be read. Such a dispute is left out of the totals, and
such settings give way to the standard ones. Such a dispute or history can't be added again, and a
new backup leaves it out. So to give up on it, download a backup and restore that.

## What's proved, and what's only tested

`stet prove` shows the following for every history, checklist, fee and run of outcomes.

**The first rule is proved** for each check's evidence, each saved decision and each statement's
list of records, by what was on record when the case was decided. (An early version's decision goes
by its dispute's period alone.) Taking out all outside viewing changes nothing in the advice. The
checks on minutes and days offer all of the viewing inside, and the timeline marks just those days
as proof. The sentences that are made from the records are only tested.

**The second rule is proved,** whichever dates and capitals the records give. So are the choice of
the latest cancellation, and whether the charge came after it. A customer is never said to have
signed up again without an earlier sign-up or cancellation. Putting those into words, in the advice
and the statement, is only tested.

**The third rule is proved** for the whole desk and each row of the ledger. The five totals add up,
none is negative, and each has its own cases' money. No step changes an amount, and a case moves
only one step at a time. An import saves each new dispute as open and replaces none, and a restore
saves every dispute in its backup. A dispute leaves only by being deleted while it's open, or by
clearing the sample, emptying the desk or restoring a backup.

The other rules are proved in part.

- **The advice** is proved to be to fight just when the list above says so, and never if even a win
  would be eaten up by the fee. The second chance, the average gain and the chance that's needed are
  proved too. One more win never lowers a chance, one more loss never raises one, and weaker
  evidence never does better. Adding up the points and the outcomes' shares is only tested.
- **The checks** on minutes and on refunds are proved to be met just when they should be. No
  reminder is offered unless the disputed charge was the next, and no charge is called the only one
  if there's a second. Failing an essential check makes evidence lacking, unless the whole charge
  was refunded. Otherwise, whether a check is met is only tested.
- **The history** that the advice goes by is proved to be the one that's saved for the dispute's own
  account. Merging its spellings drops only copies and invents nothing. Adding records loses none,
  and saves each unless the history is known to be unreadable, which is never written over. Removing
  one takes no others but its copies, and only after a yes. A whole history goes only with the
  sample, an emptied desk or a restore. Finding an account's spellings and telling which records are
  copies are only tested.
- **A warning** is proved to be given if a new statement would have another cancellation, new
  sign-up or quoted day, if a cited record has gone or is now outside viewing, if a check that was
  met fails, or if a fight was advised and the history is now empty or unreadable. Copy, Download,
  Print and the mark do nothing unless the case has just been found to have none. It's only tested
  that a warning goes by the right account, comes in the order above and isn't given without cause,
  and that the browser prints it.
- **Deciding and sending** are proved to take a step, or a day for the mark, only when the rules
  allow it. A sent fight costs the fee that was saved with it, unless that came back, and an unsent
  one costs none and changes no chance. That an older backup keeps its totals, fees and chances is
  only tested.
- **"Download all"** is proved to choose, of the cases that it's given, just those that can go on
  the day of the press, to count the rest of the pile, and to save or remove no case. The file's
  order and text, and that the button passes on every case, are only tested.
- **An import** is proved to keep each chosen file that has no problem when another is chosen. It
  saves answers only to contested disputes of the clerk's own, and none if it has a problem. Each
  row by itself is an answer, a repeat or set aside just as the rules say, and the three counts add
  up. It's only tested that an answer reaches the dispute that it names, that the right one of
  several rows is chosen and saved, and that importing a whole file again changes nothing.

The rules are proved for whatever they're given. It's only tested that the advice is given the right
checklist, fee, date, outcomes and other disputes, and that the browser gives back what the desk
saves, though a saved case is checked against the rules on viewing and amounts whenever it's read.
The proofs about saving rest on Stet's experimental model of a page, and are about one tab. Tests
cover a second tab that acts while a question is open.

Everything else is only tested. That includes the notes, the order of the piles, reading CSV files,
making a backup, the example above and all that the page draws.

## Limits

These can mislead the advice or a statement.

- All money is in US dollars, and the starting chances are estimates, not industry data.
- Nothing vets the words of a check that the clerk ticks by hand.
- A refund or a sitting that two exports date differently counts twice, in the statement too, and
  two equal ones on one day count once.
- Two disputes over one charge are both in the totals, and their dates aren't compared, so they can
  get opposite advice.
- A dispute that can't be read no longer counts against its account's others, so a statement may
  wrongly call a charge the only one.
- "Charged twice" gets Accept, with no note, even if the other charge was refunded in full.
- A sign-up between a request to cancel and its taking effect isn't taken for coming back.
- Capitals matter in a device's name, so "tv" isn't the "TV" that signed up.

These concern a fight that has begun.

- Better evidence that comes later brings no warning. A statement goes on giving the old sum after
  another refund, or saying that there are no records after the history has come.
- A cancellation that another tab imports while "Fight against the advice?" is open counts as known,
  so the statement gives it with no warning.
- An answer lifts a warning, so a statement that was withheld can then be downloaded.
- "Take back the mark" asks nothing, and a fight that has a warning can't be marked again until that
  goes.
- A printed statement cuts the first digit off its record numbers from 1,000 on.

These concern files and storage.

- Some blank rows block an import. They include a line with only a space, a tab or too few commas,
  and a row of commas above the heading.
- Two stray quotes in a CSV file join the lines between them into one cell, which can hide a
  cancellation.
- A bank's new deadline for a dispute blocks the whole import. The dispute has to be unmarked,
  reopened, deleted and entered again.
- Closed cases can't be put away, and the desk outgrows its backup. With 72 records for each
  account, a backup of 30,000 fights was 382 MB and crashed one tab, and at 50,000 it gave no file.
- If the browser's storage is full, a notice says that changes weren't saved. Download a backup
  before you reload, since a dispute may be saved later without the history that came with it.
- If the browser refuses to read its storage, no fight is advised, but records can still be added,
  and could replace a history that wasn't read.
- If two tabs change the same dispute or history in the same instant, the later save wins.
- Changing any setting, even by one letter of the company's name, replaces settings that can't be
  read, and the warning about them goes.
- The ledger's search finds "200.00", but not "$200.00".
- A dispute whose reference begins with U+FFFF is gone after a reload.

## The code

Everything is in site/src, with tests and styles beside the files that they're for.

- **rules/** has the rules and their claims, with no state or views. history.stet has the records,
  and charge_dates.stet, viewings.stet, refunds.stet and cancellations.stet say what they mean for a
  dispute. From its `Facts`, checks.stet and evidence.stet make the evidence, and advice.stet weighs
  that by the day's `Terms`. case.stet has the clerk's steps, statement.stet writes to the bank, and
  hindsight.stet gives the warnings.
- **desk.stet** makes every change, with claims about what it saves, and **shelf.stet** stores the
  cases and histories. The claims at the top of **app.stet** say who may write there.
- **views/** has the screens.
- The page tests take their steps from **pages.tests**, their disputes and records from
  **small_desk.tests**, and earlier versions' files from **old_backups.tests**. The rules' tests use
  **rules/fixtures.tests**.

Spec functions, claims and the tests' plain models are written apart from the code that they check,
so don't merge them with it. After changing a type that's saved, run `stet accept` and commit what
it adds to saved/.

The page uses Stet's look, data table, sortable list, tabs, dialogs, toasts, tooltips, shortcuts,
uploads and icons. It leaves out these parts:

- It doesn't use extra/panes, since on a phone the list and the case take turns.
- It doesn't use extra/data_table for the queue, an account's history or the rows that an import
  sets aside, which are lists in one fixed order.
- It doesn't use extra/undo, since a step is taken back on its own case, even after a reload.
- It doesn't use menus or combobox, since every choice is from a short list that a select shows.
