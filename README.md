# Fight or Accept Disputes

A desk for a streaming service's chargebacks. It shows each disputed charge beside the account's
history, tests that history against a checklist for the customer's complaint, and says whether a
fight is worth its fee. It's a web page with no server, and all of its data stays in the browser.
It's written in Stet, whose pages are experimental.

    stet run --watch    # serves it at http://127.0.0.1:8080, and needs Node 22.15 or later
    stet test           # most page tests need Chromium
    stet prove
    stet release        # writes the site to site/dist

A first visit shows a made-up sample, which is cleared when you add anything of your own.

- **Queue.** Read the advice, and press Fight or Accept (or F and A, with J and K to move). A fight
  gives a dated statement to copy, download or print. You send it to the bank yourself, mark it as
  sent, and record the answer when it comes. Each step can be taken back. The "To send" pile's
  statements can be downloaded in one file.
- **Ledger.** Every dispute's money, fee and day sent, to search, sort and download.
- **Checklists.** Add, remove, weigh and reorder the checks for each of six complaints, set the fee,
  and see what outcomes have done to the chances.
- **Add disputes.** Import CSV files of disputes, history and the banks' answers, whose columns the
  page lists, or type a dispute in. Backups are here too.

## How the records are read

- **Capitals don't matter in a reference to an account or a charge.** Two that differ only in the
  case of A to Z are the same, whether imported, typed, restored or already saved. Any other
  difference makes another reference, and a dispute's own reference has to match exactly. A
  statement spells its account and its charge as its dispute does.
- **A cancellation counts if it took effect by the day of the charge, or by the first day that it
  paid for.** If several do, the latest is named. The charge is only said to have come after it if
  it did.
- **Signing up again doesn't wipe out a cancellation.** The advice is to accept, with a note if the
  customer came back by the day of the charge, and the clerk can still fight.
- **A charge on the day that a cancellation takes effect is after it.** The desk counts in whole
  days, and a billing period includes its first day and its last.
- **Where a dispute and the history date a charge differently, the latest day and the shared days
  count.** A cancellation counts up to the latest day given for the charge or for its period's
  start, and a request to cancel up to the latest given for the charge. Viewing counts only on days
  that are in every period given. The advice says that they disagree, and the clerk can remove the
  wrong record, or delete the dispute and enter it again. Apart from reminders, the other checks go
  by the dispute's dates.
- **A dispute that doesn't fit its charge gets a note, and the same verdict and totals.** If it's
  for more than every record of its charge, the note gives the largest. If the account has other
  disputes over that charge, at any stage, it gives their references.
- **A reminder counts only for the next charge.** It has to come before every day given for the
  disputed charge, and within the checklist's days of the dispute's day for it. No other charge may
  fall strictly between the reminder and that day. The account's other disputes count here as well
  as its records.
- **"The disputed amount was refunded" takes exactly that amount, or the whole charge.** The whole
  charge is the largest amount that the dispute or any record of the charge gives.
- **Identical records count once, and ones that are dated differently count twice.** So files may
  overlap, but two equal refunds or sittings on one day count once, and one that two exports date
  differently counts twice, in the statement too.
- **A fight isn't advised without the account's history.** If it has no records, or any that are
  saved can't be read, the heading and the row's tag say "History needed", unless a cancellation or
  the deadline already rules a fight out. Viewing outside the period sways nothing, so it isn't a
  history by itself. The clerk may fight anyway.
- **A statement with a warning can't be sent.** While a contested case has one, Copy, Download and
  Print are unavailable, and the browser prints the warning in place of the statement. It can still
  be read on screen, and the clerk can record the bank's answer, or reopen the case if it's unsent.
  On a sent one, the warning says that the statement has already gone.

## Sending a fight

- **A fight begins unsent.** "Mark as sent" records a day, from the decision's up to the earliest of
  today, the deadline and any answer's day, and offers the last of those. Copying, downloading and
  printing mark nothing. A fight with a warning can't be marked, and an answered one has no warning.
- **The mark can be taken back,** and has to be before reopening. Taking back an outcome keeps it.
- **Only a sent fight costs its fee, and only its outcome refines the chances.** An unsent one can
  still be answered, and then says that it isn't counted. Its money is won or lost all the same, in
  the totals and in the ledger's results.
- **Unsent, unanswered fights wait in "To send",** by deadline, with the time left or "Missed".
  Their money is contested. The Contested pile has the sent ones, earliest sent first. Ties go by
  reference, and in both piles a row shows if its case has a warning.
- **Only a case that can be sent in time says to send it.** An unsent statement asks for the
  company's name if there's none.
- **A fight that was saved before there were marks counts as sent on the day of its decision.**

## Downloading the day's statements

- **"Download all" saves the statements in "To send" as one file,** in the pile's order. It's named
  for the day on which it's pressed, as in `statements-2027-03-01.txt`. Each statement has the text
  of its own download, and between two there's a blank line, 40 equals signs and a blank line.
- **A fight whose deadline has passed is left out,** though its own case still offers its statement.
  One that's due today is in.
- **A fight with a warning is left out too,** since its statement can't be sent.
- **A notice says how many statements the file has, and how many were left out and why.** Together
  they make up the pile, so a missed fight that has a warning counts once, as missed.
- **The button is unavailable when the file would be empty.** If the last deadline has only just
  passed, a press gives the notice and no file.
- **It marks nothing as sent,** and changes no case, total, fee or chance.

## Importing the banks' answers

A file of answers has the columns `dispute`, `outcome` (won, lost or part), `date`, and `recovered`,
which only a part needs. A file with a `complaint` or `event` column is never taken for one. A
malformed row or a future date blocks the whole import. Any other row is the first of these that
fits:

1. **Set aside,** if its dispute is unknown, unreadable or a sample, or if `recovered` doesn't fit
   the outcome. A part is more than nothing and less than all. A sum that's negative or too large
   doesn't fit, and one that can't be read as dollars and cents is malformed.
2. **A repeat,** whatever its date, if the same sum came back by the recorded answer, or it's "lost"
   for an accepted dispute.
3. **Set aside,** if its dispute isn't contested, or its date is before the fight was decided or
   sent.
4. **An answer,** which is recorded with the row's date, and can be taken back like any other. If
   several rows, in any of the files, would answer one dispute with the same sum, the earliest date
   counts and the rest are repeats. If their sums differ, all are set aside.

A row that's set aside changes nothing and blocks nothing. The preview lists every one, with its
file, line and reason.

## The rules, and what's proved

**Viewing outside the disputed billing period is never offered as proof of use.** A day is outside
if the dispute, or any record of its charge, has it outside. It's proved, whatever the checklist,
that:

- No check's evidence has such viewing. Nor does a saved decision or a statement's list of records,
  going by what was on record when the case was decided. A decision from an early version of the
  desk goes by its dispute's period alone.
- It sways nothing. Take it all out of the history, and every finding, the strength, the chance and
  the advice stay the same.
- All viewing inside the period is offered for the checks on minutes and on days, and the timeline
  marks a day as proof just when it's inside.

The sentences that are made from those records are only tested. The words of a check that's ticked
by hand are the clerk's own, and nothing vets them.

**A fight is never advised if a cancellation took effect by the day of the charge, or by the first
day that it paid for.** This is proved for every history, checklist, fee and run of outcomes,
whether it's the dispute or a record of its charge that gives that day, and whatever the capitals of
the charge's reference. The clerk may overrule the advice, and the statement then discloses the
cancellation. That's only tested, as are the words that say which of the two came first.

**Both rules depend on the account's history.** It's proved that:

- The advice on an open case, and the advice that's saved with a decision, keep both rules by the
  history that's saved for that dispute's own account. It's never to fight if that history is empty,
  or if some of it is found to be unreadable.
- Merging what's saved under an account's spellings drops only copies, and invents no record.
- Adding records keeps every record that the account had, and saves every new one, unless its saved
  history can't be read. That's never written over.
- Removing a record takes away no other but its copies in other capitals, and only after the clerk
  has said yes.
- A file that's chosen for an import stays in it when another is chosen, unless it has a problem.
- A whole history is removed only with a sample dispute, by emptying the desk, or by restoring a
  backup.

Finding an account's spellings, readable or not, and telling which records are copies, are only
tested.

**Until the bank answers, no statement can be sent whose account of a cancellation differs from the
history's, or that cites a record that has gone.** It's proved that a fight gets a warning if:

- A new statement would give a cancellation where this one gives none, none where this one gives
  one, or another day for its taking effect. The same goes for the customer's signing up again.
- A record in its statement's numbered list has gone, or is viewing that's now outside the period.
- A check that it met now fails.
- The advice was to fight, and the history is now empty or unreadable.

Putting those days into words is only tested. So is the warning when a day that the statement quotes
from a record of the charge, to show why the cancellation counts, has changed.

It's also proved that Copy, Download and Print do nothing unless the case has just been found to
have no warning. It's only tested that they work otherwise, that the browser's own printing gives
the warning, and that a warning goes by the right account, is drawn, and isn't given without cause.

**Every disputed cent is open, accepted, contested, won or lost.** It's proved that:

- The five totals add up to what was disputed, for the whole desk and for each row of the ledger,
  and none is negative.
- An open, accepted or contested dispute has all of its money under that name. Once the bank has
  answered, what came back is won, and the rest is lost.
- No step changes a dispute's amount. Taking back an outcome leaves the same fight contested, and
  taking back a decision leaves the case open.
- An import saves each new dispute as open, and never replaces one, even one that can't be read. A
  restore saves every dispute in its backup.
- A dispute can be deleted only while it's open, by what's saved when the clerk says yes, and it
  then leaves all the totals. The only other ways off the desk are clearing the sample, emptying the
  desk and restoring a backup.

**A fight that was never sent costs no fee and changes no chance.** It's proved that:

- An unsent fight's fee is nothing. A sent one's is the fee that was saved with its decision, unless
  that came back with a win in full.
- Take every unsent fight off the desk, and the outcomes that the chances go by stay the same.
- A fight begins unsent. It's marked only once it has just been found to have no warning, and a day
  is taken just if it's in the range given above.
- No answer changes the mark, nor does taking one back, and a marked fight can't be reopened.
- A fight with no saved mark was sent on the day of its decision. That an older backup reads that
  way, and keeps its totals, fees and chances, is only tested.

**An imported answer moves only contested money, and never replaces an answer.** It's proved that:

- Answers are saved only to contested disputes that aren't the sample's, and none is saved if the
  import has a problem.
- Taken by itself, a row for a dispute on the desk is an answer, a repeat or set aside just as the
  rules above say. An answer is recorded with its row's date and sum, and that row is then a repeat.
- The answers, the repeats and the rows set aside add up to the rows that were read.

It's only tested that an answer goes to the dispute that its row names, that the right one of
several rows is chosen, that every answer in the preview is then saved, and that importing a whole
file again changes nothing.

**"Download all" accounts for the whole pile, and changes no case.** It's proved that:

- Of the cases that it's given, the rule for the file chooses just the unsent, unanswered fights
  that are in time and have no warning, once each. They and those counted as left out add up to the
  pile.
- Each fight that's chosen has just been found to have no warning, and to be in time on the day of
  the press. No file is downloaded if none is chosen.
- No case is saved or removed.

It's only tested that the button gives that rule every case and leaves none out without cause, and
that the totals, fees and chances stay the same. The statements' order, the file's text, the
notice's words and when the button is available are only tested too.

**The advice never counts on getting a fee back from a win in part.** It's proved that:

- The average gain counts on the fee only by a second chance, in which a win in part is a loss.
  That's never above the chance of winning.
- An answer counts as a win in full just if all of the money came back.
- The chance that's needed to pay is within the chance of winning just if a fight gains on average.

The words and figures that are drawn beside the advice are only tested.

These are proved too:

- The advice is to fight exactly when no cancellation bars it, the deadline hasn't passed, the
  history is there and readable, the evidence isn't lacking, and the fight gains at least a cent on
  average at the two chances that the advice gives.
- The check on refunds is met just as its rule above says.
- No reminder is offered unless the disputed charge was the next after it. That every such reminder
  within the checklist's days counts, and no earlier one, is only tested.
- Evidence that fails an essential check is lacking, unless the whole charge was refunded.
- A customer is said to have signed up again only if an earlier sign-up or cancellation is on
  record.
- A charge is never called the only one if a record, or another of the account's disputes, has a
  second for any day of the dispute's period.
- A fight is never advised if even a win would be eaten up by the fee.
- Only an open case can be decided, only a contested one can be settled, and a fight can't be begun
  after the deadline. A yes to reopening one doesn't count if the deadline passed after the
  question.
- One more win never lowers a chance, one more loss never raises one, and weaker evidence never has
  a better chance than stronger.

**Where the proofs stop.**

- The rules are proved for whatever they're given. It's only tested that the advice is given the
  right checklist, fee, date and outcomes, and the account's other disputes, and that it shows and
  saves the right fee and chance. A dispute that can't be read isn't among those others.
- It's only tested that the browser stores what the desk saves, and gives it back. A saved case is
  checked against the rules on viewing and on amounts whenever it's read.
- The proofs about saving rest on Stet's experimental model of a page, and are about one tab. Tests
  cover a second tab that acts while a question is open.

Everything else is only tested. That includes whether each check is met (other than the one on
minutes, and what's said above), adding up points and the outcomes' shares, the notes on the advice,
the order of the piles, reading CSV files, making a backup, and all that the page draws.

## How the advice is worked out

Essential, important and helpful checks are worth 3, 2 and 1 points.

| Evidence | When | Starting chance |
|-|-|-|
| Strong | 80% of the points, or the whole charge was refunded, and not just as much as is disputed | 75% |
| Fair | 60% of the points | 50% |
| Thin | fewer | 25% |
| Lacking | an essential check fails, or none is met | 5%, and a fight isn't advised |

The starting chance counts as four fights, and is averaged with the outcomes of the sent fights with
the same complaint and strength. A win in part counts as its share. A decision keeps the evidence,
the fee and the figures of its day, so later edits don't change what a statement asserts.

Only a win in full gets the fee back. So the average gain counts on that by a second chance, which
is worked out in the same way with each win in part as a loss, and is shown where it's lower. The
chance that a fight needs to pay allows for the same gap between the two. If a win would pay but no
chance is enough, the advice says that too few wins are in full.

The fee starts at $15, which comes back after a win, and can be edited. The starting chances are
estimates, and not industry data.

## Other things that you'd notice

- All money is in US dollars.
- An import with any bad row or file imports nothing, since that might hold a cancellation.
- Two files of the same name are both imported, unless the first has a problem. Then the second is
  taken for its mended copy, and the page says so.
- A click or a double click on "Leave out" leaves out just that file.
- An empty line in a file is skipped, as is a full row of blank cells below the heading. Every other
  row is imported, counted as a repeat or reported.
- A fight against the advice gets a warning too if its history becomes unreadable, unless the advice
  was that the history was needed, or that a cancellation barred the fight and the part that can be
  read still bears the statement out.
- A check that there was no cancellation, or no second charge, fails unless the sign-up or the
  charge itself is on record.
- Every screen warns of saved data that can't be read. Meanwhile such a dispute is left out of the
  totals, no fight is advised on such an account, and such settings give way to the standard ones.
  Neither the dispute nor the history can be added again, and a new backup leaves them out. So to
  give up on them, download a backup and restore it.
- Where a dispute and its history give different periods, the timeline shades only the shared days.
  Icons that would touch are stacked, and the days after a cancellation have a lane of their own.
- A half-typed dispute outlasts a visit to another screen, but not a reload.
- A dispute that's past its deadline stays open until it's accepted.
- Tabs share one desk. If two change the same dispute, or the same account's history, in the same
  instant, the later save wins.
- If the browser's storage is full, a notice says that changes weren't saved. Download a backup
  before you reload, since a dispute may be saved later without the history that came with it.

## The code

site/src/rules has the rules and their claims, with no state or views. site/src/desk.stet makes
every change, with claims about what it saves, and site/src/shelf.stet stores the cases and
histories. The claims at the top of site/src/app.stet say who may write there. A history is saved
under each spelling that its account was given, and merged when it's read. site/src/views has the
screens. Tests and styles are beside the files that they're for.

The page uses Stet's look, data table, sortable list, tabs, dialogs, toasts, tooltips, shortcuts,
uploads and icons. It leaves out these parts:

- extra/panes, since on a phone the list and the case take turns, and don't sit side by side.
- extra/data_table for the queue, an account's history and the rows that an import sets aside, which
  are lists in one fixed order.
- extra/undo, since a step is taken back on its own case, even after a reload.
- menus and combobox, since every choice is from a short list that a plain select shows.
