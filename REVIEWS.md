# Reviews

Each review is left as it was written. Since then, both bugs of the first and bugs 1 and 2 of the
second have been mended. A renewal for a cancelled period now gets Accept, and a dispute for more
than its charge, or over the same charge as another, gets a note. The rest is as they found it.

## Jan 9, 2027, of commit 6914487

I read all of the rules and views, and drove the page in throwaway page tests. Two bugs turned up.
Both are in the warning on a fight whose statement discloses a cancellation.

These went as they should:

- References with `/`, `&`, `#`, `%`, `+`, an emoji or a leading `=`, through fighting, "Download
  all", the ledger's file, a backup, emptying the desk and restoring it.
- Dates in the years 0 and 9999, $999,999.99, and badly typed fees and parts.
- CSV with a stray or unclosed quote or a row cut short, and answers that repeat, contradict each
  other, don't fit or come too early.
- A backup that's cut short, and a restore while the storage is full. Nothing was lost.
- Double clicks on each step's button, in Chromium at 13 widths.
- 4,000 disputes with 132,000 records, imported, backed up and restored in 8 s, and one account
  with 8,000 viewings, fought and downloaded in 6 s.

### Bugs

Both start on Mar 1, 2027, with the standard checklists, by importing these two files:

    dispute,account,customer,complaint,amount,charge,charged_on,period_start,period_end,opened_on,respond_by
    D1,A-1,Cy Fenn,cancelled,200,C1,2027-01-14,2027-01-14,2027-02-13,2027-02-20,2027-03-10

    account,date,event,charge,amount,period_start,period_end,effective,title,minutes,device
    A-1,2026-06-01,sign_up,,,,,,,,TV
    A-1,2026-09-20,cancellation,,,,,2026-10-01,,,
    A-1,2026-11-14,sign_up,,,,,,,,TV
    A-1,2027-01-14,charge,C1,200,2027-01-14,2027-02-13,,,,
    A-1,2027-02-10,viewing,,,,,,Tides,90,TV

The advice is to accept, with a note that the customer came back. Press Fight, and "Fight anyway".
The statement rightly says, "Our records show a cancellation that took effect on Oct 1, 2026. The
customer signed up again on Nov 14, 2026."

**1. A newly found cancellation brings no warning if an older one was known.**

- Input: now import the record `A-1,2027-01-02,cancellation,,,,,2027-01-10,,,`. So the customer
  cancelled again, with effect from four days before the charge.
- Right answer: a warning, and a statement that can't be sent. README.md promises one "if the
  history has since shown a cancellation before the charge that wasn't known", and called that
  proved. The clerk overruled the advice because the customer had come back, and that's now no
  defense.
- What it did: no warning. The row says "Unsent", the case says "Send the bank the statement by Mar
  10, 2027", "Mark as sent" is available, and "Download all" has the statement, with none left out.
  It tells the bank that the customer came back, and leaves out the cancellation that proves their
  complaint. There's no warning with any of the other five complaints either.

**2. A statement goes on asserting a sign-up or a cancellation that has been removed.**

- Input: in place of that import, open "Evidence and history", and remove the sign-up of Nov 14.
- Right answer: a warning, and a statement that can't be sent. README.md promises one "if a record
  that it cites has gone", and the desk no longer has what the statement tells the bank.
- What it did: no warning, and "Download all" gives a statement that still says, "The customer
  signed up again on Nov 14, 2026." By the records, they cancelled and never came back.
- Removing a cancellation goes the same way. With only the last three records above and the
  cancellation of bug 1, fight anyway, and remove that cancellation. With no warning, the statement
  still concedes, "Our records show a cancellation that took effect on Jan 10, 2027."

### For the owner to decide

I saw each of these. They look deliberate, or no rule covers them, but each could hurt.

- **One refund that two exports date differently counts twice.** A $100 refund of a $200 charge,
  given as Feb 1 and then as Feb 2, turns "Refund missing" from Accept to Fight, and the bank is
  told "We had refunded $200.00". Two real $100 refunds on one day count once, and get Accept.
- **A refund that's found after the fight began brings no warning.** The statement went on saying
  "We have already refunded $50.00" once all $200 had been, which is the best evidence there is.
- **An answer lifts a warning.** A statement that was withheld for citing viewing outside the period
  can be downloaded, with that viewing, once "We lost" is pressed.
- **"Take back the mark" asks nothing, and on a fight with a warning it can't be undone** until the
  bank answers. Meanwhile a fight that did go is unsent, and has no fee.
- **Two disputes over one charge aren't compared.** With a cancellation from Jan 15, one that dates
  C1 on Jan 16 gets Accept, and one that dates it on Jan 14 gets Fight, with no note. Both are
  counted in the totals, as $400 on a $200 charge.
- **A dispute that can't be read no longer counts against its account's others.** With the dispute
  over a second charge unreadable, "Charged twice" went from Accept to Fight, with "This is the
  only charge". The general warning about saved data does show.
- **A sign-up between a request to cancel and its taking effect isn't taken for coming back.** The
  advice is to accept, without the note.
- **Two stray quotes in a CSV file join the lines between them into one cell.** With `"Weird Al` as
  one title and `Tides"` two lines down, the cancellation between them vanished, and the preview
  said "1 record". That's valid CSV, but a title or device with a line break could be refused.

## Jan 9, 2027, of commit 8f29841

This looked where the review above didn't: what outcomes do to the advice, the checklists, the
ledger, the list of files to import, printing, stale tabs and years of decided cases. I drove the
built site in Chromium, and wrote throwaway page tests. Four bugs turned up, of which the last two
are small. The code hasn't changed since the review above, so its two are still open.

These went as they should:

- Good and bad thresholds, a threshold or a fee that's typed and left by a click, and a double click
  on a check's Remove.
- F, A and J while a dialog is open, and F and A with Ctrl or another modifier.
- Sorting the ledger, searching it by name, reference or date, and downloading the rows found.
- A tab that was frozen, or left and reached again by Back, while another imported a cancellation.
- A deadline seen from three time zones, and the sample on each of 800 days.
- CSV with a byte-order mark, lone CRs, semicolons, or a repeated column or heading.
- References such as `__proto__`, `..`, `00123`, one with a line break and one of 3,000 letters.
- A year's desk, of 12,000 sent fights with 72 records each. A decision took 0.2 s, and opening the
  page, a backup, a restore or importing all the answers took under 10 s each.

### Bugs

**1. The advice counts on getting the fee back after a win in part.** So fights that lose money make
it keener to fight.

- Input: with the standard checklists and fee, import five "Already cancelled" disputes like the
  cases in TICKET.md, each with a sign-up, its charge and 90 minutes of viewing. D1 to D4 are for
  $7.99, and D5 is for $4.99. D5's advice is to accept, as "a fight loses $0.01". Fight D1 to D4,
  mark each as sent, and record "We won a part" with $7.00. Then look at D5.
- Right answer: still Accept. README.md says of the advice that a win in part "doesn't get the fee
  back". Each of the four lost $8.00, and the ledger rightly has "Won, less those fees" at −$32.00.
  With the starting chance as four fights, the fee came back in three of eight, so fighting D5 loses
  about $5.33.
- What it did: "Fight this one. It's worth the $15.00 fee. On average, a fight gains $1.19." On
  another desk, eight such fights in a row lost $64.00, while the gain that was promised for the
  next $7.99 dispute rose from $2.24 to $4.08. The claim on `advise` permits this.

**2. A double click on "Leave out" also drops the next file from the import.**

- Input: in Chromium, choose four files in this order: a $200 "Already cancelled" dispute; its
  sign-up and 90 minutes of viewing; `wrong.csv`, which has the heading `name,phone`; and
  `cancellations.csv`, with a cancellation that took effect before the charge. Double-click "Leave
  out" beside `wrong.csv`, and press Import.
- Right answer: only `wrong.csv` goes, and the advice is to accept, as it is after a single click.
  The clerk never pointed at the other file, and a double click on a checklist's Remove takes away
  only one check.
- What it did: `cancellations.csv` went too, with no notice but the shorter list. The advice was
  "Fight this one", gaining $146.25, on a charge that was made after a cancellation.

**3. A printed statement misnumbers its records from 1,000 on.**

- Input: fight an "Already cancelled" dispute over a year's plan, with a sign-up and three viewings
  a day for 350 days. Print its statement to PDF in Chromium.
- Right answer: records 1 to 1051, as the statement's points cite them.
- What it did: the first digit is cut off, so page 25 runs "999.", "000.", "001.", and the list ends
  at "051.". The bank is pointed to "Records 2–1051".

**4. Some blank rows block an import.**

- Input: a history file with the heading `account,date,event` and the row `A,2027-01-01,reminder`.
  Add a line that has only a space, a tab or one comma. Or put the row `,,` above the heading, as a
  spreadsheet does if its first row is empty.
- Right answer: 1 record. README.md says, "A blank row in a file is skipped."
- What it did: nothing can be imported. The first gives "a row has a different number of cells than
  the header". The second is told that it has no "event" column, though it has one.

### For the owner to decide

I saw each of these. They look deliberate, or no rule covers them, but each could hurt.

- **A renewal that's billed the day before a cancellation takes effect gets Fight.** The customer
  cancelled on Jan 2 with effect from Jan 14, and was charged $200 on Jan 13 for Jan 14 to Feb 13.
  Every day paid for is after the cancellation, but there's no note, and the statement says only
  that "no cancellation had taken effect when it was charged".
- **"Charged twice" gets Accept though the other charge was refunded in full,** with no note. The
  customer then pays for neither.
- **A dispute for more than its charge gets no note.** `20000` on a recorded charge of $200, as an
  export in cents would give, is Strong and "gains $14,996.25".
- **A cancellation that another tab imports while "Fight against the advice?" is open counts as
  known.** The question spoke only of the fee, and after "Fight anyway" there's no warning.
- **A history that comes after a fight was begun without one brings no warning.** The unsent
  statement goes on saying that we "have no records to offer", though the evidence is now strong.
- **A bank's new deadline blocks the whole import,** as "already in use, with other details". A sent
  fight can only be given it by unmarking, reopening and deleting the case.
- **Capitals matter in a device's name.** After a sign-up on "TV", viewing on "tv" isn't on the
  device that signed up.
- **Typing one letter of the company's name replaces settings that can't be read,** and the warning
  about them goes. The standard fee and checklists then pass for the clerk's own.
- **The desk outgrows its backup, and closed cases can't be put away.** With 72 records for each
  account, 30,000 fights make 382 MB. That downloaded in a fresh tab, but crashed one that had just
  imported their answers. At 50,000 disputes, which is 40 a day for three and a half years, the
  button failed and gave no file.
- **Searching the ledger for "$200.00" finds nothing,** though it shows sums that way.
- **A dispute whose reference begins with U+FFFF is gone after a reload,** with no warning. No real
  export is likely to have one.
