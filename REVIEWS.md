# Reviews

## Jan 9, 2027, of commit 6914487

I read all of the rules and views, and drove the page in throwaway page tests. Two bugs turned up.
Both are in the warning on a fight whose statement discloses a cancellation.

These went as they should:

- References with `/`, `&`, `#`, `%`, `+`, an emoji or a leading `=`, through fighting, "Download
  all", the ledger's file, a backup, emptying the desk and restoring it.
- Dates in the years 0 and 9999, $999,999.99, and badly typed fees and parts.
- CSV with a stray or unclosed quote or a row cut short, and answers that repeat, contradict each
  other, don't fit or come too early.
- A backup that's cut short, and a restore while the storage is full. Nothing was lost.
- Double clicks on each step's button, in Chromium at 13 widths.
- 4,000 disputes with 132,000 records, imported, backed up and restored in 8 s, and one account
  with 8,000 viewings, fought and downloaded in 6 s.

### Bugs

Both start on Mar 1, 2027, with the standard checklists, by importing these two files:

    dispute,account,customer,complaint,amount,charge,charged_on,period_start,period_end,opened_on,respond_by
    D1,A-1,Cy Fenn,cancelled,200,C1,2027-01-14,2027-01-14,2027-02-13,2027-02-20,2027-03-10

    account,date,event,charge,amount,period_start,period_end,effective,title,minutes,device
    A-1,2026-06-01,sign_up,,,,,,,,TV
    A-1,2026-09-20,cancellation,,,,,2026-10-01,,,
    A-1,2026-11-14,sign_up,,,,,,,,TV
    A-1,2027-01-14,charge,C1,200,2027-01-14,2027-02-13,,,,
    A-1,2027-02-10,viewing,,,,,,Tides,90,TV

The advice is to accept, with a note that the customer came back. Press Fight, and "Fight anyway".
The statement rightly says, "Our records show a cancellation that took effect on Oct 1, 2026. The
customer signed up again on Nov 14, 2026."

**1. A newly found cancellation brings no warning if an older one was known.**

- Input: now import the record `A-1,2027-01-02,cancellation,,,,,2027-01-10,,,`. So the customer
  cancelled again, with effect from four days before the charge.
- Right answer: a warning, and a statement that can't be sent. README.md promises one "if the
  history has since shown a cancellation before the charge that wasn't known", and called that
  proved. The clerk overruled the advice because the customer had come back, and that's now no
  defense.
- What it did: no warning. The row says "Unsent", the case says "Send the bank the statement by Mar
  10, 2027", "Mark as sent" is available, and "Download all" has the statement, with none left out.
  It tells the bank that the customer came back, and leaves out the cancellation that proves their
  complaint. There's no warning with any of the other five complaints either.

**2. A statement goes on asserting a sign-up or a cancellation that has been removed.**

- Input: in place of that import, open "Evidence and history", and remove the sign-up of Nov 14.
- Right answer: a warning, and a statement that can't be sent. README.md promises one "if a record
  that it cites has gone", and the desk no longer has what the statement tells the bank.
- What it did: no warning, and "Download all" gives a statement that still says, "The customer
  signed up again on Nov 14, 2026." By the records, they cancelled and never came back.
- Removing a cancellation goes the same way. With only the last three records above and the
  cancellation of bug 1, fight anyway, and remove that cancellation. With no warning, the statement
  still concedes, "Our records show a cancellation that took effect on Jan 10, 2027."

### For the owner to decide

I saw each of these. They look deliberate, or no rule covers them, but each could hurt.

- **One refund that two exports date differently counts twice.** A $100 refund of a $200 charge,
  given as Feb 1 and then as Feb 2, turns "Refund missing" from Accept to Fight, and the bank is
  told "We had refunded $200.00". Two real $100 refunds on one day count once, and get Accept.
- **A refund that's found after the fight began brings no warning.** The statement went on saying
  "We have already refunded $50.00" once all $200 had been, which is the best evidence there is.
- **An answer lifts a warning.** A statement that was withheld for citing viewing outside the period
  can be downloaded, with that viewing, once "We lost" is pressed.
- **"Take back the mark" asks nothing, and on a fight with a warning it can't be undone** until the
  bank answers. Meanwhile a fight that did go is unsent, and has no fee.
- **Two disputes over one charge aren't compared.** With a cancellation from Jan 15, one that dates
  C1 on Jan 16 gets Accept, and one that dates it on Jan 14 gets Fight, with no note. Both are
  counted in the totals, as $400 on a $200 charge.
- **A dispute that can't be read no longer counts against its account's others.** With the dispute
  over a second charge unreadable, "Charged twice" went from Accept to Fight, with "This is the
  only charge". The general warning about saved data does show.
- **A sign-up between a request to cancel and its taking effect isn't taken for coming back.** The
  advice is to accept, without the note.
- **Two stray quotes in a CSV file join the lines between them into one cell.** With `"Weird Al` as
  one title and `Tides"` two lines down, the cancellation between them vanished, and the preview
  said "1 record". That's valid CSV, but a title or device with a line break could be refused.
