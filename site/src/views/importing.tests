import test_tabs { BrowserTab, css, open_tab, wait }
import ../pages {
  come_back, drop_file, fees, fight, import_examples, mark_sent, press, show, stamp, totals,
}
import ../rules/fixtures { dispute_heading }
import ../small_desk {
  cancellation, dispute, drop_disputes, drop_history, history_file, open_four_disputes,
  small_advice, usual,
}

with test_tabs

const row =
  "X/1 & 2,AC-9,Cy Fenn,duplicate,9.50,ch_9,2027-02-01,2027-02-01,2027-02-28,2027-02-20,2027-03-05"

test "the example files replace the sample, and get their advice" {
  tab = open_tab("/")
  expect tab.is_visible("Use your own")
  import_examples(tab)
  tab.reload()
  expect totals(tab) == ["$38.48", "$38.48", "$0.00", "$0.00", "$0.00", "$0.00"]
  expect tab.texts(css(".case-row strong")) == ["Ada Quill", "Ben Marsh"]
  expect tab.texts(css(".case-row .tag")) == ["Fight", "Accept"]
  expect not tab.is_visible("Use your own")
}

test "importing the same files again changes nothing, and leaves a decision alone" {
  tab = open_tab("/")
  import_examples(tab)
  records = tab.texts(css(".billing li"))
  press(tab, "Accept")
  decided = tab.address()
  import_examples(tab)
  tab.visit(decided)
  expect stamp(tab) == "Accepted" and tab.texts(css(".billing li")) == records
  expect totals(tab)[..3] == ["$38.48", "$15.49", "$22.99"]
}

test "a file with a mistake imports nothing until it's mended" {
  tab = open_tab("/?screen=add")
  drop_file(tab, "day.csv", "{dispute_heading}\n{row}\n{row.replace("9.50", "lots")}")
  expect tab.texts(css(".problems li"))
    == ["day.csv, line 3: amount has to be from 0.01 to 999999.99, as in 15.49."]
  expect not tab.is_visible("Import")

  drop_file(tab, "day.csv", "{dispute_heading}\n{row}\n{row}")
  expect tab.has_text(css(".toast"), "day.csv took the place of the earlier file of that name.")
  expect tab.texts(css(".summary"))
    == ["1 new dispute for $9.50, and 0 records of history. 1 repeated dispute will be skipped."]
  press(tab, "Import")
  expect tab.is_visible("This account has no history yet, so there's nothing to check.")
  press(tab, "Accept")
  tab.reload()
  expect stamp(tab) == "Accepted"  // So a reference with odd characters works in an address.
  tab.click("Queue")
  expect tab.is_visible("The queue is clear")
}

const cancellation_file = "account,date,event,effective\nAC-9,2027-01-20,cancellation,2027-02-01"

test "two files that have the same name are both imported" {
  tab = open_tab("/?screen=add")
  drop_file(tab, "day.csv", "{dispute_heading}\n{row}")
  drop_file(tab, "export.csv", cancellation_file)
  drop_file(tab, "export.csv", "account,date,event\nAC-9,2026-12-01,sign_up")
  press(tab, "Import")
  expect tab.texts(css(".billing li > span"))
    == ["Cancelled, with effect from Feb 1, 2027", "Signed up"]
}

test "a file that isn't UTF-8 holds up the others, until it's left out" {
  tab = open_tab("/?screen=add")
  drop_file(tab, "day.csv", "{dispute_heading}\n{row}")
  tab.add_file("export.csv", "text/csv", concat([cancellation_file, [0xa0]]))
  tab.drop_files(css(".drop-zone"), ["export.csv"])
  expect not tab.is_visible("Import")
  press(tab, "Leave out export.csv")
  expect tab.is_visible("Import")
}

// A wrong file stands above the one that has the cancellation.
fn choose_four_files() -> BrowserTab {
  tab = open_tab("/?screen=add")
  drop_disputes(tab, [dispute()])
  drop_history(tab, usual())
  drop_file(tab, "wrong.csv", "name,phone")
  drop_file(tab, "cancellations.csv", history_file([cancellation()]))
  tab
}

fn files_listed(tab: BrowserTab) -> List<Text> {
  tab.texts(css(".file")).map(line => Text(line.replace("Leave out", "").trim()))
}

test "a double click on Leave out spares the next file, and its cancellation" {
  tab = choose_four_files()
  tab.double_click("Leave out wrong.csv")
  expect files_listed(tab) == ["disputes.csv", "history.csv", "cancellations.csv"]
  press(tab, "Import")
  expect tab.is_visible("Accept this one")
}

test "two clicks on Leave out, a second apart, leave out two files" {
  tab = choose_four_files()
  press(tab, "Leave out wrong.csv")
  wait(1s)
  press(tab, "Leave out cancellations.csv")
  expect files_listed(tab) == ["disputes.csv", "history.csv"]
}

test "a file that isn't text is turned away" {
  tab = open_tab("/?screen=add")
  tab.add_file("book.xlsx", "application/zip", [0x50, 0x4b, 0xff, 0xfe])
  tab.drop_files(css(".drop-zone"), ["book.xlsx"])
  expect tab.has_text(css(".problems li"), "book.xlsx isn't UTF-8 text")
}

test "two months of disputes, with their viewing, are imported and kept" {
  set_time_limit(120s)
  var disputes = "{dispute_heading}\n", history = "account,date,event,title,minutes\n"
  for n in 0..2000 {
    disputes.add(
      "D{n},A{n},Viewer {n},cancelled,22.99,c{n},2027-01-15,2027-01-15,2027-02-14,2027-02-20,2027-03-10\n"
    )
    history.add("A{n},2026-01-01,sign_up,,\n")
    for day in 1..=28 {
      history.add("A{n},2027-01-{day.zero_pad(2)},viewing,Tides,40\n")
    }
  }

  tab = open_tab("/?screen=add")
  drop_file(tab, "disputes.csv", disputes)
  drop_file(tab, "history.csv", history)
  press(tab, "Import")
  tab.reload()
  expect tab.is_visible("The account watched 9 h 20 min during the billing period.")
  press(tab, "Fight")
  expect totals(tab)[..4] == ["$45,980.00", "$45,957.01", "$0.00", "$22.99"]
}

test "an account doesn't inherit the history of a sample account that has its name" {
  tab = open_tab("/?screen=add")
  drop_file(tab, "day.csv", "{dispute_heading}\n{row.replace("AC-9", "AC-20417")}")
  press(tab, "Import")
  expect tab.is_visible("Nothing is on record for AC-20417.")
}

test "a payment that has a dispute of its own isn't offered as undisputed" {
  tab = open_tab("/?screen=add")
  earlier =
    "Y-1,AC-9,Cy Fenn,duplicate,9.50,ch_8,2027-01-01,2027-01-01,2027-01-31,2027-02-20,2027-03-09"
  drop_file(tab, "day.csv", "{dispute_heading}\n{row}\n{earlier}")
  drop_file(
    tab,
    "history.csv",
    """
      account,date,event,charge,amount,period_start,period_end
      AC-9,2026-12-01,charge,ch_7,9.50,2026-12-01,2026-12-31
      AC-9,2027-01-01,charge,ch_8,9.50,2027-01-01,2027-01-31
      """,
  )
  press(tab, "Import")
  expect tab.is_visible("Only 1 earlier payment, and it takes 2.")
}

test "a charge isn't called the only one while another for its period is disputed" {
  tab = open_tab("/?screen=add")
  second = row.replace("X/1 & 2,AC-9", each("Y-1,AC-9", "Y-1,ac-9")).replace("ch_9", "ch_10")
  drop_file(tab, "day.csv", "{dispute_heading}\n{row}\n{second}")
  drop_file(
    tab,
    "history.csv",
    """
      account,date,event,charge,amount,period_start,period_end
      AC-9,2027-02-01,charge,ch_9,9.50,2027-02-01,2027-02-28
      """,
  )
  press(tab, "Import")
  expect tab.texts(css(".findings .fatal p")) == ["Another charge covers some of the same days."]
}

fn drop_answers(tab: BrowserTab, rows: [Str]) {
  drop_file(tab, "answers.csv", "dispute,outcome,date,recovered\n{rows.join("\n")}")
}

// On March 8, at the screen for adding, with these fights sent a week ago.
fn await_answers(ids: [Str]) -> BrowserTab {
  tab = open_four_disputes()
  for id in ids {
    fight(tab, id)
    mark_sent(tab)
  }

  later = come_back(tab, 7)
  later.click("Add disputes")
  later
}

test "answers are recorded with their earliest dates, and the same file again has only repeats" {
  set_time_limit(240s)
  tab = await_answers(["D1", "D2", "D3"])
  rows = [
    "D1,won,2027-03-07,", "D2,part,2027-03-06,60.00", "D3,lost,2027-03-06,0.00",
    "D1,won,2027-03-05,200.00",
  ]
  drop_answers(tab, rows)
  expect tab.texts(css(".summary"))
    == ["3 answers, with $260.00 won and $70.00 lost. 1 repeat will be skipped."]
  press(tab, "Import")
  show(tab, "D1")
  expect tab.is_visible("On Mar 5, 2027, $200.00 of $200.00 came back. The fight cost nothing.")
  expect fees(tab) == ["$30.00", "$0.00"]

  // The fee came back in 4 of 7, so it's 67% of $7.99 less 43% of $15.
  expect small_advice(tab) == [
    "Accept this one",
    "It isn't worth the $15.00 fee. On average, a fight loses $1.10.",
    "67% chance",
  ]

  tab.click("Add disputes")
  drop_answers(tab, rows)
  expect tab.texts(css(".summary"))
    == ["0 answers, with $0.00 won and $0.00 lost. 4 repeats will be skipped."]
  expect tab.is_disabled("Import")

  show(tab, "D2")
  press(tab, "Take back the outcome")
  expect stamp(tab) == "Contested" and totals(tab)[3..] == ["$80.00", "$200.00", "$50.00"]
}

test "an answer moves only contested money, and the other rows are named" {
  set_time_limit(240s)
  earlier = open_four_disputes(fought: ["D1", "D2"])
  mark_sent(earlier)
  press(earlier, "We won")
  show(earlier, "D3")
  press(earlier, "Accept")
  tab = come_back(earlier, 7)
  tab.click("Add disputes")
  rows = ["D1,lost", "D2,lost", "D3,lost", "D4,won", "D9,won"].map(start => "{start},2027-03-05,")
  drop_answers(tab, rows)
  expect tab.texts(css(".summary")) == [
    "1 answer, with $0.00 won and $200.00 lost. 1 is for an unsent fight. 1 repeat will be skipped.",
  ]
  expect tab.texts(css(".set-aside li")) == [
    "answers.csv, line 3: D2 already has a different answer.",
    "answers.csv, line 5: D4 is still open, and not contested.",
    "answers.csv, line 6: D9 isn't on the desk.",
  ]

  press(tab, "Import")
  expect totals(tab)[1..] == ["$7.99", "$50.00", "$0.00", "$80.00", "$200.00"]
  expect fees(tab) == ["$0.00", "$0.00"] and small_advice(tab)[2] == "80% chance"
}

test "a row that's set aside holds up no other, but a malformed one holds up all" {
  set_time_limit(240s)
  tab = await_answers(["D1", "D3"])
  for wrong in ["D1,maybe,2027-03-05,", "D1,part,2027-03-05,", "D1,won,2027-03-09,"] {
    drop_answers(tab, ["D3,won,2027-03-05,", wrong])
    expect tab.count(css(".problems li")) == 1 and not tab.is_visible("Import")
    press(tab, "Leave out answers.csv")
  }

  for rows in [
    "D1,part,2027-03-05,200.00", "D1,won,2027-03-05,150.00", "D1,won,2027-02-28,",
    "D1,won,2027-03-05,\nD1,lost,2027-03-05,",
  ] {
    drop_answers(tab, ["D3,won,2027-03-05,", rows])
    expect tab.count(css(".set-aside li"), showing: ": D1 ") == rows.lines().size
    press(tab, "Import")
    show(tab, "D3")
    expect totals(tab)[3..] == ["$200.00", "$50.00", "$0.00"]
    press(tab, "Take back the outcome")
    tab.click("Add disputes")
  }
}

test "an answer that another tab records meanwhile isn't replaced" {
  set_time_limit(120s)
  first = open_four_disputes(fought: ["D1", "D3"])
  first.click("Add disputes")
  drop_answers(first, ["D1,won,2027-03-01,", "D3,won,2027-03-01,"])
  press(open_tab("/?dispute=D1"), "We lost")
  expect first.texts(css(".set-aside li"))
    == ["answers.csv, line 2: D1 already has a different answer."]
  press(first, "Import")
  expect totals(first)[3..] == ["$0.00", "$50.00", "$200.00"]
}

test "the example answers come in with other files, whose problems hold them up" {
  set_time_limit(120s)
  tab = open_tab("/")
  import_examples(tab)
  press(tab, "Fight")
  tab.store_file("cases/DP-1002", "scribble".bytes)
  tab.click("Add disputes")
  press(tab, "answers.csv")
  drop_file(tab, "answers.csv", tab.downloads()[2].text())
  drop_file(tab, "day.csv", "{dispute_heading}\n{row.replace("9.50", "lots")}")
  expect not tab.is_visible("Import")
  drop_file(tab, "day.csv", "{dispute_heading}\n{row}")
  expect tab.texts(css(".summary, .set-aside li")) == [
    "1 new dispute for $9.50, and 0 records of history.",
    "1 answer, with $22.99 won and $0.00 lost. 1 is for an unsent fight.",
    "answers.csv, line 3: DP-1002 is on the desk, but can't be read.",
  ]
  press(tab, "Import")
  expect totals(tab) == ["$32.49", "$9.50", "$0.00", "$0.00", "$22.99", "$0.00"]
}

test "every answer for the sample is set aside, however many there are" {
  tab = open_tab("/?screen=add")
  drop_answers(tab, List.filled(20, "DP-4683,won,2027-03-01,"))
  expect tab.count(css(".set-aside li"), showing: "DP-4683 is one of the sample's disputes") == 20
  expect tab.is_disabled("Import")
}
