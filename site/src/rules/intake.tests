import ./answers { Reply }
import ./examples
import ./fixtures {
  cancelled, charged, day, dispute_heading, march_dispute, refunded, reminded, signed_up, watched,
}

const row =
  "D-1,A-1,Ada Quill,cancelled,20.00,ch_3,2026-03-10,2026-03-10,2026-04-09,2026-04-15,2026-04-25"

fn read_text(text: Str, known: [Dispute] = []) -> Batch {
  read([Upload { name: "a.csv", text }], Map.of(known, it => (copy it.id, it)), day("04-20"))
}

fn problems_with(right: Str, wrong: Str) -> List<Text> {
  read_text("{dispute_heading}\n{row.replace(right, wrong)}").problems
}

test "a dispute is read, however a spreadsheet has dressed it" {
  dressed = "\u{feff}{dispute_heading.replace("charged_on", " Charged On")}\r\n{row.replace("20.00", " $20")}\r\n,,,,,,,,,,\r\n"
  for text in ["{dispute_heading}\n{row}", dressed, dressed.replace(",", ";")] {
    expect read_text(text) == Batch { disputes: Map.of([march_dispute()], it => (copy it.id, it)) }
  }
}

test "each type of event is read, and put in date order" {
  batch = read_text("""
    account,date,event,charge,amount,period_start,period_end,effective,plan,title,minutes,device
    A-1,2026-04-01,cancellation,,,,,2026-05-10,,,,
    A-1,2026-01-10,sign_up,,,,,,Standard,,,TV
    A-1,2026-03-03,Reminder,,,,,,,,,
    A-1,2026-03-10,charge,ch_3,20,2026-03-10,2026-04-09,,,,,
    A-1,2026-03-12,viewing,,,,,,,Tides,90,TV
    A-2,2026-03-20,refund,ch_9,4.5,,,,,,,
    """)
  expect batch.histories["A-1"] == [
    signed_up("01-10"), reminded("03-03"), charged("ch_3", "03-10", "04-09"), watched("03-12", 90),
    cancelled("04-01", "05-10"),
  ]
  expect batch.histories["A-2"] == [refunded("03-20", "ch_9", 4.5)]
}

// The account, the day in March on which it cancelled, and the day on which that took effect.
type Account = u8 where it < 8
type MarchDay = u8 where 1 <= it <= 4
type Notice = (Account, MarchDay, MarchDay)

fn march(number: MarchDay) -> Text { "03-0{number}" }

test "every cancellation in the files reaches its own account, once" (files: List<List<Notice>>) {
  uploads = files.map(notices => {
    rows = notices.map(((account, on, effective)) => {
      "A-{account},2026-{march(on)},cancellation,2026-{march(effective)}"
    })

    Upload { name: "a.csv", text: "account,date,event,effective\n{rows.join("\n")}" }
  })

  batch = read(uploads, Map(), day("04-20"))
  notices = Set.of(files.flat_map(file => file))
  expect batch.problems.is_empty() and batch.record_count() == notices.size
  for (account, on, effective) in notices {
    expect batch.histories["A-{account}"].has(cancelled(march(on), march(effective)))
  }
}

type Line = sound | mistaken | empty | commas | spaces

test "every row that isn't blank is imported or reported, whatever is above it" (
  lines: List<Line>,
  is_history: Bool,
) {
  (columns, pattern) = if is_history {
    ("account,date,event", "D-1,2026-03-10,reminder")
  } else {
    (dispute_heading, row)
  }

  commas = ",".repeat(columns.bytes.count(byte => byte == ','))
  var text = "{columns}\n"
  for at, line in lines {
    text.add(match line {
      :sound => pattern.replace("D-1", "D-{at}")
      :mistaken => pattern.replace("2026-03-10", "soon")
      :empty => ""
      :commas => commas
      :spaces => commas.replace(",", " , ")
    })

    text.add("\n")
  }

  batch = read_text(text)
  expect batch.record_count() + batch.disputes.size == lines.count(line => line == :sound)
  expect batch.problems.size == lines.count(line => line == :mistaken)
}

test "a mistake is named by its line and column" {
  expect problems_with("Ada Quill", " ") == ["a.csv, line 2: customer is missing."]
  expect problems_with("04-09", "03-09")
    == ["a.csv, line 2: period_end is before the period starts."]
  expect problems_with("04-15", "04-21") == ["a.csv, line 2: opened_on is in the future."]
  expect problems_with("04-15", "03-09") == ["a.csv, line 2: opened_on is before the charge."]
  expect problems_with("04-25", "04-14")
    == ["a.csv, line 2: respond_by is before the dispute was opened."]
  expect problems_with("04-25", "04-31")
    == ["a.csv, line 2: respond_by has to be a date such as 2027-01-31."]
  expect problems_with("cancelled", "fraud")[0].contains("complaint has to be one of cancelled, ")
  for wrong in ["0", "-20", "20.001", "1000000", `"20,00"`] {
    expect problems_with("20.00", wrong)[0].contains("amount has to be")
  }
}

test "a cancellation without its effective day is a problem, and isn't skipped" {
  expect read_text("account,date,event\nA-1,2026-03-01,cancellation").problems
    == ["a.csv, line 2: effective is missing."]
}

test "a file that's broken, empty or about something else is a problem" {
  for text in [
    "",
    "name,price\nfig,3",
    "{dispute_heading}\n\"D-1,A-1",
    "{dispute_heading}\nD-1,A-1",
  ] {
    expect read_text(text).problems.size == 1
  }
}

test "a dispute that's known is never counted twice or changed" {
  expect read_text("{dispute_heading}\n{row}", known: [march_dispute()]) == Batch { repeats: 1 }
  expect read_text("{dispute_heading}\n{row}\n{row}").disputes.size == 1
  expect read_text("{dispute_heading}\n{row}", known: [march_dispute(amount: 21)]).problems
    == ["a.csv, line 2: dispute is already in use, with other details."]
}

test "the example files can be imported" {
  batch = read(
    [examples.disputes(day("04-20")), examples.history(day("04-20"))].map(text => Upload {
      name: "",
      text,
    }),
    Map(),
    day("04-20"),
  )
  expect (batch.disputes.size, batch.record_count(), batch.problems.size) == (2, 8, 0)
}

test "no text stops the reader" (text: Text) {
  _ = read_text(text)
  _ = read_text("{dispute_heading}\n{text}")
  _ = read_text("{answer_heading}\nD-1,part,2026-04-20,{text}")
}

test "a dispute is a repeat if its account and charge differ only in the case of A to Z" {
  known: List<Dispute> = [Dispute { ..march_dispute(), account: "AÉ-1" }]
  respelled = row.replace("A-1", "aÉ-1").replace("ch_3", "CH_3")
  expect read_text("{dispute_heading}\n{respelled}", known: known) == Batch { repeats: 1 }
  expect read_text("{dispute_heading}\n{respelled.replace("É", "é")}", known: known).problems.size
    == 1
  expect read_text(
    "{dispute_heading}\n{respelled.replace("D-1", "d-1")}",
    known: known,
  ).disputes.size == 1
}

const answer_heading = "dispute,outcome,date,recovered"

test "an answer is read with its line, and needs no sum unless it's a part" {
  batch = read_text("Dispute,Outcome,Date\n\n D-1 ,WON,2026-04-20")
  reply = Reply { dispute: "D-1", ruling: :won, day: day("04-20"), recovered: none }
  expect batch == Batch { replies: [Row { file: "a.csv", line: 3, reply }] }
  expect read_text("{answer_heading}\nD-1,part,2026-04-20,$4.5").replies[0].reply.recovered == 4.5
}

test "a malformed answer is a problem" {
  for (wrong, fault) in [
    (",won,2026-04-20,", "dispute is missing"),
    ("D-1,maybe,2026-04-20,", "outcome has to be one of won, lost, part"),
    ("D-1,won,soon,", "date has to be a date such as 2027-01-31"),
    ("D-1,won,2026-04-21,", "date is in the future"),
    ("D-1,part,2026-04-20, ", "recovered is missing"),
    ("D-1,lost,2026-04-20,none", "recovered has to be a sum such as 15.49"),
  ] {
    expect read_text("{answer_heading}\n{wrong}").problems == ["a.csv, line 2: {fault}."]
  }
}

test "a file with a complaint or an event isn't taken for answers" {
  expect read_text("{dispute_heading},outcome,date\n{row},won,2026-04-20")
    == read_text("{dispute_heading}\n{row}")
  batch = read_text("dispute,outcome,account,date,event\nD-1,won,A-1,2026-03-03,reminder")
  expect batch.record_count() == 1 and batch.replies.is_empty()
}
