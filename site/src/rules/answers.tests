import ./fixtures { april_terms, day, march_dispute, outcome, strong_account }

// Each dispute is for $20, and is named for how it stands. All were decided on April 20.
fn desk() -> Map<Text, Case> {
  named = ["open", "accepted", "unsent", "sent", "part", "sample"].map(id => {
    var case = Case(Dispute { ..march_dispute(), id, is_sample: id == "sample" })
    if id == "open" { return case }
    expect case.decide(
      if id == "accepted" { :accept } else { :fight },
      strong_account(),
      april_terms(),
    )
    if id == "sent" { expect case.mark_sent(day("04-22"), day("04-22")) }
    if id == "part" { expect case.settle(outcome(5)) }
    case
  })

  Map.of(named, case => (copy case.dispute.id, case))
}

fn reply(dispute: Str, ruling: Ruling, on: Str = "04-22", recovered: Usd? = none) -> Reply {
  Reply { dispute, ruling, day: day(on), recovered }
}

fn review_of(replies: [Reply], cases: Map<Text, Case>) -> Review {
  rows = List.filled_by(replies.size, at => Row { file: "a.csv", line: at, reply: replies[at] })
  review(rows, cases, Map.of([march_dispute()], it => (copy it.id, it)), ["damaged"])
}

test "a row that can't be an answer is set aside, with its reason" {
  for (given, obstacle) in [
    (reply("SENT", :won), Obstacle.unknown),
    (reply("damaged", :won), Obstacle.unreadable),
    (reply("sample", :won), Obstacle.sample),
    (reply("open", :lost), Obstacle.open),
    (reply("D-1", :lost), Obstacle.open),
    (reply("accepted", :won), Obstacle.accepted),
    (reply("accepted", :lost, recovered: 1), Obstacle.not_nothing),
    (reply("part", :won), Obstacle.answered),
    (reply("part", :won, recovered: 5), Obstacle.not_all),
    (reply("sent", :part, recovered: 0), Obstacle.not_a_part),
    (reply("sent", :part, recovered: 20), Obstacle.not_a_part),
    (reply("sent", :part, recovered: -1), Obstacle.not_a_part),
    (reply("unsent", :won, on: "04-19"), Obstacle.before_decision),
    (reply("sent", :won, on: "04-21"), Obstacle.before_sending),
  ] {
    expect review_of([given], desk()).set_aside.map(((_, why)) => why) == [obstacle]
  }
}

test "what's recorded already is a repeat, whatever its date" {
  replies = [reply("part", :part, on: "01-01", recovered: 5), reply("accepted", :lost, on: "01-01")]
  expect review_of(replies, desk()) == Review { repeats: 2 }
}

test "a row that's set aside neither contradicts an answer nor dates it" {
  found = review_of(
    [
      reply("sent", :lost, on: "04-21"),
      reply("sent", :won, on: "04-21"),
      reply("sent", :won, on: "04-23"),
    ],
    desk(),
  )
  expect found.answers["sent"].reply.day == day("04-23") and found.set_aside.size == 2
}

// The rest compares a review with the ticket's words, on rows that often meet.
type Pick = u8 where it < 8
type Drawn = (Pick, Ruling, Pick, Pick)

fn drawn_reply(drawn: Drawn) -> Reply {
  (dispute, ruling, on, sum) = drawn
  ids = ["sent", "unsent", "sent", "part", "accepted", "open", "sample", "other"]
  sums: List<Usd?> = [none, none, none, none, 5, 0, 20, 6]
  reply(ids[dispute], ruling, on: "04-{19 + on}", recovered: sums[sum])
}

// What came back by a row that makes sense.
fn plain_sum(given: Reply) -> Usd? {
  match (given.ruling, given.recovered) {
    (:won, sum) if (sum else 20) == 20 => 20
    (:lost, sum) if (sum else 0) == 0 => 0
    (:part, some(sum)) if sum != 0 and sum != 20 => sum
    else => none
  }
}

fn would_answer(given: Reply) -> Bool {
  plain_sum(given) is not none
    and ((given.dispute == "sent" and given.day >= day("04-22"))
      or (given.dispute == "unsent" and given.day >= day("04-20")))
}

test "rows are sorted as a plain model has it, and a second import changes nothing" (
  drawn: List<Drawn>,
) {
  replies = drawn.map(drawn_reply)
  var expected = desk()
  var repeats = replies.count(it => {
    (it.dispute == "part" and plain_sum(it) == 5)
      or (it.dispute == "accepted" and plain_sum(it) == 0)
  })

  for id in ["sent", "unsent"] {
    rivals = replies.filter(it => it.dispute == id and would_answer(it))
    earliest = rivals.min_by(it => it.day) else continue
    if rivals.any(it => plain_sum(it) != plain_sum(earliest)) { continue }
    recovered = plain_sum(earliest) else panic("it would answer")
    expect expected[id].settle(Outcome { day: earliest.day, recovered })
    repeats += rivals.size - 1
  }

  var cases = desk()
  found = review_of(replies, cases)
  for id, given in found.answers { expect record(edit cases[id], given.reply) }
  expect cases == expected and found.repeats == repeats
  expect review_of(replies, cases).answers.is_empty()
}
