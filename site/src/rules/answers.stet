// What the rows of a file of the banks' answers do to the desk.
import time { Date }
import ./case { Case, Outcome }
import ./dispute { Dispute }
import ./money { Amount, Usd }

pub type Ruling = won | lost | part

// What a row says, which may not fit its dispute.
pub data Reply { dispute: Text, ruling: Ruling, day: Date, recovered: Usd? }

pub data Row { file: Text, line: Int, reply: Reply }

// Why a row is set aside. `reason` reads on from the dispute's reference.
pub table Obstacle | reason: Str {
  unknown          | "isn't on the desk"
  unreadable       | "is on the desk, but can't be read"
  sample           | "is one of the sample's disputes"
  not_all          | "is given as won, but “recovered” isn't the amount disputed"
  not_nothing      | "is given as lost, but “recovered” isn't nothing"
  not_a_part       | "is given as a part, which has to be more than nothing and less than all"
  open             | "is still open, and not contested"
  accepted         | "was accepted, and not contested"
  answered         | "already has a different answer"
  before_decision  | "was decided after this row's date"
  before_sending   | "was sent after this row's date"
  contradicted     | "has another row with a different sum"
}

pub data Answer { reply: Reply, won: Usd, lost: Usd, is_for_unsent: Bool }

// What one row would do, if there were no others.
pub type Effect = answer(Answer) | repeat | set_aside(Obstacle)

pub data Review {
  answers: Map<Text, Answer> = Map(),  // By the dispute's reference.
  repeats: Int = 0,
  set_aside: List<(Row, Obstacle)> = [],
}

// The sum that came back, or none if the row contradicts itself.
fn Reply.sum(self, amount: Amount) -> Usd? {
  claim (result is not none) == match @ruling {
    :won => @recovered is none or @recovered == amount
    :lost => @recovered is none or @recovered == 0
    :part => @recovered is some(part) and 0 < part < amount
  }

  claim if result is some(sum) {
    match @ruling {
      :won => sum == amount
      :lost => sum == 0
      :part => @recovered == sum
    }
  }

  sum = @recovered else (if @ruling == :won { amount } else { 0 })
  fits = match @ruling {
    :won => sum == amount
    :lost => sum == 0
    :part => 0 < sum < amount
  }

  if fits { sum } else { none }
}

table misfit(ruling: Ruling) -> Obstacle {
  :won  => :not_all
  :lost => :not_nothing
  :part => :not_a_part
}

fn effect_on(case: Case, reply: Reply) -> Effect {
  spec came_back = reply.sum(case.dispute.amount)
  spec is_usable = not case.dispute.is_sample and came_back is not none
  spec is_in_order = case.stage is :contested(made)
    and made.day <= reply.day
    and if case.sent_on() is some(sent) { sent <= reply.day }
  spec is_known = (case.stage is :settled(_, recorded) and came_back == recorded.recovered)
    or (case.stage is :accepted(_) and reply.ruling == :lost)
  claim (result is :answer(_)) == (is_usable and is_in_order)
  claim (result is :repeat) == (is_usable and is_known)
  claim if result is :answer(given) {
    given.reply == reply
      and came_back == given.won
      and given.won + given.lost == case.dispute.amount
      and given.is_for_unsent != case.is_sent()
  }

  if case.dispute.is_sample { return :set_aside(:sample) }
  won = reply.sum(case.dispute.amount) else return :set_aside(misfit(reply.ruling))
  match case.stage {
    :open => :set_aside(:open)
    :accepted(_) => if won == 0 { :repeat } else { :set_aside(:accepted) }
    :settled(_, outcome) => if won == outcome.recovered { :repeat } else { :set_aside(:answered) }
    :contested(filing) if reply.day < filing.day => :set_aside(:before_decision)
    :contested(_) if case.sent_on() is some(day) and reply.day < day => :set_aside(:before_sending)
    :contested(_) => :answer(Answer {
      reply,
      won,
      lost: case.dispute.amount - won,
      is_for_unsent: not case.is_sent(),
    })
  }
}

// Returns false, and changes nothing, unless the reply is an answer to this case.
pub fn record(edit case: Case, reply: Reply) -> Bool {
  claim result == (effect_on(old case, reply) is :answer(_))
  claim if not result { identical(case, old case) }
  claim case.dispute == old case.dispute and case.sent_on() == (old case).sent_on()
  claim if result {
    case.stage is :settled(made, kept)
      and old case.stage == :contested(made)
      and kept.day == reply.day
      and reply.sum(case.dispute.amount) == kept.recovered
  }

  // So importing it again changes nothing.
  claim if result { effect_on(case, reply) is :repeat }

  :answer(given) = effect_on(case, reply) else return false
  case.settle(Outcome { day: reply.day, recovered: given.won })
}

// `cases` are those on the desk, and `arriving` the disputes that are imported with these rows.
pub fn review(
  rows: [Row],
  cases: Map<Text, Case>,
  arriving: Map<Text, Dispute>,
  unreadable: [Text],
) -> Review {
  // No row goes unaccounted for.
  claim result.answers.size + result.repeats + result.set_aside.size == rows.size

  // What the preview gives as an answer is just what `record` would do to that dispute.
  claim every id, given in result.answers {
    cases.get(id) is some(case) and effect_on(case, given.reply) == :answer(given)
  }

  effects = rows.map(row => {
    id = row.reply.dispute
    if unreadable.has(id) { return Effect.set_aside(:unreadable) }
    if arriving.has(id) { return :set_aside(:open) }
    effect_on(cases.get(id) else return :set_aside(:unknown), row.reply)
  })

  contradicted = with_several_sums(effects)
  var found = Review {}
  for at, row in rows {
    id = row.reply.dispute
    match effects[at] {
      :repeat => found.repeats += 1
      :set_aside(obstacle) => found.set_aside.push((row, obstacle))
      :answer(_) if contradicted.has(id) => found.set_aside.push((row, :contradicted))
      :answer(given) => {
        if found.answers.get(id) is some(other) {
          found.repeats += 1
          if other.reply.day <= given.reply.day { continue }
        }

        found.answers[id] = given
      }
    }
  }

  found
}

// The disputes that would be answered with more than one sum.
fn with_several_sums(effects: [Effect]) -> Set<Text> {
  var first_sums = Map<Text, Usd>(), found = Set<Text>()
  for effect in effects {
    :answer(given) = effect else continue
    id = given.reply.dispute
    if first_sums.get_or_insert(id, given.won) != given.won { found.add(id) }
  }

  found
}
