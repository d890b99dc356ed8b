// The chance of winning, as recorded outcomes refine it.
import ./evidence { Strength }

pub type Percent = Int where 0 <= it <= 100

// The starting estimate counts as this many fights, so that one fluke doesn't swing the advice.
pub const estimate_weight = 4

// How fights of one kind have gone. Each scores the percentage of its money that came back.
pub data Tally { fights: Size = 0, score: Size = 0, full_wins: Size = 0 }
  where full_wins * 100 <= score <= fights * 100

// One complaint's outcomes, with a tally for each strength of evidence, from the weakest up.
pub type Tallies = [Tally; 4]

// Evidence never gets a better chance than stronger evidence has. Otherwise, after a run of losses,
// finding more of it could turn the advice from fight to accept.
pub fn chance(strength: Strength, tallies: Tallies) -> Percent {
  var lowest: Percent = 100
  for other in Strength.all {
    if Int(other) >= Int(strength) { lowest = min(lowest, average(other, tallies[Int(other)])) }
  }

  lowest
}

// The chance of a win in full, which is the only kind that gets the fee back. It's the chance of
// winning with each win in part counted as a loss.
pub fn fee_chance(strength: Strength, tallies: Tallies) -> Percent {
  // It goes by the numbers of fights and of wins in full, whatever came back from the others.
  spec shares = Strength.all.filter(other => Int(other) >= Int(strength)).map(other => {
    spec tally = tallies[Int(other)]
    (other.estimate * estimate_weight + tally.full_wins * 100) / (estimate_weight + tally.fights)
  })

  claim shares.has(result) and shares.all(share => result <= share)

  claim result <= chance(strength, tallies)
  claim if tallies.all(tally => tally.score == tally.full_wins * 100) {
    result == chance(strength, tallies)
  }

  var in_full = tallies
  for edit tally in in_full { tally.score = tally.full_wins * 100 }
  chance(strength, in_full)
}

// It's rounded down.
fn average(strength: Strength, tally: Tally) -> Percent {
  claim if tally.fights == 0 { result == strength.estimate }

  (strength.estimate * estimate_weight + tally.score) / (estimate_weight + tally.fights)
}

pub proof fn more_evidence_never_hurts(weaker: Strength, stronger: Strength, tallies: Tallies) {
  claim if Int(weaker) <= Int(stronger) { chance(weaker, tallies) <= chance(stronger, tallies) }
}

// One more win never lowers any chance, and one more loss never raises any.
pub proof fn outcomes_move_the_chance(
  fought: Strength,
  asked: Strength,
  was: Tallies,
  now: Tallies,
) {
  spec at = Int(fought)

  require now[at].fights == was[at].fights + 1
  require every other in 0..4 { other == at or now[other] == was[other] }

  claim if now[at].score == was[at].score + 100 { chance(asked, now) >= chance(asked, was) }
  claim if now[at].score == was[at].score { chance(asked, now) <= chance(asked, was) }

  top_score_keeps_average(
    fought.estimate * estimate_weight + was[at].score,
    estimate_weight + was[at].fights,
  )
  prove if now[at].score == was[at].score { average(fought, now[at]) <= average(fought, was[at]) }
}

proof fn top_score_keeps_average(total: Int, count: Int) {
  require count > 0 and 0 <= total <= count * 100
  claim (total + 100) / (count + 1) >= total / count
}

expect average(:strong, Tally {}) == 75
expect average(:strong, Tally { fights: 1, score: 0 }) == 60
expect average(:fair, Tally { fights: 2, score: 150 }) == 58
expect average(:thin, Tally { fights: 996, score: 99_600 }) == 99

test "losses with strong evidence pull down the chance of weaker evidence too" {
  tallies = [Tally {}, Tally {}, Tally {}, Tally { fights: 6, score: 0 }]
  expect Strength.all.map(strength => chance(strength, tallies)) == [5, 25, 30, 30]
}

test "wins in part with strong evidence pull down the fee's chance with weaker evidence too" {
  tallies = [Tally {}, Tally {}, Tally {}, Tally { fights: 4, score: 348 }]
  expect Strength.all.map(strength => chance(strength, tallies)) == [5, 25, 50, 81]
  expect Strength.all.map(strength => fee_chance(strength, tallies)) == [5, 25, 37, 37]
}
