// The chance of winning, as recorded outcomes refine it.
import ./evidence { Strength }

pub type Percent = Int where 0 <= it <= 100

// The starting estimate counts as this many fights, so that one fluke doesn't swing the advice.
pub const estimate_weight = 4

// How fights of one kind have gone. Each scores the percentage of its money that came back.
pub data Tally { fights: Size = 0, score: Size = 0 } where score <= fights * 100

// It's rounded down.
pub fn chance(strength: Strength, tally: Tally) -> Percent {
  claim if tally.fights == 0 { result == strength.estimate }

  (strength.estimate * estimate_weight + tally.score) / (estimate_weight + tally.fights)
}

// One more win never lowers the chance, and one more loss never raises it.
pub proof fn outcomes_move_the_chance(strength: Strength, was: Tally, now: Tally) {
  require now.fights == was.fights + 1
  claim if now.score == was.score + 100 { chance(strength, now) >= chance(strength, was) }
  claim if now.score == was.score { chance(strength, now) <= chance(strength, was) }

  top_score_keeps_average(
    strength.estimate * estimate_weight + was.score,
    estimate_weight + was.fights,
  )
}

proof fn top_score_keeps_average(total: Int, count: Int) {
  require count > 0 and 0 <= total <= count * 100
  claim (total + 100) / (count + 1) >= total / count

  prove total / count * (count + 1) <= total + 100
}

expect chance(:strong, Tally {}) == 75
expect chance(:strong, Tally { fights: 1, score: 0 }) == 60
expect chance(:fair, Tally { fights: 2, score: 150 }) == 58
expect chance(:thin, Tally { fights: 996, score: 99_600 }) == 99
