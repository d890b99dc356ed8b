// The advice on a case, with the sums behind it.
import icons { Icon }
import ../desk
import ../rules/advice { Advice }
import ../rules/case { Case }
import ../rules/explanation
import ../rules/money { Amount, dollars }
import ./labels
import ./steps

pub view Verdict(case: Case, advice: Advice) {
  <section class="verdict" aria-label="Advice" data-status={labels.tone_of(advice.verdict())}>
    <div class="reason">
      <h2>{advice.verdict().heading}</h2>
      <p>{explanation.why(advice, case.dispute)}</p>
    </div>
    if advice.reason is :worth_fee | :not_worth_fee {
      <Odds given={advice} amount={case.dispute.amount}/>
    }
    <div class="choices">
      <button class.primary={advice.verdict() == :accept} on.click={steps.decide(case, :accept)}>
        "Accept"
      </button>
      <button
        class.primary={advice.says_fight()}
        disabled={case.dispute.is_late(desk.today)}
        on.click={steps.decide(case, :fight)}
      >
        "Fight"
      </button>
    </div>
    for note in explanation.caveats(advice, desk.facts_on(case)) {
      <p class="caveat"><Icon name={icons.info}/>{note}</p>
    }
  </section>
}

// The chance of winning, against the chance that it takes to cover the fee.
view Odds(given: Advice, amount: Amount) {
  needed = advice.chance_needed(amount, given.fee, given.part_chance)
  if_won = advice.gain_if_won(amount, given.fee)

  <div class="odds">
    <p>
      <strong>"{given.chance}% chance"</strong>
      <span>
        if needed is some(percent) {
          "needs {percent}% to pay"
        } else if if_won > 0 {
          "too few wins are in full"
        } else {
          "even a win wouldn't pay"
        }
      </span>
    </p>
    <div class="gauge" aria-hidden="true">
      <span class="fill" style.width="{given.chance}%"></span>
      if needed is some(percent) { <span class="needed" style.left="{percent}%"></span> }
    </div>
    <p>
      <span>"Win {dollars(if_won)}"</span>
      <span>"or lose {dollars(given.fee.amount)} more"</span>
    </p>
    if given.fee.is_returned_on_win and given.part_chance > 0 {
      <p>
        <span>
          "{given.fee_chance()}% chance of the fee coming back, which takes a win in full"
        </span>
      </p>
    }
  </div>
}
