// A dispute and what has been done about it.
import json { Json }
import time { Date }
import ./advice { Advice, Terms }
import ./cancellations
import ./days { Period }
import ./dispute { Dispute }
import ./evidence
import ./facts { Account, Facts }
import ./history { Event }
import ./money { Usd }
import ./viewings

pub type Choice = fight | accept

// A decision keeps the evidence and the fee of its day, so later edits don't rewrite a statement.
pub data Decision { day: Date, advice: Advice }

// The bank may give back all of the money, some of it or none.
pub data Outcome { day: Date, recovered: Usd }

pub type Stage = open | accepted(Decision) | contested(Decision) | settled(Decision, Outcome)

// Whether a fight's statement has gone to the bank. A case that was saved before there were marks
// has `:unrecorded`, and its fight counts as sent on the day of its decision.
pub type Mark = unsent | sent(Date) | unrecorded

pub type Case {
  pub readonly dispute: Dispute,
  pub readonly stage: Stage = :open,
  pub readonly confirmed: List<Text> = [],
  pub readonly mark: Mark = :unrecorded,
}
  claim if @stage.decision() is some(made) {
    evidence.offers_no_outside_viewing(
      made.advice.evidence, made.advice.evidence.conflicts, @dispute,
    )
  }
  claim if @stage is :settled(_, outcome) { 0 <= outcome.recovered <= @dispute.amount }
  claim every method { @dispute == old @dispute }
  claim every method {
    @stage == old @stage or leads_to(old @stage, @stage) or leads_to(@stage, old @stage)
  }

pub Case is Json

// Money moves one step at a time, so none is won or lost that wasn't contested.
pub spec fn leads_to(earlier: Stage, later: Stage) -> Bool {
  match later {
    :open => false
    :accepted(_) | :contested(_) => earlier is :open
    :settled(made, _) => earlier == :contested(made)
  }
}

pub fn Stage.decision(self) -> Decision? {
  match self {
    :open => none
    :accepted(made) | :contested(made) | :settled(made, _) => made
  }
}

// The decision, if it was to fight.
pub fn Stage.filing(self) -> Decision? {
  match self {
    :open | :accepted(_) => none
    :contested(made) | :settled(made, _) => made
  }
}

pub fn Case.new(dispute: Dispute) -> Case {
  claim result.dispute == dispute, result.stage is :open

  Case { dispute, mark: :unsent }
}

// Only a fight can have been sent.
pub fn Case.sent_on(self) -> Date? {
  claim if @stage is :open | :accepted(_) { result is none }
  claim if @stage.filing() is some(made) and @mark is :unrecorded { result == made.day }

  filing = try @stage.filing()
  match @mark {
    :unsent => none
    :sent(day) => day
    :unrecorded => filing.day
  }
}

pub fn Case.is_sent(self) -> Bool { @sent_on() is not none }

// The days that a fight can be marked as sent on, or none if it can't be marked.
pub fn Case.sending_days(self, today: Date) -> Period? {
  filing = try @stage.filing()
  var last = min(today, @dispute.respond_by)
  if @stage is :settled(_, outcome) { last = min(last, outcome.day) }
  if @is_sent() or last < filing.day { none } else { Period { first: filing.day, last } }
}

pub fn Case.facts(self, account: Account) -> Facts {
  Facts { dispute: @dispute, account, confirmed: @confirmed }
}

pub fn Case.advice(self, account: Account, terms: Terms) -> Advice {
  claim evidence.offers_no_outside_viewing(result.evidence, account.history, @dispute)
  claim evidence.offers_no_outside_viewing(result.evidence, result.evidence.conflicts, @dispute)
  claim if cancellations.had_cancelled(account.history, @dispute) { not result.says_fight() }

  advice.advise(@facts(account), terms)
}

// Take all of the viewing outside the period out of a history, and nothing in the advice changes:
// not a finding, the strength, the chance or the verdict.
pub proof fn outside_viewing_sways_no_advice(
  case: Case,
  account: Account,
  terms: Terms,
  rest: List<Event>,
) {
  require rest == viewings.without_outside_viewing(account.history, case.dispute)

  spec without = Account { ..account, history: rest }
  claim case.advice(account, terms) == case.advice(without, terms)

  evidence.outside_viewing_sways_no_evidence(
    terms.checklist,
    case.facts(account),
    case.facts(without),
  )

  prove (case.facts(account).gap() is none) == (case.facts(without).gap() is none)
}

// The clerk may go against the advice, but can't fight once the bank has stopped listening. This
// and the methods below return false if they change nothing.
pub fn Case.decide(edit self, choice: Choice, account: Account, terms: Terms) -> Bool {
  spec is_in_time = choice == :accept or terms.today <= old @dispute.respond_by
  claim result == (old @stage is :open and is_in_time)
  claim if not result { identical(self, old self) }
  claim if result {
    if choice == :fight { @stage is :contested(_) } else { @stage is :accepted(_) }
  }

  claim if result and @stage.decision() is some(kept) {
    kept.day == terms.today and kept.advice == (old self).advice(account, terms)
  }

  claim if result { not @is_sent() }

  if @stage is not :open { return false }
  if choice == :fight and @dispute.is_late(terms.today) { return false }
  made = Decision { day: terms.today, advice: @advice(account, terms) }
  @stage = if choice == :fight { :contested(made) } else { :accepted(made) }
  @mark = :unsent
  true
}

pub fn Case.mark_sent(edit self, day: Date, today: Date) -> Bool {
  spec is_possible = (old @stage).filing() is some(made)
    and made.day <= day <= today
    and day <= old @dispute.respond_by
    and if old @stage is :settled(_, answer) { day <= answer.day }
  claim result == (is_possible and not (old self).is_sent())
  claim if result { @sent_on() == day and @stage == old @stage } else { identical(self, old self) }

  if not (@sending_days(today)?.has(day) else false) { return false }
  @mark = :sent(day)
  true
}

pub fn Case.take_back_mark(edit self) -> Bool {
  claim result == (old self).is_sent()
  claim not @is_sent() and @stage == old @stage

  if not @is_sent() { return false }
  @mark = :unsent
  true
}

pub fn Case.settle(edit self, outcome: Outcome) -> Bool {
  claim result == (old @stage is :contested(_) and 0 <= outcome.recovered <= @dispute.amount)
  claim if result {
    @stage is :settled(made, kept) and kept == outcome and old @stage == :contested(made)
  }

  claim if not result { identical(self, old self) }
  claim @sent_on() == (old self).sent_on()

  :contested(made) = @stage else return false
  if not (0 <= outcome.recovered <= @dispute.amount) { return false }
  @stage = :settled(made, outcome)
  true
}

// Takes back the last step, unless the case has moved on from the stage that the clerk saw. A
// fight that's marked as sent can't be reopened.
pub fn Case.step_back(edit self, seen: Stage) -> Bool {
  spec has_gone = seen is :contested(_) and (old self).is_sent()
  claim result == (old @stage == seen and seen is not :open and not has_gone)
  claim if result { leads_to(@stage, seen) } else { identical(self, old self) }
  claim @sent_on() == (old self).sent_on()

  if @stage != seen or (seen is :contested(_) and @is_sent()) { return false }
  @stage = match seen {
    :open => return false
    :accepted(_) | :contested(_) => :open
    :settled(made, _) => :contested(made)
  }

  true
}

// Ticks or unticks an item that's checked by hand.
pub fn Case.confirm(edit self, wording: Str, is_so: Bool) -> Bool {
  claim @stage == old @stage

  if @stage is not :open { return false }
  @confirmed.retain(other => other != wording)
  if is_so { @confirmed.push(wording) }
  true
}
