// The page's state, which is kept in the browser. Every change to it goes through this file.
import locale
import storage
import time { Date }
import ./rules/advice { Advice, FeeAmount, Terms }
import ./rules/answers { Review }
import ./rules/backup { Backup }
import ./rules/bundle { Bundle }
import ./rules/cancellations
import ./rules/case { Case, Choice, Outcome, Stage, leads_to }
import ./rules/checklist { Item }
import ./rules/dispute { Complaint, Dispute }
import ./rules/evidence
import ./rules/facts { Account, Facts }
import ./rules/hindsight { Warning }
import ./rules/history { Event }
import ./rules/intake { Batch }
import ./rules/ledger
import ./rules/money { Usd }
import ./rules/policy { Policy }
import ./rules/reference
import ./rules/sample
import ./shelf { find, history_of, saved_under }

live saved_policy = storage.slot("policy", Policy {})
live has_visited = storage.slot("has-visited", false)

pub var today = local_day()
pub live cases = shelf.cases
pub live has_sample = @cases.any(case => case.dispute.is_sample)

pub live own_disputes = Map.of(
  @cases.filter(case => not case.dispute.is_sample),
  case => (copy case.dispute.id, copy case.dispute),
)

pub live policy = @saved_policy.value
pub live is_policy_unreadable = @saved_policy.is_unreadable

pub live tallies =
  Map.of(Complaint.all, complaint => (complaint, ledger.tallies(@cases, complaint)))

live disputes_by_account =
  reference.grouped(@cases.map(case => case.dispute), dispute => copy dispute.account)

fn local_day() -> Date { locale.local_date(Clock.now()) else time.date(Clock.now()) }

pub fn check_date() { @today = local_day() }

// A tab may be left open overnight, while deadlines pass.
task follow_the_date {
  loop {
    await sleep(5m)
    check_date()
  }
}

task welcome {
  run while not shelf.is_loading

  if @has_visited.value { return }
  load_sample()
  @has_visited.set(true)
}

fn account_of(dispute: Dispute) -> Account {
  Account {
    history: history_of(dispute.account),
    may_be_incomplete: shelf.may_be_incomplete(dispute.account),
    disputes: @disputes_by_account.get(reference.folded(dispute.account)) else [],
  }
}

fn terms_for(dispute: Dispute) -> Terms {
  Terms {
    checklist: @policy.checklist(dispute.complaint),
    fee: @policy.fee,
    tallies: @tallies[dispute.complaint],
    today: @today,
  }
}

// The advice keeps these rules by the history that's saved for this dispute's own account.
spec fn heeds_saved_history(given: Advice, dispute: Dispute) -> Bool {
  last history_of(dispute.account) returned events
    // It offers no viewing from outside the period.
    and evidence.offers_no_outside_viewing(given.evidence, events, dispute)
    // It's never to fight a charge that a cancellation counts against.
    and not (given.says_fight() and cancellations.had_cancelled(events, dispute))
    // It's only to fight if there is a history, and all of it could be read.
    and if given.says_fight() {
      not events.is_empty() and last shelf.may_be_incomplete(dispute.account) returned false
    }
}

// For a case that has been decided, this is the advice as it stood on that day.
pub fn advice_on(case: Case) -> Advice {
  claim if case.stage is :open { heeds_saved_history(result, case.dispute) }

  case.stage.decision()?.advice else case.advice(account_of(case.dispute), terms_for(case.dispute))
}

pub fn facts_on(case: Case) -> Facts { case.facts(account_of(case.dispute)) }

pub fn warning_on(case: Case) -> Warning? { hindsight.warning(case, facts_on(case)) }

pub fn todays_bundle() -> Bundle {
  claim every case in result.cases { warning_on(case) returned none }
  claim every case in result.cases {
    last local_day() returned day and day <= case.dispute.respond_by
  }

  check_date()
  bundle.of(@cases, @today, case => warning_on(case) is not none)
}

pub fn has_bundle() -> Bool {
  bundle.has_any(@cases, @today, case => warning_on(case) is not none)
}

// The sample only ever goes on an empty desk.
pub fn load_sample() {
  claim before shelf.save_case(_) { shelf.is_empty returned true }

  if not shelf.is_empty { return }
  for (case, events) in sample.desk(@today) {
    add_records(case.dispute.account, events)
    shelf.save_case(case)
  }
}

// Returns whether the case took the change.
fn change_case(id: Str, change: fn(edit Case) -> Bool) -> Bool {
  var case = find(id) else return false
  if not change(edit case) { return false }
  shelf.save_case(case)
  true
}

pub fn confirm(id: Str, wording: Str, is_so: Bool) {
  claim before shelf.save_case(now) {
    last find(id) returned some(was)
      and now.dispute == was.dispute
      and now.stage == was.stage
      and now.sent_on() == was.sent_on()
  }

  _ = change_case(id, (edit case) => case.confirm(wording, is_so))
}

pub fn decide(id: Str, choice: Choice) -> Bool {
  claim before shelf.save_case(now) {
    last find(id) returned some(was)
      and now.dispute == was.dispute
      and was.stage is :open
      and if choice == :fight { now.stage is :contested(_) } else { now.stage is :accepted(_) }
      and not now.is_sent()
  }

  claim before shelf.save_case(now) {
    now.stage.decision() is some(made) and heeds_saved_history(made.advice, now.dispute)
  }

  check_date()
  change_case(
    id,
    (edit case) => case.decide(choice, account_of(case.dispute), terms_for(case.dispute)),
  )
}

// Returns false if nothing was changed.
pub fn mark_sent(id: Str, day: Date) -> Bool {
  claim before shelf.save_case(now) {
    last find(id) returned some(was)
      and last warning_on(was) returned none
      and now.dispute == was.dispute
      and now.stage == was.stage
      and not was.is_sent()
      and now.sent_on() == day
  }

  check_date()
  change_case(id, (edit case) => warning_on(case) is none and case.mark_sent(day, @today))
}

pub fn take_back_mark(id: Str) {
  claim before shelf.save_case(now) {
    last find(id) returned some(was)
      and now.dispute == was.dispute
      and now.stage == was.stage
      and not now.is_sent()
  }

  _ = change_case(id, (edit case) => case.take_back_mark())
}

pub fn settle(id: Str, recovered: Usd) {
  claim before shelf.save_case(now) {
    last find(id) returned some(was)
      and now.dispute == was.dispute
      and leads_to(was.stage, now.stage)
      and now.stage is :settled(_, answer)
      and answer.recovered == recovered
      and now.sent_on() == was.sent_on()
  }

  check_date()
  outcome = Outcome { day: @today, recovered }
  _ = change_case(id, (edit case) => case.settle(outcome))
}

// The clerk saw the case at this stage, on this day. Returns false if nothing was changed.
pub fn step_back(id: Str, seen: Stage, seen_on: Date) -> Bool {
  // A fight that couldn't be begun again is only given up by a clerk who saw that it was late.
  claim before shelf.save_case(now) {
    if seen is :contested(_) and seen_on <= now.dispute.respond_by {
      last local_day() returned day and day <= now.dispute.respond_by
    }
  }

  claim before shelf.save_case(now) {
    last find(id) returned some(was)
      and now.dispute == was.dispute
      and was.stage == seen
      and leads_to(now.stage, seen)
      and now.sent_on() == was.sent_on()
  }

  check_date()
  change_case(id, (edit case) => {
    has_become_late = case.dispute.is_late(@today) and not case.dispute.is_late(seen_on)
    not (seen is :contested(_) and has_become_late) and case.step_back(seen)
  })
}

pub fn set_checklist(complaint: Complaint, items: List<Item>) {
  @saved_policy.change(it => it.edited[complaint] = copy items)
}

pub fn set_fee_amount(amount: FeeAmount) { @saved_policy.change(it => it.fee.amount = amount) }

pub fn set_fee_returned(is_so: Bool) {
  @saved_policy.change(it => it.fee.is_returned_on_win = is_so)
}

pub fn set_merchant(name: Str) { @saved_policy.change(it => it.merchant = name) }

fn clear_sample() {
  for case in @cases.filter(case => case.dispute.is_sample) { remove_sample(case) }
}

fn remove_sample(case: Case) {
  proved require case.dispute.is_sample

  shelf.remove_history(case.dispute.account)
  shelf.remove_case(case.dispute.id)
}

// Adds all that a batch has, or none of it if it has a problem. It's never mixed with the sample.
pub fn add(batch: Batch) {
  claim if batch.problems.is_empty() {
    add_answers(batch) called and add_disputes(batch) called and add_histories(batch) called
  }

  if not batch.problems.is_empty() { return }

  // The answers go first, so that they meet the same desk as they did in the preview.
  add_answers(batch)
  clear_sample()
  add_disputes(batch)
  add_histories(batch)
}

pub fn review(batch: Batch) -> Review {
  answers.review(batch.replies, shelf.cases_by_id, batch.disputes, shelf.unreadable_cases)
}

// An imported answer moves only contested money, and never replaces an answer or a mark.
fn add_answers(batch: Batch) {
  proved require batch.problems.is_empty()
  claim before shelf.save_case(now) {
    last find(_) returned some(was)
      and now.dispute == was.dispute
      and not was.dispute.is_sample
      and was.stage is :contested(_)
      and leads_to(was.stage, now.stage)
      and now.sent_on() == was.sent_on()
  }

  for id, given in review(batch).answers {
    _ = change_case(id, (edit case) => answers.record(edit case, given.reply))
  }
}

// A new dispute never replaces a case, even one that can't be read.
fn add_disputes(batch: Batch) {
  claim before shelf.save_case(now) {
    last find(now.dispute.id) returned none
      and last shelf.unreadable_cases returned ids
      and not ids.has(now.dispute.id)
      and now.stage is :open
  }

  claim every _, dispute in batch.disputes {
    find(dispute.id) returned some(_)
      or (last shelf.unreadable_cases returned ids and ids.has(dispute.id))
      or shelf.save_case(Case(dispute)) called
  }

  unreadable = copy shelf.unreadable_cases
  for _, dispute in batch.disputes {
    if find(dispute.id) is none and not unreadable.has(dispute.id) {
      shelf.save_case(Case(dispute))
    }
  }
}

// A history that can't be read may have a cancellation, so it's never written over.
spec fn was_found_readable(account: Str) -> Bool {
  any shelf.unreadable_accounts returned ids { not reference.is_among(account, ids) }
}

spec fn was_found_unreadable(account: Str) -> Bool {
  any shelf.unreadable_accounts returned ids { reference.is_among(account, ids) }
}

fn add_histories(batch: Batch) {
  claim before add_records(account, _) { was_found_readable(account) }
  claim every account, events in batch.histories {
    add_records(account, events) called or was_found_unreadable(account)
  }

  // Asking between the writes would be slow, as shelf.stet explains.
  var readable = Set<Text>()
  for account, _ in batch.histories {
    invariant every other in readable { was_found_readable(other) }
    invariant every other, _ in batch.histories {
      _rest.has(other) or readable.has(other) or was_found_unreadable(other)
    }

    if not shelf.is_unreadable(account) { readable.add(account) }
  }

  for account, events in batch.histories {
    if readable.has(account) { add_records(account, events) }
  }
}

pub type Addition = added | on_record_already | history_unreadable

pub fn add_record(account: Str, event: Event) -> Addition {
  claim before add_records(id, _) { was_found_readable(id) }
  claim add_records(account, [event]) called
    or was_found_unreadable(account)
    or (last history_of(account) returned was and history.includes(was, event))
  claim (result == :history_unreadable) == was_found_unreadable(account)

  if shelf.is_unreadable(account) { return :history_unreadable }
  if history.includes(history_of(account), event) { return :on_record_already }
  add_records(account, [event])
  :added
}

// Adds to the part of a history that has this spelling.
fn add_records(account: Str, events: [Event]) {
  // What's saved has every record that the part had, these, and no others.
  claim before shelf.save_history(id, now) {
    id == account
      and last saved_under(account) returned was
      and every event: Event { now.has(event) == (was.has(event) or events.has(event)) }
  }

  claim shelf.save_history called
    or (last saved_under(account) returned was and every event in events { was.has(event) })

  var longer = saved_under(account), has_grown = false
  spec was = longer
  for at, event in events {
    invariant every other: Event {
      longer.has(other) == (was.has(other) or events[..at].has(other))
    }

    if history.record(edit longer, event) { has_grown = true }
  }

  if has_grown { shelf.save_history(account, longer) }
}

pub fn remove_record(account: Str, event: Event) {
  // That record goes, however it's spelled, and every other stays.
  claim before shelf.save_history(id, now) {
    last shelf.spellings_of(account) returned ids
      and ids.has(id)
      and last saved_under(id) returned was
      and every other: Event {
        now.has(other) == (was.has(other) and not other.is_same(event))
      }
  }

  for spelling in shelf.spellings_of(account) {
    events = saved_under(spelling)
    if history.includes(events, event) {
      shelf.save_history(spelling, events.filter(other => not other.is_same(event)))
    }
  }
}

// This is for a dispute that was entered by mistake, so it has to be open. Its history stays, since
// another dispute may need that. Returns false if nothing was deleted.
pub fn delete(id: Str) -> Bool {
  claim before shelf.remove_case(gone) {
    gone == id and last find(id) returned some(found) and found.stage is :open
  }

  claim result == (shelf.remove_case called)

  case = find(id) else return false
  if case.stage is not :open or case.dispute.is_sample { return false }
  shelf.remove_case(id)
  true
}

pub fn backup() -> Backup {
  Backup { cases: @cases, histories: shelf.histories(), policy: @policy }
}

pub fn restore(saved: Backup) {
  claim every case in saved.cases { shelf.save_case(case) called }
  claim every account, events in saved.histories { add_records(account, events) called }

  shelf.clear()
  for case in saved.cases { shelf.save_case(case) }
  for account, events in saved.histories { add_records(account, events) }
  @saved_policy.set(saved.policy)
}

pub fn empty() { shelf.clear() }
