// The steps that the clerk takes on a case, whether by a button or by a key.
import router
import time { Date }
import widgets/dialog
import widgets/toasts
import ../desk
import ../rules/case { Case, Choice }
import ../rules/explanation
import ../rules/money { Usd }
import ../rules/piles { Pile }
import ../shelf

// A case that changes piles stays on show, so a second press can't land on the next customer.
fn stay_on(case: Case) {
  router.replace("/?pile={router.query("pile") else Pile.open.name}&dispute={case.dispute.id}")
}

pub action decide(case: Case, choice: Choice) {
  skip if running

  stay_on(case)
  desk.check_date()
  advice = desk.advice_on(case)
  if choice == :fight and not advice.says_fight() and not case.dispute.is_late(desk.today) {
    detail = explanation.why(advice, case.dispute)
    if not await dialog.confirm(
      "Fight against the advice?",
      detail: detail,
      accept: "Fight anyway",
    ) {
      return
    }
  }

  if not desk.decide(case.dispute.id, choice) {
    toasts.show(
      "Nothing was changed. The dispute has been decided, or its deadline has passed.",
      kind: :warning,
    )
  }
}

pub fn mark_sent(case: Case, day: Date) -> Bool {
  stay_on(case)
  desk.mark_sent(case.dispute.id, day)
}

pub fn take_back_mark(case: Case) {
  stay_on(case)
  desk.take_back_mark(case.dispute.id)
}

pub fn settle(case: Case, recovered: Usd) {
  stay_on(case)
  desk.settle(case.dispute.id, recovered)
}

pub action step_back(case: Case) {
  skip if running

  stay_on(case)
  desk.check_date()
  seen_on = desk.today
  if case.stage is :contested(_) {
    is_late = case.dispute.is_late(seen_on)
    detail = "Its statement will be thrown away."
      + if is_late { " The deadline has passed, so you couldn't fight it again." } else { "" }
    if not await dialog.confirm("Reopen this dispute?", detail: detail, accept: "Reopen it") {
      return
    }
  }

  if not desk.step_back(case.dispute.id, case.stage, seen_on) {
    toasts.show(
      "Nothing was changed. The dispute has moved on, or its deadline has just passed.",
      kind: :warning,
    )
  }
}

// Until one is chosen, it's the first in the list.
pub fn shown(listed: [Case], chosen: Str) -> Case? {
  if chosen.is_empty() { listed.first() } else { shelf.find(chosen) }
}

// The case that's `offset` places along in the list, or the first if this one has left it.
pub fn neighbor(listed: [Case], id: Str, offset: Int) -> Case? {
  at = listed.find_where(case => case.dispute.id == id) else return listed.first()
  listed.get(at + offset)
}

pub action delete(case: Case) {
  skip if running

  stay_on(case)
  detail = "This is for a dispute that was entered by mistake. To give up on a real one, accept it."
  if await dialog.confirm(
    "Delete {case.dispute.id}?",
    detail: detail,
    accept: "Delete it",
    is_destructive: true,
  ) {
    if desk.delete(case.dispute.id) {
      router.replace("/")
    } else {
      toasts.show("Nothing was deleted. The dispute is no longer open.", kind: :warning)
    }
  }
}
