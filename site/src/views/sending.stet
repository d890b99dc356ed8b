// The mark that says when a fight's statement went to the bank.
import time { Date }
import widgets/dialog
import ../desk
import ../rules/case { Case }
import ../rules/days { Period, long }
import ./steps

pub view Sending(case: Case, has_warning: Bool) {
  var is_marking = false
  live allowed = if has_warning { none } else { case.sending_days(desk.today) }

  fn ask() {
    desk.check_date()
    @is_marking = true
  }

  // The question mustn't come back by itself if another tab marks the fight and then unmarks it.
  task drop_question {
    run while @allowed is none

    @is_marking = false
  }

  <div class="next-step sending" role="group" aria-label="Sending">
    if case.sent_on() is some(day) {
      <span>"Sent on {long(day)}."</span>
      <button class="small" on.click={steps.take_back_mark(case)}>"Take back the mark"</button>
    } else {
      <span>
        if has_warning {
          "It can't be marked while it has a warning."
        } else {
          "If the statement has gone, record it here."
        }
      </span>
      <button class="small" disabled={@allowed is none} on.click={ask()}>"Mark as sent"</button>
    }
  </div>
  if @is_marking and @allowed is some(allowed) {
    <DaySent case={case} allowed={allowed} on.close={@is_marking = false}/>
  }
}

view DaySent(case: Case, allowed: Period, on.close) {
  var day: Date? = allowed.last
  var is_refused = false

  fn save() {
    if @day is some(chosen) and steps.mark_sent(case, chosen) {
      on.close()
    } else {
      @is_refused = true
    }
  }

  <dialog.Dialog aria-label="When did the statement go?" on.close={on.close()}>
    <h2>"When did the statement go?"</h2>
    <form novalidate on.submit={save()}>
      <label>
        "Day sent"
        <input type="date" autofocus min="{allowed.first}" max="{allowed.last}" value={edit @day}/>
      </label>
      if @is_refused {
        <p class="alert danger" role="alert">
          if allowed.first == allowed.last {
            "It can only be {long(allowed.last)}."
          } else {
            "Enter a day from {allowed.text()}."
          }
        </p>
      }
      <footer>
        <button type="button" on.click={on.close()}>"Cancel"</button>
        <button class="primary">"Mark it"</button>
      </footer>
    </form>
  </dialog.Dialog>
}
