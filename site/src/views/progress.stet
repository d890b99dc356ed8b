// What has become of a case that was decided, and what can be done with it next.
import icons { Icon }
import widgets/dialog
import ../desk
import ../rules/case { Case, Decision }
import ../rules/days { long }
import ../rules/explanation
import ../rules/money { Usd, dollars }
import ./labels
import ./sending { Sending }
import ./steps

pub view Progress(case: Case, decision: Decision, next: Href?) {
  live warning = desk.warning_on(case)
  live has_warning = @warning is not none
  (label, tone) = labels.standing(case)

  <section class="progress" aria-label="Progress" data-status={tone} tabindex="-1">
    <h2 class="stamp" key={label}>{label}</h2>
    <div class="story">
      <p role="status">{explanation.progress(case, @has_warning, desk.today)}</p>
      <p class="muted">
        "The advice on {long(decision.day)} was {decision.advice.verdict().summary}. "
        if case.stage is :contested(_) and case.is_sent() {
          "It can't be reopened while it's marked as sent."
        } else {
          <button class="link" on.click={steps.step_back(case)}>
            if case.stage is :settled(_, _) { "Take back the outcome" } else { "Reopen" }
          </button>
        }
      </p>
    </div>
    if next is some(address) {
      <a class="button primary" href={address}>"Next dispute"<Icon name={icons.arrow_right}/></a>
    }
    if case.stage is not :accepted(_) { <Sending case={case} has_warning={@has_warning}/> }
    if case.stage is :contested(_) { <BankAnswer case={case}/> }
  </section>
  if @warning is some(warning) {
    <p class="alert danger" role="alert">
      "{explanation.warning(warning)} "
      if case.is_sent() {
        "The statement has already gone."
      } else {
        "Reopen the dispute to decide it afresh."
      }
    </p>
  }
}

view BankAnswer(case: Case) {
  var is_splitting = false

  <div class="next-step" role="group" aria-label="The bank's answer">
    "When the bank answers, record it here."
    <button class="small" on.click={steps.settle(case, case.dispute.amount)}>"We won"</button>
    <button class="small" on.click={@is_splitting = true}>"We won a part"</button>
    <button class="small" on.click={steps.settle(case, 0)}>"We lost"</button>
  </div>
  if @is_splitting { <PartWon case={case} on.close={@is_splitting = false}/> }
}

view PartWon(case: Case, on.close) {
  var recovered: Usd? = none
  var is_refused = false

  fn save() {
    if @recovered is some(sum) and 0 < sum < case.dispute.amount {
      steps.settle(case, sum)
    } else {
      @is_refused = true
    }
  }

  <dialog.Dialog aria-label="A win in part" on.close={on.close()}>
    <h2>"A win in part"</h2>
    <form on.submit={save()}>
      <label>
        "Dollars that came back" <input inputmode="decimal" autofocus value={edit @recovered}/>
      </label>
      if @is_refused {
        <p class="alert danger" role="alert">
          "Enter more than $0.00 and less than {dollars(case.dispute.amount)}."
        </p>
      }
      <footer>
        <button type="button" on.click={on.close()}>"Cancel"</button>
        <button class="primary">"Record it"</button>
      </footer>
    </form>
  </dialog.Dialog>
}
