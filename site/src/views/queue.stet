// The main screen, with the cases down one side and the chosen one beside them.
import icons { Icon }
import router
import time
import widgets/tabs
import ../desk
import ../rules/case { Case }
import ../rules/days
import ../rules/money { dollars }
import ../rules/piles { Pile }
import ../shelf
import ./case_file { CaseFile }
import ./keys { KeyHints }
import ./labels { Tag }
import ./letter
import ./money_bar { MoneyBar }
import ./steps

pub view Queue(pile: Pile, chosen: Str) {
  live listed = piles.list(desk.cases, pile)
  live shown = steps.shown(@listed, chosen)

  <title>"Queue · Fight or Accept"</title>
  <main class="queue" class.has-choice={not chosen.is_empty()}>
    <div class="totals">
      if desk.has_sample {
        <p class="sample">
          "These chargebacks are made up. Read the advice on one, and press Fight or Accept. "
          <a href="/?screen=add">"Use your own"</a>
        </p>
      }
      <MoneyBar/>
    </div>
    <section class="pile" aria-label="Disputes">
      <tabs.Tabs
        id="piles"
        aria-label="Piles"
        items={Pile.all}
        selected={pile}
        on.select={router.push("/?pile={value.name}")}
      >
        view label(tab) {
          "{tab.label} " <small>"{desk.cases.count(case => piles.pile_of(case) == tab)}"</small>
        }
      </tabs.Tabs>
      <tabs.Panel id="piles" class="rows">
        if pile == :to_send {
          <div class="pile-tools">
            <button class="small" disabled={not desk.has_bundle()} on.click={letter.download_all()}>
              <Icon name={icons.download}/>"Download all"
            </button>
          </div>
        }
        if @listed.is_empty() { <p class="empty">{pile.when_empty}</p> }
        <ul id="cases">
          for case in @listed key case.dispute.id row_height 66 {
            <li><Row case={case} is_shown={@shown?.dispute.id == case.dispute.id}/></li>
          }
        </ul>
      </tabs.Panel>
      <KeyHints/>
    </section>
    <div class="chosen">
      <a class="back" href="/?pile={pile.name}">
        <Icon name={icons.arrow_left}/>"Back to the list"
      </a>
      if @shown is some(case) {
        next = steps.neighbor(@listed, case.dispute.id, 1).map(labels.link_to)
        <CaseFile case={case} next={next} key={case.dispute.id}/>
      } else if not chosen.is_empty() {
        <p class="empty">"There's no dispute {chosen} on this desk."</p>
      } else if pile == :open {
        <NothingOpen/>
      }
    </div>
  </main>
}

view NothingOpen() {
  <div class="sheet empty">
    <Icon name={icons.coffee}/>
    <h1>
      if desk.cases.is_empty() { "The desk is empty" } else { "The queue is clear" }
    </h1>
    <p>"Add the chargebacks that have come in, and each will get its evidence and its advice."</p>
    <div class="row">
      <a class="button primary" href="/?screen=add">"Add some disputes"</a>
      if shelf.is_empty {
        <button on.click={desk.load_sample()}>"Show the sample"</button>
      }
    </div>
  </div>
}

view Row(case: Case, is_shown: Bool) {
  dispute = case.dispute
  is_urgent = piles.is_due(case) and time.days_between(desk.today, dispute.respond_by) <= 2

  <a class="case-row" href={labels.link_to(case)} aria-current={if is_shown { "true" }}>
    <strong>{dispute.customer}</strong>
    <span class="amount">{dollars(dispute.amount)}</span>
    <small>
      <span class="complaint">{dispute.complaint.label}</span>" · "
      <span class="when" class.danger={is_urgent}>{when(case)}</span>
    </small>
    <Tag case={case}/>
  </a>
}

fn when(case: Case) -> Text {
  if piles.is_due(case) {
    piles.time_left(case, desk.today)
  } else {
    days.short(piles.day_of(case))
  }
}
