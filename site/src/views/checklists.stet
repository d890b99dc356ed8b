// Where the clerk says what it takes to answer each complaint, and what a fight costs.
import router
import widgets/tabs
import ../desk
import ../rules/advice { FeeAmount }
import ../rules/dispute { Complaint }
import ../rules/evidence { Strength }
import ../rules/money { dollars }
import ../rules/odds
import ../rules/piles
import ./checklist_editor { ChecklistEditor }
import ./labels { Tag }

pub view Checklists(complaint: Complaint) {
  <title>"Checklists · Fight or Accept"</title>
  <main class="flow screen">
    <header>
      <hgroup>
        <h1>"Checklists"</h1>
        <p>"Changes apply to open disputes at once, and leave earlier statements alone."</p>
      </hgroup>
    </header>
    <tabs.Tabs
      id="complaints"
      aria-label="Complaints"
      items={Complaint.all}
      selected={complaint}
      on.select={router.replace("/?screen=checklists&complaint={value.name}")}
    >
      view label(tab) { {tab.label} }
    </tabs.Tabs>
    <tabs.Panel id="complaints" class="layout">
      <ChecklistEditor complaint={complaint} key={complaint}/>
      <div class="aside">
        <Affected complaint={complaint}/>
        <Chances complaint={complaint}/>
      </div>
    </tabs.Panel>
    <Terms/>
  </main>
}

view Affected(complaint: Complaint) {
  live open = piles.list(desk.cases, :open).filter(case => case.dispute.complaint == complaint)

  <section class="affected">
    <header class="part-heading"><h2>"Open disputes"</h2></header>
    if @open.is_empty() { <p class="muted">"None has this complaint."</p> }
    <ul>
      for case in @open key case.dispute.id {
        <li>
          <a href={labels.link_to(case)}>{case.dispute.customer}</a>
          <small>
            "{dollars(case.dispute.amount)} · {desk.advice_on(case).evidence.strength.label}"
          </small>
          <Tag case={case}/>
        </li>
      }
    </ul>
  </section>
}

view Chances(complaint: Complaint) {
  <section class="chances">
    <header class="part-heading"><h2>"Chance of winning"</h2></header>
    <ul>
      for strength in Strength.all.reversed() {
        tally = desk.tallies[complaint][Int(strength)]
        chance = odds.chance(strength, desk.tallies[complaint])
        <li>
          <span>"{strength.label} evidence"</span>
          <small>
            if tally.fights == 0 {
              "An estimate"
            } else {
              "{strength.estimate}% before {tally.fights.with_noun("outcome", "outcomes")}"
            }
          </small>
          <strong>"{chance}%"</strong>
          <span class="track" aria-hidden="true"><span style.width="{chance}%"></span></span>
        </li>
      }
    </ul>
    <p class="hint">
      "Each figure starts as a guess that counts for {odds.estimate_weight} fights, and moves with the outcomes of the fights that you send. None can pass the one above it."
    </p>
  </section>
}

view Terms() {
  fee = desk.policy.fee

  <div class="sheet terms">
    <header class="part-heading"><h2>"For every dispute"</h2></header>
    <label>
      "Fee for a fight, in dollars"
      <input inputmode="decimal" value={fee.amount} on.change={desk.set_fee_amount(value)}/>
    </label>
    <label>
      "Your company's name, for statements"
      <input value={desk.policy.merchant} on.input={desk.set_merchant(value)}/>
    </label>
    <label>
      <input
        type="checkbox"
        checked={fee.is_returned_on_win}
        on.change={desk.set_fee_returned(checked)}
      />
      "The fee comes back after a win in full"
    </label>
  </div>
}
