// One dispute, beside its account's history.
import widgets/tabs
import ../desk
import ../rules/case { Case }
import ../rules/days
import ../rules/dispute { Dispute }
import ../rules/evidence { Evidence }
import ../rules/history { Event }
import ../rules/money { dollars }
import ../rules/statement
import ../shelf
import ./account_history { AccountHistory }
import ./chart { Chart }
import ./findings { Findings }
import ./letter { Letter }
import ./progress { Progress }
import ./steps
import ./verdict { Verdict }

table Part  | label: Str {
  statement | "Statement"
  workings  | "Evidence and history"
}

pub view CaseFile(case: Case, next: Href?) {
  live advice = desk.advice_on(case)
  live history = shelf.history_of(case.dispute.account)
  var part = Part.statement

  <article class="case-file" aria-label="Dispute {case.dispute.id}">
    <Heading dispute={case.dispute}/>
    if case.stage.decision() is some(decision) {
      <Progress case={case} decision={decision} next={next}/>
    } else {
      <Verdict case={case} advice={@advice}/>
    }
    if statement.of(case) is some(filed) {
      <tabs.Tabs
        id="parts"
        aria-label="Parts of the case"
        items={Part.all}
        selected={@part}
        on.select={@part = value}
      >
        view label(tab) { {tab.label} }
      </tabs.Tabs>
      <tabs.Panel id="parts" class="part">
        match @part {
          :statement => <Letter case={case} statement={filed}/>
          :workings => <Workings case={case} evidence={@advice.evidence} history={@history}/>
        }
      </tabs.Panel>
    } else {
      <Workings case={case} evidence={@advice.evidence} history={@history}/>
    }
    if case.stage is :open and not case.dispute.is_sample {
      <footer>
        <button class="ghost small" on.click={steps.delete(case)}>"Delete this dispute"</button>
      </footer>
    }
  </article>
}

view Workings(case: Case, evidence: Evidence, history: [Event]) {
  var pointed = List<Event>()

  <Chart dispute={case.dispute} history={history} pointed={@pointed}/>
  <div class="sides">
    <Findings case={case} evidence={evidence} on.point={@pointed = value}/>
    <AccountHistory dispute={case.dispute} history={history}/>
  </div>
}

view Heading(dispute: Dispute) {
  <header>
    <div>
      <h1>{dispute.customer}</h1>
      <p class="complaint">"“{dispute.complaint.words}”"</p>
    </div>
    <p class="amount">{dollars(dispute.amount)}</p>
    <dl class="particulars">
      <div><dt>"Dispute"</dt><dd>{dispute.id}</dd></div>
      <div><dt>"Account"</dt><dd>{dispute.account}</dd></div>
      <div><dt>"Charged"</dt><dd>{days.long(dispute.charged_on)}</dd></div>
      <div><dt>"For"</dt><dd>{dispute.period.text()}</dd></div>
      <div><dt>"Respond by"</dt><dd>{days.long(dispute.respond_by)}</dd></div>
    </dl>
  </header>
}
