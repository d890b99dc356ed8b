// One dispute, beside its account's history.
import ../desk
import ../rules/case { Case }
import ../rules/days
import ../rules/dispute { Dispute }
import ../rules/history { Event }
import ../rules/money { dollars }
import ./account_history { AccountHistory }
import ./chart { Chart }
import ./findings { Findings }
import ./progress { Progress }
import ./verdict { Verdict }

pub view CaseFile(case: Case, next: Href?) {
  live advice = desk.advice_on(case)
  live history = desk.history_of(case.dispute.account)
  var pointed = List<Event>()

  <article class="case-file" aria-label="Dispute {case.dispute.id}">
    <Heading dispute={case.dispute}/>
    if case.stage.decision() is some(decision) {
      <Progress case={case} decision={decision} history={@history} next={next}/>
    } else {
      <Verdict case={case} advice={@advice} history={@history}/>
    }
    <Chart dispute={case.dispute} history={@history} pointed={@pointed}/>
    <div class="sides">
      <Findings case={case} evidence={@advice.evidence} on.point={@pointed = value}/>
      <AccountHistory dispute={case.dispute} history={@history}/>
    </div>
  </article>
}

view Heading(dispute: Dispute) {
  <header>
    <div>
      <h1>{dispute.customer}</h1>
      <p class="complaint">"“{dispute.complaint.words}”"</p>
    </div>
    <p class="amount">{dollars(dispute.amount)}</p>
    <dl class="particulars">
      <div><dt>"Dispute"</dt><dd>{dispute.id}</dd></div>
      <div><dt>"Account"</dt><dd>{dispute.account}</dd></div>
      <div><dt>"Charged"</dt><dd>{days.long(dispute.charged_on)}</dd></div>
      <div><dt>"For"</dt><dd>{dispute.period.text()}</dd></div>
      <div><dt>"Respond by"</dt><dd>{days.long(dispute.respond_by)}</dd></div>
    </dl>
  </header>
}
