import ../desk
import ../rules/ledger { Status }
import ../rules/money { dollars }

// Every disputed cent, in one bar.
pub view MoneyBar() {
  live totals = Status.all.map(status => (status, ledger.total(desk.cases, status)))

  <section class="money" aria-label="Disputed money">
    <dl>
      <div class="all"><dt>"Disputed"</dt><dd>{dollars(ledger.disputed(desk.cases))}</dd></div>
      for (status, sum) in @totals key status {
        <div data-status={status.name}><dt>{status.label}</dt><dd>{dollars(sum)}</dd></div>
      }
    </dl>
    <div class="bar" aria-hidden="true">
      for (status, sum) in @totals if sum > 0 key status {
        <span data-status={status.name} style.flex-grow={sum.units}></span>
      }
    </div>
  </section>
}
