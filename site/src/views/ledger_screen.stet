// Every dispute on one line, with its money under its status.
import browser
import icons { Icon }
import extra/data_table { DataTable, column }
import ../desk
import ../rules/days
import ../rules/entries { Entry }
import ../rules/ledger
import ../rules/money { Usd, dollars }
import ../shelf
import ./labels
import ./money_bar { MoneyBar }

pub view Ledger() {
  live columns = [
    column("customer", "Customer", also_shows: ["dispute"]),
    column("complaint", "Complaint", filter: true),
    column("opened_on", "Opened"),
    column("sent_on", "Sent"),
    column("open", "Open", numeric: true),
    column("accepted", "Accepted", numeric: true),
    column("contested", "Contested", numeric: true),
    column("won", "Won", numeric: true),
    column("lost", "Lost", numeric: true),
    column("fee", "Fee", numeric: true),
  ]
  live rows = desk.cases.map(entries.of)
  live table = data_table.table(@rows, row => row.dispute, @columns, default_sort: "-opened_on")

  fn download() {
    Files.download(File([entries.spreadsheet(@table.matching_rows())], "ledger-{desk.today}.csv"))
  }

  <title>"Ledger · Fight or Accept"</title>
  <main class="flow screen">
    <header><h1>"Ledger"</h1></header>
    <div class="sheet"><MoneyBar/></div>
    <Results/>
    <div class="sheet">
      <DataTable table={@table} label="Disputes" empty="There are no disputes yet.">
        view buttons() {
          <button on.click={download()}><Icon name={icons.download}/>"Download these rows"</button>
        }
        view cell(row, field) {
          if sum_in(row, field) is some(sum) {
            if sum == 0 { <span class="muted">"–"</span> } else { {dollars(sum)} }
          } else if field == "customer" and shelf.find(row.dispute) is some(case) {
            <span>
              <a class="row-link" href={labels.link_to(case)}>{row.customer}</a>" "
              <small class="muted">{row.dispute}</small>
            </span>
          } else if field == "opened_on" {
            {days.long(row.opened_on)}
          } else if field == "sent_on" {
            if row.sent_on is some(day) { {days.long(day)} } else { <span class="muted">"–"</span> }
          } else {
            "{@table.cell_text(row, field)}"
          }
        }
      </DataTable>
    </div>
  </main>
}

fn sum_in(row: Entry, field: Str) -> Usd? {
  match field {
    "open" => row.open
    "accepted" => row.accepted
    "contested" => row.contested
    "won" => row.won
    "lost" => row.lost
    "fee" => row.fee
    else => none
  }
}

// Whether fighting has been paying.
view Results() {
  live settled = desk.cases.filter(case => case.stage is :settled(_, _))
  live waiting = desk.cases.filter(case => case.stage is :contested(_))

  <dl class="stats">
    <div>
      <dt>"Won in full or in part"</dt>
      <dd>"{@settled.count(case => ledger.share(case, :won) > 0)} of {@settled.size}"</dd>
    </div>
    <div><dt>"Fees on finished fights"</dt><dd>{dollars(@settled.sum(ledger.fee_paid))}</dd></div>
    <div><dt>"Won, less those fees"</dt><dd>{dollars(ledger.net_gain(desk.cases))}</dd></div>
    <div>
      <dt>"Fees on fights in progress"</dt><dd>{dollars(@waiting.sum(ledger.fee_paid))}</dd>
    </div>
  </dl>
}
