// Takes CSV files, and says what's in them before anything is added.
import browser
import icons { Icon }
import router
import uploads
import widgets/toasts
import ../desk
import ../rules/dispute { Complaint }
import ../rules/examples
import ../rules/intake { Batch, Upload }
import ../rules/money { dollars }
import ../rules/reading { EventType }
import ../shelf

const problems_shown = 8

fn batch_of(files: [Upload]) -> Batch {
  intake.read(files, desk.own_disputes, desk.today)
    .sparing(shelf.unreadable_cases, shelf.unreadable_accounts)
}

pub view Importing() {
  var files = List<Upload>()
  live batch = batch_of(@files)

  action open(file: File) {
    queue if running

    chosen = Upload { name: Files.name(file), text: await Files.read_text(file) }
    if intake.choose(edit @files, chosen, other => not batch_of([other]).problems.is_empty()) {
      toasts.show("{chosen.name} took the place of the earlier file of that name.")
    }
  }

  fn add() {
    desk.add(@batch)
    toasts.show("The files were imported.", kind: :success)
    router.push("/")
  }

  <section class="sheet importing">
    <header class="part-heading"><h2>"From files"</h2></header>
    <uploads.DropZone class="empty" on.files={for file in value { open(file) }}>
      <Icon name={icons.file_up}/>
      <p>"Drop CSV files of disputes, of account history, or both."</p>
      <uploads.FileButton accept=".csv,text/csv" on.files={for file in value { open(file) }}>
        "Choose files"
      </uploads.FileButton>
    </uploads.DropZone>
    for at, file in @files key at {
      <div class="row file">
        <Icon name={icons.file_text}/>{file.name}
        <button
          class="ghost small end"
          aria-label="Leave out {file.name}"
          on.click={@files.retain(other => other != file)}
        >
          "Leave out"
        </button>
      </div>
    }
    if not @files.is_empty() { <Preview batch={@batch} on.add={add()}/> }
    <Columns/>
  </section>
}

view Preview(batch: Batch, on.add) {
  (disputes, problems) = (batch.disputes.values(), batch.problems)

  if problems.is_empty() {
    <p class="summary" role="status">
      "{disputes.size.with_noun("new dispute", "new disputes")} for {dollars(disputes.sum(it => it.amount))}, and {batch.record_count().with_noun("record", "records")} of history."
      if batch.repeats > 0 {
        " {batch.repeats.with_noun("repeated dispute", "repeated disputes")} will be skipped."
      }
    </p>
    <button
      class="primary"
      disabled={disputes.is_empty() and batch.histories.is_empty()}
      on.click={on.add()}
    >
      "Import"
    </button>
  } else {
    <div class="alert danger" role="alert">
      <div>
        <strong>"Nothing can be imported until this is mended."</strong>
        <ul class="problems">
          for at, problem in problems[..min(problems.size, problems_shown)] key at {
            <li>{problem}</li>
          }
          if problems.size > problems_shown {
            <li>"And {problems.size - problems_shown} more."</li>
          }
        </ul>
      </div>
    </div>
  }
}

view Columns() {
  <details>
    <summary>"What goes in the files"</summary>
    <p>
      "Dates are written as 2027-01-31. Rows that are on the desk already are skipped, so exports may overlap."
    </p>
    <p>
      <strong>"Disputes"</strong>
      " have the columns {reading.dispute_columns.map(column => column.name).join(", ")}. "
      "The complaint is one of {Complaint.all.map(complaint => complaint.name).join(", ")}."
    </p>
    <p>
      <strong>"History"</strong>
      " has the columns account, date and event, and these for each event:"
    </p>
    <ul>
      for event_type in EventType.all {
        names = event_type.columns().map(column => column.name)
        <li>
          <code>{event_type.name}</code>
          " {if names.is_empty() { "no others" } else { names.join(", ") }}"
        </li>
      }
    </ul>
  </details>
  <p class="hint">
    "Download an example: "
    <button
      class="link"
      on.click={Files.download(File([examples.disputes(desk.today)], "disputes.csv"))}
    >
      "disputes.csv"
    </button>
    " and "
    <button
      class="link"
      on.click={Files.download(File([examples.history(desk.today)], "history.csv"))}
    >
      "history.csv"
    </button>
  </p>
}
