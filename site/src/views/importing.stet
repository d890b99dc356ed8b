// Takes CSV files, and says what's in them before anything is added.
import browser
import icons { Icon }
import router
import uploads
import widgets/toasts
import ../desk
import ../rules/answers { Review }
import ../rules/dispute { Complaint }
import ../rules/examples
import ../rules/intake { Batch, Upload }
import ../rules/money { dollars }
import ../rules/reading { EventType }
import ../shelf

const problems_shown = 8

fn batch_of(files: [Upload]) -> Batch {
  intake.read(files, desk.own_disputes, desk.today)
    .sparing(shelf.unreadable_cases, shelf.unreadable_accounts)
}

pub view Importing() {
  var files = List<Upload>()
  live batch = batch_of(@files)

  action open(file: File) {
    queue if running

    chosen = Upload { name: Files.name(file), text: await Files.read_text(file) }
    if intake.choose(edit @files, chosen, other => not batch_of([other]).problems.is_empty()) {
      toasts.show("{chosen.name} took the place of the earlier file of that name.")
    }
  }

  fn add() {
    desk.add(@batch)
    toasts.show("The files were imported.", kind: :success)
    router.push("/")
  }

  <section class="sheet importing" tabindex="-1">
    <header class="part-heading"><h2>"From files"</h2></header>
    <uploads.DropZone class="empty" on.files={for file in value { open(file) }}>
      <Icon name={icons.file_up}/>
      <p>"Drop CSV files of disputes, of account history or of the banks' answers."</p>
      <uploads.FileButton accept=".csv,text/csv" on.files={for file in value { open(file) }}>
        "Choose files"
      </uploads.FileButton>
    </uploads.DropZone>
    // A button has to go with its file, or a double click's second half would reach the next one.
    for file in @files key file {
      <div class="row file">
        <Icon name={icons.file_text}/>{file.name}
        <button
          class="ghost small end"
          aria-label="Leave out {file.name}"
          on.click={@files.retain(other => other != file)}
        >
          "Leave out"
        </button>
      </div>
    }
    if not @files.is_empty() { <Preview batch={@batch} on.add={add()}/> }
    <Columns/>
  </section>
}

view Preview(batch: Batch, on.add) {
  live review = desk.review(batch)
  (disputes, problems) = (batch.disputes.values(), batch.problems)
  adds_nothing = disputes.is_empty() and batch.histories.is_empty()

  if problems.is_empty() {
    if batch.replies.is_empty() or not adds_nothing or batch.repeats > 0 {
      <p class="summary" role="status">
        "{disputes.size.with_noun("new dispute", "new disputes")} for {dollars(disputes.sum(it => it.amount))}, and {batch.record_count().with_noun("record", "records")} of history."
        if batch.repeats > 0 {
          " {batch.repeats.with_noun("repeated dispute", "repeated disputes")} will be skipped."
        }
      </p>
    }
    if not batch.replies.is_empty() { <Answers review={@review}/> }
    <button
      class="primary"
      disabled={adds_nothing and @review.answers.is_empty()}
      on.click={on.add()}
    >
      "Import"
    </button>
  } else {
    <div class="alert danger" role="alert">
      <div>
        <strong>"Nothing can be imported until this is mended."</strong>
        <ul class="problems">
          for at, problem in problems[..min(problems.size, problems_shown)] key at {
            <li>{problem}</li>
          }
          if problems.size > problems_shown {
            <li>"And {problems.size - problems_shown} more."</li>
          }
        </ul>
      </div>
    </div>
  }
}

view Answers(review: Review) {
  given = review.answers.values()
  unsent = given.count(it => it.is_for_unsent)

  <p class="summary" role="status">
    "{given.size.with_noun("answer", "answers")}, with {dollars(given.sum(it => it.won))} won and {dollars(given.sum(it => it.lost))} lost."
    if unsent > 0 {
      " {unsent.with_noun("is for an unsent fight", "are for unsent fights")}."
    }
    if review.repeats > 0 {
      " {review.repeats.with_noun("repeat", "repeats")} will be skipped."
    }
  </p>
  if not review.set_aside.is_empty() {
    <div class="alert warning">
      <div>
        <strong>
          "{review.set_aside.size.with_noun("row is", "rows are")} set aside, and will change nothing."
        </strong>
        <ul class="set-aside" tabindex="0" aria-label="Rows set aside">
          for at, (row, obstacle) in review.set_aside key at {
            <li>"{row.file}, line {row.line}: {row.reply.dispute} {obstacle.reason}."</li>
          }
        </ul>
      </div>
    </div>
  }
}

view Columns() {
  <details>
    <summary>"What goes in the files"</summary>
    <p>
      "Dates are written as 2027-01-31. Rows that are on the desk already are skipped, so exports may overlap."
    </p>
    <p>
      <strong>"Disputes"</strong>
      " have the columns {reading.dispute_columns.map(column => column.name).join(", ")}. "
      "The complaint is one of {Complaint.all.map(complaint => complaint.name).join(", ")}."
    </p>
    <p>
      <strong>"History"</strong>
      " has the columns account, date and event, and these for each event:"
    </p>
    <ul>
      for event_type in EventType.all {
        names = event_type.columns().map(column => column.name)
        <li>
          <code>{event_type.name}</code>
          " {if names.is_empty() { "no others" } else { names.join(", ") }}"
        </li>
      }
    </ul>
    <p>
      <strong>"Answers"</strong>
      " have the columns dispute, outcome, date and recovered. The outcome is won, lost or part, and only a part needs recovered, as in "
      <code>"DP-1002,part,2027-01-31,5.00"</code>"."
    </p>
  </details>
  <p class="hint">
    "Download an example: "
    <button
      class="link"
      on.click={Files.download(File([examples.disputes(desk.today)], "disputes.csv"))}
    >
      "disputes.csv"
    </button>
    ", "
    <button
      class="link"
      on.click={Files.download(File([examples.history(desk.today)], "history.csv"))}
    >
      "history.csv"
    </button>
    " and "
    <button
      class="link"
      on.click={Files.download(File([examples.answers(desk.today)], "answers.csv"))}
    >
      "answers.csv"
    </button>
  </p>
}
