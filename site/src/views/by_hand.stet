// The forms for typing in a dispute or a record.
import router
import widgets/dialog
import ../desk
import ../rules/dispute { Complaint, Dispute }
import ../rules/intake { Batch }
import ../rules/reading { Cells, Column, EventType, Mistake }
import ../shelf

// What has been typed, for when the clerk comes back from another screen.
var unfinished: Cells? = none

pub view DisputeForm() {
  var cells = @unfinished
    else starting_with([(:complaint, Complaint.cancelled.name), (:opened_on, "{desk.today}")])
  var mistake: Mistake? = none

  fn save() {
    var batch = Batch {}
    batch.add_dispute(@cells, desk.own_disputes, desk.today) catch e {
      @mistake = e
      return
    }

    id = batch.disputes.keys().first() else {
      @mistake = Mistake { column: :dispute, fault: "is on the desk already" }
      return
    }

    if shelf.unreadable_cases.has(id) {
      @mistake = Mistake { column: :dispute, fault: "is on the desk, but can't be read" }
      return
    }

    desk.add(batch)
    @unfinished = none
    router.push("/?dispute={id}")
  }

  <section class="sheet">
    <header class="part-heading"><h2>"By hand"</h2></header>
    <form on.submit={save()} on.input={@unfinished = @cells} on.change={@unfinished = @cells}>
      <Fields columns={reading.dispute_columns} cells={edit @cells} mistake={@mistake}/>
      <footer><button>"Add the dispute"</button></footer>
    </form>
  </section>
}

pub view RecordDialog(dispute: Dispute, on.close) {
  var cells = starting_with([(:event, EventType.cancellation.name), (:charge, copy dispute.charge)])
  var mistake: Mistake? = none
  live details = EventType.from_name(@cells[:event])?.columns() else []

  fn save() {
    happened = reading.read_event(@cells, desk.today) catch e {
      @mistake = e
      return
    }

    match desk.add_record(dispute.account, happened) {
      :added => on.close()
      :on_record_already => @mistake = Mistake { column: :event, fault: "is on record already" }
      :history_unreadable => {
        fault = "can't be added, since this account's saved history can't be read"
        @mistake = Mistake { column: :event, fault }
      }
    }
  }

  // A click outside doesn't close it, so that what has been typed isn't lost by a slip.
  <dialog.AlertDialog aria-label="Add a record" on.close={on.close()}>
    <h2>"Add a record to {dispute.account}"</h2>
    <form on.submit={save()}>
      <Fields
        columns={[Column.event, Column.date] + @details}
        cells={edit @cells}
        mistake={@mistake}
      />
      <footer>
        <button type="button" on.click={on.close()}>"Cancel"</button>
        <button class="primary">"Add the record"</button>
      </footer>
    </form>
  </dialog.AlertDialog>
}

fn starting_with(given: [(Column, Text)]) -> Cells {
  var cells = Map.of(Column.all, column => (column, Text("")))
  for (column, text) in given { cells[column] = text }
  cells
}

view Fields(columns: [Column], edit cells: Cells, mistake: Mistake?) {
  <div class="fields">
    for column in columns {
      <label>
        {column.label}
        <Field column={column} text={edit @cells[column]} is_wrong={mistake?.column == column}/>
      </label>
    }
  </div>
  if mistake is some(made) and columns.has(made.column) {
    <p class="alert danger" role="alert">"{made.column.label} {made.fault}."</p>
  }
}

view Field(column: Column, edit text: Text, is_wrong: Bool) {
  match column {
    :complaint => <select value={edit @text}>
      for complaint in Complaint.all {
        <option value={complaint.name}>{complaint.label}</option>
      }
    </select>
    :event => <select value={edit @text}>
      for event_type in EventType.all {
        <option value={event_type.name}>{event_type.label}</option>
      }
    </select>
    :charged_on | :period_start | :period_end | :opened_on | :respond_by | :date
      | :effective => <input type="date" aria-invalid={is_wrong} value={edit @text}/>
    :amount | :minutes => <input inputmode="decimal" aria-invalid={is_wrong} value={edit @text}/>
    else => <input aria-invalid={is_wrong} value={edit @text}/>
  }
}
