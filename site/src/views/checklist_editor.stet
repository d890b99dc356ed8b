import icons { Icon }
import extra/sortable { Sortable }
import widgets/dialog
import ../desk
import ../rules/checklist { Check, Item, Threshold, Weight }
import ../rules/dispute { Complaint }

pub view ChecklistEditor(complaint: Complaint) {
  live items = desk.policy.checklist(complaint)

  action restore() {
    skip if running

    if await dialog.confirm(
      "Go back to the standard checklist?",
      detail: "Your changes to this one will be lost.",
      accept: "Go back",
    ) {
      desk.set_checklist(complaint, checklist.standard(complaint))
    }
  }

  fn move(moved: sortable.Move<Text>) {
    var reordered = copy @items
    moved.apply(edit reordered, item => item.label())
    desk.set_checklist(complaint, reordered)
  }

  fn replace_item(changed: Item) {
    desk.set_checklist(complaint, @items.map(item => if item.label() == changed.label() {
      changed
    } else {
      item
    }))
  }

  <section class="sheet editor" tabindex="-1">
    <header class="part-heading">
      <h2>"“{complaint.words}”"</h2>
      if @items != checklist.standard(complaint) {
        <button class="ghost small" on.click={restore()}>"Restore the standard"</button>
      }
    </header>
    if @items.is_empty() {
      <p class="empty">"With nothing to check, there's no evidence to fight with."</p>
    }
    <Sortable
      items={@items}
      id={item => item.label()}
      name={item => item.label()}
      label="Checklist"
      by_handle_only
      on.move={move(value)}
    >
      view row(item) {
        <ItemRow
          item={item}
          on.edit={replace_item(value)}
          on.remove={desk.set_checklist(complaint, @items.filter(other => other != item))}
        />
      }
    </Sortable>
    <NewItem complaint={complaint} items={@items}/>
    <p class="hint">
      "An essential item is worth 3 points, an important one 2 and a helpful one 1. Evidence is strong with 80% of the points, fair with 60%, and lacking if an essential item fails. A refund in full is always strong. A statement makes its points in this order."
    </p>
  </section>
}

view ItemRow(item: Item, on.edit: Item, on.remove) {
  label = item.label()

  <div class="item">
    <div class="what">
      <strong>{label}</strong>
      if item.check == :by_hand { <small>"You tick this on each dispute"</small> }
      if item.check.unit is some(unit) {
        <small>
          <input
            inputmode="numeric"
            aria-label="{label}: {unit}"
            value={item.threshold}
            on.change={on.edit(Item { ..item, threshold: value })}
          />
          {unit}
        </small>
      }
    </div>
    <select
      aria-label="Weight of {label}"
      value={item.weight}
      on.change={on.edit(Item { ..item, weight: value })}
    >
      for weight in Weight.all { <option value={weight.name}>{weight.label}</option> }
    </select>
    <button class="ghost icon" aria-label="Remove {label}" on.click={on.remove()}>
      <Icon name={icons.trash_2}/>
    </button>
  </div>
}

view NewItem(complaint: Complaint, items: [Item]) {
  var check: Check? = none
  var wording = ""
  var problem: Text? = none

  fn add() {
    chosen = @check else return
    written = if chosen == :by_hand { @wording.trim() } else { "" }
    var longer = desk.policy.checklist(complaint)
    if chosen == :by_hand and written.is_empty() {
      @problem = "Say what you'll be confirming."
    } else if checklist.add(edit longer, Item(chosen, :helpful, wording: written)) {
      desk.set_checklist(complaint, longer)
      (@check, @wording, @problem) = (none, "", none)
    } else {
      @problem = "That's on the checklist already."
    }
  }

  <form class="new-item" on.submit={add()}>
    <select aria-label="Another check" value={edit @check} on.change={@problem = none}>
      <option value="">"Choose another check…"</option>
      for other in Check.all if other == :by_hand or items.all(item => item.check != other) {
        <option value={other.name}>{other.label}</option>
      }
    </select>
    if @check == some(:by_hand) {
      <input
        aria-label="What you'll confirm"
        placeholder="The billing address matches"
        value={edit @wording}
      />
    }
    <button disabled={@check is none}>"Add check"</button>
    if @problem is some(message) { <p class="danger" role="alert">{message}</p> }
  </form>
}
