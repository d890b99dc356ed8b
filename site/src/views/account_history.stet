// An account's records, newest first. Viewing that can't be offered is set apart from the rest.
import icons { Icon }
import widgets/dialog
import ../desk
import ../rules/days
import ../rules/dispute { Dispute }
import ../rules/history { Event }
import ../rules/viewings
import ../rules/wording
import ./by_hand { RecordDialog }

pub view AccountHistory(dispute: Dispute, history: [Event]) {
  var is_adding = false
  live usable = viewings.admissible(history, dispute).reversed()
  live billing = @usable.filter(event => not event.is_viewing())
  live inside = @usable.filter(event => event.is_viewing())
  live outside = history.filter(event => not @usable.has(event)).reversed()

  <section class="history" tabindex="-1">
    <header class="part-heading">
      <h2>"Account history"</h2>
      <button class="ghost small" on.click={@is_adding = true}>
        <Icon name={icons.plus}/>"Add a record"
      </button>
    </header>
    if @is_adding {
      <RecordDialog dispute={dispute} key={dispute.id} on.close={@is_adding = false}/>
    }
    if history.is_empty() {
      <p class="empty">"Nothing is on record for {dispute.account}."</p>
    }
    <div class="billing"><Records events={@billing} dispute={dispute}/></div>
    if not @inside.is_empty() {
      <details class="inside">
        <summary>"{@inside.size.with_noun("viewing", "viewings")} in the billing period"</summary>
        <Records events={@inside} dispute={dispute}/>
      </details>
    }
    if not @outside.is_empty() {
      <details class="outside">
        <summary>
          "{@outside.size.with_noun("viewing", "viewings")} outside it, never offered as proof"
        </summary>
        <Records events={@outside} dispute={dispute}/>
      </details>
    }
  </section>
}

fn summary(happened: Event) -> Text { "{days.long(happened.day)}: {wording.event(happened)}" }

action remove(account: Text, happened: Event) {
  skip if running

  if await dialog.confirm(
    "Remove this record?",
    detail: summary(happened),
    accept: "Remove it",
    is_destructive: true,
  ) {
    desk.remove_record(account, happened)
  }
}

view Records(events: [Event], dispute: Dispute) {
  <ul>
    for happened in events key happened {
      is_disputed = happened.is_charge(dispute.charge)
      <li class.disputed={is_disputed} class.cancellation={happened.kind is :cancelled(_)}>
        <time>{days.long(happened.day)}</time>
        <EventIcon happened={happened}/>
        <span>
          {wording.event(happened)} if is_disputed { " " <span class="badge">"Disputed"</span> }
        </span>
        <button
          class="ghost icon small"
          aria-label="Remove {summary(happened)}"
          on.click={remove(dispute.account, happened)}
        >
          <Icon name={icons.x}/>
        </button>
      </li>
    }
  </ul>
}

pub view EventIcon(happened: Event) {
  name = match happened.kind {
    :signed_up(_, _) => icons.user_plus
    :charged(_, _, _) => icons.credit_card
    :reminded => icons.mail
    :cancelled(_) => icons.ban
    :refunded(_, _) => icons.undo_2
    :watched(_, _, _) => icons.play
  }

  <Icon name={name}/>
}
