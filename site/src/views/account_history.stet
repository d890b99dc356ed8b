// An account's records, newest first. Viewing that can't be offered is set apart from the rest.
import icons { Icon }
import ../rules/days
import ../rules/dispute { Dispute }
import ../rules/history { Event, admissible }
import ../rules/wording

pub view AccountHistory(dispute: Dispute, history: [Event]) {
  live usable = admissible(history, dispute).reversed()
  live billing = @usable.filter(event => not event.is_viewing())
  live inside = @usable.filter(event => event.is_viewing())
  live outside = history.filter(event => not @usable.has(event)).reversed()

  <section class="history">
    <header class="part-heading"><h2>"Account history"</h2></header>
    if history.is_empty() {
      <p class="empty">"Nothing is on record for {dispute.account}."</p>
    }
    <div class="billing"><Records events={@billing} dispute={dispute}/></div>
    if not @inside.is_empty() {
      <details class="inside">
        <summary>"{@inside.size.with_noun("viewing", "viewings")} in the billing period"</summary>
        <Records events={@inside} dispute={dispute}/>
      </details>
    }
    if not @outside.is_empty() {
      <details class="outside">
        <summary>
          "{@outside.size.with_noun("viewing", "viewings")} outside it, never offered as proof"
        </summary>
        <Records events={@outside} dispute={dispute}/>
      </details>
    }
  </section>
}

view Records(events: [Event], dispute: Dispute) {
  <ul>
    for happened in events key happened {
      is_disputed = happened.kind is :charged(charge, _, _) and charge == dispute.charge
      <li class.disputed={is_disputed} class.cancellation={happened.kind is :cancelled(_)}>
        <time>{days.long(happened.day)}</time>
        <EventIcon happened={happened}/>
        <span>
          {wording.event(happened)} if is_disputed { " " <span class="badge">"Disputed"</span> }
        </span>
      </li>
    }
  </ul>
}

pub view EventIcon(happened: Event) {
  name = match happened.kind {
    :signed_up(_, _) => icons.user_plus
    :charged(_, _, _) => icons.credit_card
    :reminded => icons.mail
    :cancelled(_) => icons.ban
    :refunded(_, _) => icons.undo_2
    :watched(_, _, _) => icons.play
  }

  <Icon name={name}/>
}
