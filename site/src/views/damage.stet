// Owns up to saved data that can't be read. Every screen depends on that data, so all show this.
import ../desk
import ../shelf

const names_shown = 5

pub view DamageWarning() {
  live names = (if desk.is_policy_unreadable { [Text("your checklists and fee")] } else { [] })
    + shelf.unreadable_cases.map(id => "dispute {id}")
    + shelf.unreadable_accounts.map(account => "the history of {account}")

  if shelf.is_damaged or desk.is_policy_unreadable {
    <p class="alert danger damage" role="alert">
      "Some of what was saved can't be read, so the totals, the advice and a new backup may be wrong or incomplete. "
      if not @names.is_empty() {
        "That includes {@names[..min(@names.size, names_shown)].join(", ")}. "
      }
      "Restore a backup if you have one."
    </p>
  }
}
