// What the desk knows about a dispute, before any checklist or fee comes into it.
import ./dispute { Dispute }
import ./history { Event }
import ./viewings

pub data Account {
  history: List<Event>,
  may_be_incomplete: Bool = false,  // What's saved couldn't all be read into `history`.
  disputes: List<Dispute> = [],     // Every one that the desk has for this account.
}

pub data Facts {
  dispute: Dispute,
  account: Account,
  confirmed: List<Text> = [],  // The wording of each item that the clerk has checked by hand.
}

// Why there's no history to go by. The first of these that applies is the one that's given.
pub type Gap = unreadable | no_records | only_outside_viewing

// Viewing outside the period mustn't sway the advice, so it doesn't make a history by itself.
pub fn Facts.gap(self) -> Gap? {
  if @account.may_be_incomplete { return :unreadable }
  if @account.history.is_empty() { return :no_records }
  if viewings.are_all_outside(@account.history, @dispute) { return :only_outside_viewing }
  none
}
