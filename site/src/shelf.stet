// The cases and the accounts' histories, as the browser keeps them. A claim can't name the
// functions of `storage.records`, so each way to write has a function here, and app.stet says who
// may call it. Keep the rules out of this file, since no claim sees inside it.
import json { Json }
import storage
import ./rules/case { Case }
import ./rules/history { Event }
import ./rules/reference

data SavedPart { history: List<Event> = [] }
SavedPart is Json

// Dozens of disputes a day would fill a slot within weeks, so each has a record of its own.
live saved_cases = storage.records<Case>("cases")
live saved_accounts = storage.records<SavedPart>("accounts")

pub live is_loading = @saved_cases.is_loading or @saved_accounts.is_loading

// `find` and `history_of` give nothing for these, though something is saved. Each list is worked
// out afresh after every write, so read it before a loop that writes, and not inside.
pub live unreadable_cases = @saved_cases.unreadable
pub live unreadable_accounts = @saved_accounts.unreadable

pub live is_damaged = @saved_cases.is_unavailable
  or @saved_accounts.is_unavailable
  or not @unreadable_cases.is_empty()
  or not @unreadable_accounts.is_empty()

pub live cases_by_id = @saved_cases.all
pub live cases = @saved_cases.all.values()
pub live is_empty = @cases.is_empty() and @saved_accounts.all.is_empty() and not @is_damaged

pub fn find(id: Str) -> Case? { @saved_cases.all.get(id) }

// An account's history is saved in parts, one for each way that its reference has been spelled.
// This too is worked out afresh after every write, so a loop that writes uses only `saved_under`.
live spellings = reference.grouped(@saved_accounts.all.keys(), spelling => copy spelling)

pub fn spellings_of(account: Str) -> List<Text> {
  @spellings.get(reference.folded(account))?.sorted() else []
}

pub fn saved_under(spelling: Str) -> List<Event> {
  @saved_accounts.all.get(spelling)?.history else []
}

pub fn history_of(account: Str) -> List<Event> {
  history.merged(spellings_of(account).flat_map(spelling => saved_under(spelling)))
}

// Whether something that's saved for the account is known to be damaged. Ask this before a write.
// It reads `unreadable_accounts`, so a loop that writes asks beforehand.
pub fn is_unreadable(account: Str) -> Bool { reference.is_among(account, @unreadable_accounts) }

// Whether `history_of` may lack something that's saved, which is enough to hold back a fight.
// That's also so of every account while the browser refuses to read its storage. Writes don't go by
// this, since no record at all could then be added.
pub fn may_be_incomplete(account: Str) -> Bool {
  @saved_accounts.is_unavailable or is_unreadable(account)
}

pub fn histories() -> Map<Text, List<Event>> {
  var found = Map<Text, List<Event>>()
  for id, account in @saved_accounts.all { found[id] = copy account.history }
  found
}

pub fn save_case(case: Case) { @saved_cases.set(case.dispute.id, case) }

pub fn remove_case(id: Str) { @saved_cases.remove(id) }

pub fn save_history(account: Str, take events: List<Event>) {
  @saved_accounts.set(account, SavedPart { history: events })
}

pub fn remove_history(account: Str) { @saved_accounts.remove(account) }

pub fn clear() {
  for id in @saved_cases.all.keys() + @saved_cases.unreadable { @saved_cases.remove(id) }
  for id in @saved_accounts.all.keys() + @saved_accounts.unreadable { @saved_accounts.remove(id) }
}
