// Reads CSV files of disputes, of account history and of the banks' answers.
import csv
import time { Date }
import ./answers { Row }
import ./dispute { Dispute }
import ./history { Event }
import ./reading { Cells, Column, Mistake }
import ./reference

// A file that isn't UTF-8 has no text.
pub data Upload { name: Text, text: Text? }

// Adds a file to those that the clerk has chosen. Two exports may well share a name, so a file is
// only taken for a mended copy of one that has a problem. Returns whether it was.
pub fn choose(edit files: List<Upload>, file: Upload, has_problem: fn(Upload) -> Bool) -> Bool {
  // A file that could be imported never goes, and one that couldn't only makes way for its
  // namesake.
  claim files.has(file)
  claim every other in old files {
    files.has(other) or (has_problem(other) and other.name == file.name)
  }

  if files.has(file) { return false }
  count = files.size
  files.retain(other => not (other.name == file.name and has_problem(other)))
  files.push(file)
  files.size <= count
}

// A batch with any problem isn't imported at all, since the row that was left out could be the
// cancellation that settles a case.
pub data Batch {
  disputes: Map<Text, Dispute> = Map(),  // The new ones, by reference.
  histories: Map<Text, List<Event>> = Map(),  // By account, as each row spells it.
  repeats: Int = 0,  // The disputes that were left out for being on the desk already.
  replies: List<Row> = [],  // What these do depends on the desk, and is for `answers.review`.
  problems: List<Text> = [],
}

pub fn Batch.record_count(self) -> Int {
  accounts = reference.grouped(@histories.keys(), spelling => copy spelling).values()
  accounts.sum(spellings => history.merged(spellings.flat_map(it => @histories[it])).size)
}

// `known` has the disputes that are on the desk, by reference.
pub fn read(files: [Upload], known: Map<Text, Dispute>, today: Date) -> Batch {
  claim if result.problems.is_empty() {
    every file in files { file.text is not none }
  }

  var batch = Batch {}
  for file in files {
    _ = batch.add_file(file, known, today) catch csv.ParseError(e) {
      batch.problems.push("{file.name}, line {e.line}: {e.kind.message()}.")
    }
  }

  batch
}

// What's saved but can't be read may be an outcome or a cancellation, so nothing is saved over it.
pub fn Batch.sparing(take self, unreadable_cases: [Text], unreadable_accounts: [Text]) -> Batch {
  var checked = self
  for id in unreadable_cases {
    if checked.disputes.has(id) {
      checked.problems.push(
        "{id} is on the desk, but can't be read. Restore a backup, or leave out its row."
      )
    }
  }

  accounts = Set.of(checked.histories.map((account, _) => reference.folded(account)))
  for account in unreadable_accounts {
    if accounts.has(reference.folded(account)) {
      checked.problems.push(
        "The saved history of {account} can't be read. Restore a backup, or leave out that account's rows."
      )
    }
  }

  checked
}

fn Batch.add_file(edit self, file: Upload, known: Map<Text, Dispute>, today: Date) {
  contents = file.text else {
    @problems.push("{file.name} isn't UTF-8 text. Save it as “CSV UTF-8”, and choose it again.")
    return
  }

  separator = csv.guess_separator(contents)
  text = csv.repair(contents, separator)
  var rows = csv.named_reader(text, separator)
  rows.rename_columns(name => name.trim().lower_ascii().replace(" ", "_"))
  is_history = rows.names.has("event")
  if not is_history and not rows.names.has("dispute") {
    @problems.push("{file.name} has neither a “dispute” column nor an “event” column.")
    return
  }

  is_answers = rows.names.has("outcome") and not rows.names.has("complaint")
  while rows.next() {
    if rows.row.all(cell => cell.is_blank()) { continue }
    cells = Map.of(Column.all, column => (column, Text(rows.get(column.name) else "")))
    _ = (if is_history {
      @add_event(cells, today)
    } else if is_answers {
      @replies.push(Row {
        file: file.name,
        line: rows.line,
        reply: reading.read_reply(cells, today),
      })
    } else {
      @add_dispute(cells, known, today)
    }) catch e {
      @problems.push("{file.name}, line {rows.line}: {e.column.name} {e.fault}.")
    }
  }
}

spec fn Batch.has_record(self, account: Str, event: Event) -> Bool {
  @histories.get(account) is some(events) and events.has(event)
}

fn Batch.add_event(edit self, cells: Cells, today: Date) {
  // The row's record joins its account's, and no earlier row's is lost.
  claim if succeeds {
    @has_record(reading.required(cells, :account), reading.read_event(cells, today))
  }

  claim every account, events in old @histories {
    every event in events { @has_record(account, event) }
  }

  (account, event) = (reading.required(cells, :account), reading.read_event(cells, today))
  history.record(edit @histories.get_or_insert(account, []), event)
}

pub fn Batch.add_dispute(edit self, cells: Cells, known: Map<Text, Dispute>, today: Date) {
  dispute = reading.read_dispute(cells, today)
  earlier = if known.has(dispute.id) { known.get(dispute.id) } else { @disputes.get(dispute.id) }
  match earlier {
    none => @disputes[dispute.id] = dispute
    some(same) if same.folded() == dispute.folded() => @repeats += 1
    some(_) => fail Mistake { column: :dispute, fault: "is already in use, with other details" }
  }
}
