// Earlier versions of the desk wrote these files, so don't write them afresh.
import test_tabs { BrowserTab, open_tab }
import ./pages { restore_backup, show }

// It has D1, still open, and six disputes like it on accounts A-2 to A-7, each of which was fought
// on that version's advice.
const older_backup: [u8] = embed "older_backup.json"

// It has the small desk's four disputes, from before there were marks. D1 is contested and D2 is
// lost, and both were decided on March 1.
const unmarked_backup: [u8] = embed "unmarked_backup.json"

// The small desk's D1 has a cancellation from January 10, and was fought anyway and marked as sent.
pub const overruled_backup: [u8] = embed "overruled_backup.json"

pub fn open_restored(backup: [u8]) -> BrowserTab {
  tab = open_tab("/?screen=add")
  restore_backup(tab, backup)
  tab
}

pub fn open_older_desk(id: Str) -> BrowserTab {
  tab = open_restored(older_backup)
  show(tab, id)
  tab
}

pub fn open_unmarked_desk() -> BrowserTab { open_restored(unmarked_backup) }
