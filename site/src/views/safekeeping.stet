// A browser is the desk's only home, so there has to be a way to copy it out and back.
import browser
import json
import uploads
import widgets/dialog
import widgets/toasts
import ../desk
import ../rules/backup { Backup }
import ../shelf

pub view Safekeeping() {
  var opened: Backup? = none

  action open(file: File) {
    skip if running

    @opened = backup.read(await Files.read_text(file) else "")
    if @opened is none {
      toasts.show("That isn't a backup that can be read, so nothing was changed.", kind: :error)
    }
  }

  <section class="sheet stack">
    <header class="part-heading"><h2>"Keeping it safe"</h2></header>
    <p class="hint">
      "Clearing this browser's data would clear the desk. A backup has every dispute, record and checklist."
    </p>
    <div class="row">
      <button
        on.click={Files.download(File([json.encode(desk.backup())], "desk-{desk.today}.json"))}
      >
        "Download a backup"
      </button>
      <uploads.FileButton
        accept=".json"
        multiple={false}
        on.files={for file in value { open(file) }}
      >
        "Restore a backup"
      </uploads.FileButton>
      <button class="ghost danger end" disabled={shelf.is_empty} on.click={empty()}>
        "Empty the desk"
      </button>
    </div>
    if @opened is some(saved) { <RestoreDialog saved={saved} on.close={@opened = none}/> }
  </section>
}

// dialog.confirm won't do here. Just after a file is chosen, it sometimes finds that the page has
// changed, and declines its own question.
view RestoreDialog(saved: Backup, on.close) {
  fn restore() {
    desk.restore(saved)
    toasts.show("The backup was restored.", kind: :success)
    on.close()
  }

  <dialog.AlertDialog aria-label="Restore this backup?" on.close={on.close()}>
    <h2>"Restore this backup?"</h2>
    <p>
      "It has {saved.cases.size.with_noun("dispute", "disputes")}, and replaces everything that's on the desk."
    </p>
    <footer>
      <button on.click={on.close()}>"Cancel"</button>
      <button class="danger" on.click={restore()}>"Restore it"</button>
    </footer>
  </dialog.AlertDialog>
}

action empty() {
  skip if running

  detail = "Every dispute, outcome and account history will go. Your checklists and fee will stay."
  if await dialog.confirm(
    "Empty the desk?",
    detail: detail,
    accept: "Empty it",
    is_destructive: true,
  ) {
    desk.empty()
    toasts.show("The desk is empty.")
  }
}
