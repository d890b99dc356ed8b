// A desk for chargebacks, which says whether each is worth a fight. The screens are told apart by
// the query string, so that any host of plain files can serve them.
import icons { Icon }
import widgets/dialog
import widgets/toasts
import widgets/tooltips
import ./desk
import ./rules/dispute { Complaint }
import ./rules/piles { Pile }
import ./shelf
import ./views/adding { Adding }
import ./views/checklists { Checklists }
import ./views/damage { DamageWarning }
import ./views/keys
import ./views/ledger_screen { Ledger }
import ./views/letter
import ./views/queue { Queue }

// Only these functions write to the shelf, on any screen.
claim never uses shelf.save_case except [
  desk.confirm,
  desk.decide,
  desk.mark_sent,
  desk.take_back_mark,
  desk.settle,
  desk.step_back,
  desk.add_disputes,
  desk.add_answers,
  desk.load_sample,
  desk.restore,
]

claim never uses shelf.remove_case except [desk.delete, desk.remove_sample]
claim never uses shelf.save_history except [desk.add_records, desk.remove_record]

claim never uses desk.add_records except [
  desk.add_histories,
  desk.add_record,
  desk.load_sample,
  desk.restore,
]

claim never uses shelf.remove_history except [desk.remove_sample]
claim never uses shelf.clear except [desk.empty, desk.restore]

// Nothing of the clerk's own is thrown away unasked. Restoring a backup has a dialog of its own.
claim before desk.delete(_) { dialog.confirm returned true }
claim before desk.remove_record(_, _) { dialog.confirm returned true }
claim before desk.empty() { dialog.confirm returned true }

// Nothing is copied except by the function that heeds a statement's warning.
claim never uses Clipboard.write except [letter.send]

table Screen | label: Str {
  queue      | "Queue"
  ledger     | "Ledger"
  checklists | "Checklists"
  add        | "Add disputes"
}

view Page(
  screen: Screen = :queue,
  pile: Pile = :open,
  dispute: Text = "",
  complaint: Complaint = :cancelled,
) at "/" {
  // The cases can load before the histories do, and a key mustn't decide one in between.
  live hears_keys = screen == :queue and not shelf.is_loading

  <div class="shell" on.keydown={if @hears_keys { keys.hear(event, pile, dispute) }}>
    <header>
      <a class="brand" href="/"><Icon name={icons.scale}/>"Fight or Accept"</a>
      <nav>
        for other in Screen.all {
          <a href="/?screen={other.name}" aria-current={if other == screen { "page" }}>
            <ScreenIcon screen={other}/>{other.label}
          </a>
        }
      </nav>
    </header>
    <DamageWarning/>
    if shelf.is_loading {
      <main aria-busy="true"></main>
    } else {
      match screen {
        :queue => <Queue pile={pile} chosen={dispute}/>
        :ledger => <Ledger/>
        :checklists => <Checklists complaint={complaint}/>
        :add => <Adding/>
      }
    }
    <dialog.ConfirmDialog/>
    <toasts.ToastList/>
    <tooltips.Tooltips/>
  </div>
}

view ScreenIcon(screen: Screen) {
  match screen {
    :queue => <Icon name={icons.inbox}/>
    :ledger => <Icon name={icons.book_open}/>
    :checklists => <Icon name={icons.list_checks}/>
    :add => <Icon name={icons.plus}/>
  }
}
