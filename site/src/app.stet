// A desk for chargebacks, which says whether each is worth a fight. The screens are told apart by
// the query string, so that any host of plain files can serve them.
import icons { Icon }
import widgets/dialog
import widgets/toasts
import widgets/tooltips
import ./desk
import ./rules/piles { Pile }
import ./views/queue { Queue }

view Page(pile: Pile = :open, dispute: Text = "") at "/" {
  <div class="shell">
    <header>
      <a class="brand" href="/"><Icon name={icons.scale}/>"Fight or Accept"</a>
    </header>
    if desk.is_loading {
      <main aria-busy="true"></main>
    } else {
      <Queue pile={pile} chosen={dispute}/>
    }
    <dialog.ConfirmDialog/>
    <toasts.ToastList/>
    <tooltips.Tooltips/>
  </div>
}
