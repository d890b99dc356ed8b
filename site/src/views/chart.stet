// An account's history as a drawing, with the disputed period shaded.
import browser
import ../rules/days { Period }
import ../rules/dispute { Dispute }
import ../rules/history { Event }
import ../rules/timeline { Marker, Span }
import ../rules/wording
import ./account_history { EventIcon }

// In rem. An icon is 1.5 across, and has a little room around it.
const row_size = 1.625

// The records in `pointed` stand out, if there are any.
pub view Chart(dispute: Dispute, history: [Event], pointed: [Event]) {
  var icon_width = 0.0
  live window = timeline.window(dispute, history)
  live shown = history.filter(happened => @window.has(happened.day) and not happened.is_viewing())
  live lapses = timeline.lapses(@window, history)
  live account = timeline.markers(@window, @shown.filter(it => not is_money(it)), @icon_width)
  live billing = timeline.markers(@window, @shown.filter(is_money), @icon_width)

  // The ruler is as wide as the drawing and one row high, whatever the size of the text.
  fn measure(ruler: HTMLElement) {
    ResizeObserver(_ => {
      box = ruler.get_bounding_client_rect()
      if box.width > 0.0 { @icon_width = box.height * 100.0 / box.width }
    }).observe(ruler)
  }

  <figure class="chart" class.is-pointing={not pointed.is_empty()}>
    <div class="lane-names" aria-hidden="true">
      <span style.height="{height_of(@account)}rem">"Account"</span>
      if not @lapses.is_empty() { <span class="lapses">"Cancelled"</span> }
      <span style.height="{height_of(@billing)}rem">"Billing"</span>
      <span class="bars">"Viewing"</span>
    </div>
    <div
      class="plot"
      role="img"
      aria-label="Timeline of {@window.text()}. The account history lists the same records."
    >
      <div class="ruler" style.height="{row_size}rem" on.mount={measure(element)}></div>
      if timeline.shaded(@window, dispute, history) is some(span) {
        <Band span={span} class="period">
          <span>"Disputed" <span class="wide-only">" period"</span></span>
        </Band>
      }
      <Markers markers={@account} window={@window} dispute={dispute} pointed={pointed}/>
      if not @lapses.is_empty() {
        <div class="lane lapses">
          for at, lapse in @lapses key at { <Band span={lapse} class="lapse"/> }
        </div>
      }
      <Markers markers={@billing} window={@window} dispute={dispute} pointed={pointed}/>
      <div class="lane bars">
        <Bars window={@window} dispute={dispute} history={history} pointed={pointed}/>
      </div>
      <div class="axis">
        for first in timeline.months(@window) key first {
          <span style.left="{rounded(timeline.middle(@window, first))}%">{days.short(first)}</span>
        }
      </div>
    </div>
    <figcaption>
      <span class="key proof">"Viewing that counts"</span>
      <span class="key">"Viewing outside the period"</span>
    </figcaption>
  </figure>
}

fn is_money(happened: Event) -> Bool { happened.kind is :charged(_, _, _) | :refunded(_, _) }

fn rounded(percent: F64) -> F64 { (percent * 100.0).round() / 100.0 }

view Band(span: Span, children: view() = view() {}, ...div) {
  <div style.left="{rounded(span.left)}%" style.width="{rounded(span.width)}%" ...>children()</div>
}

// In rem, with a margin above the rows and below them.
fn height_of(markers: [Marker]) -> F64 {
  2.0 + F64(markers.map(marker => marker.row).max() else 0) * row_size
}

view Markers(markers: [Marker], window: Period, dispute: Dispute, pointed: [Event]) {
  <div class="lane" style.height="{height_of(markers)}rem">
    for marker in markers {
      happened = marker.event
      <span
        class="marker"
        class.disputed={happened.is_charge(dispute.charge)}
        class.cancellation={happened.kind is :cancelled(_)}
        class.pointed={pointed.has(happened)}
        style.left="{rounded(timeline.middle(window, happened.day))}%"
        style.top="{1.0 + F64(marker.row) * row_size}rem"
        data-tip="{days.short(happened.day)}: {wording.event(happened)}"
      >
        <EventIcon happened={happened}/>
      </span>
    }
  </div>
}

view Bars(window: Period, dispute: Dispute, history: [Event], pointed: [Event]) {
  for bar in timeline.bars(window, dispute, history) {
    <span
      class="viewing"
      class.proof={bar.is_proof}
      class.pointed={pointed.any(happened => happened.is_viewing() and happened.day == bar.day)}
      style.left="{rounded(timeline.middle(window, bar.day))}%"
      style.width="{rounded(timeline.width_of(window, 1) * 0.8)}%"
      style.height="{bar.height}%"
      data-tip="{days.short(bar.day)}: {days.duration(bar.minutes)}{if bar.is_proof { "" } else { ", outside the period" }}"
    ></span>
  }
}
