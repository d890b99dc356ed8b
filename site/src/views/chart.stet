// An account's history as a drawing, with the disputed period shaded.
import ../rules/days { Period }
import ../rules/dispute { Dispute }
import ../rules/history { Event }
import ../rules/timeline { Span }
import ../rules/wording
import ./account_history { EventIcon }

// The records in `pointed` stand out, if there are any.
pub view Chart(dispute: Dispute, history: [Event], pointed: [Event]) {
  live window = timeline.window(dispute, history)
  live shown = history.filter(happened => @window.has(happened.day) and not happened.is_viewing())
  live lapses = timeline.lapses(@window, history)

  <figure class="chart" class.is-pointing={not pointed.is_empty()}>
    <div class="lane-names" aria-hidden="true">
      <span>"Account"</span><span>"Billing"</span><span>"Viewing"</span>
    </div>
    <div
      class="plot"
      role="img"
      aria-label="Timeline of {@window.text()}. The account history lists the same records."
    >
      if timeline.span(@window, dispute.period) is some(span) {
        <Band span={span} class="period">
          <span>"Disputed" <span class="wide-only">" period"</span></span>
        </Band>
      }
      <div class="lane">
        for at, lapse in @lapses key at {
          <Band span={lapse} class="lapse"><span>"Cancelled"</span></Band>
        }
        <Markers
          events={@shown.filter(happened => not is_money(happened))}
          window={@window}
          dispute={dispute}
          pointed={pointed}
        />
      </div>
      <div class="lane">
        <Markers
          events={@shown.filter(is_money)}
          window={@window}
          dispute={dispute}
          pointed={pointed}
        />
      </div>
      <div class="lane">
        <Bars window={@window} dispute={dispute} history={history} pointed={pointed}/>
      </div>
      <div class="axis">
        for first in timeline.months(@window) key first {
          <span style.left="{rounded(timeline.middle(@window, first))}%">{days.short(first)}</span>
        }
      </div>
    </div>
    <figcaption>
      <span class="key proof">"Viewing that counts"</span>
      <span class="key">"Viewing outside the period"</span>
    </figcaption>
  </figure>
}

fn is_money(happened: Event) -> Bool { happened.kind is :charged(_, _, _) | :refunded(_, _) }

fn rounded(percent: F64) -> F64 { (percent * 100.0).round() / 100.0 }

view Band(span: Span, children: view(), ...div) {
  <div style.left="{rounded(span.left)}%" style.width="{rounded(span.width)}%" ...>children()</div>
}

view Markers(events: [Event], window: Period, dispute: Dispute, pointed: [Event]) {
  for happened in events key happened {
    <span
      class="marker"
      class.disputed={happened.is_charge(dispute.charge)}
      class.cancellation={happened.kind is :cancelled(_)}
      class.pointed={pointed.has(happened)}
      style.left="{rounded(timeline.middle(window, happened.day))}%"
      data-tip="{days.short(happened.day)}: {wording.event(happened)}"
    >
      <EventIcon happened={happened}/>
    </span>
  }
}

view Bars(window: Period, dispute: Dispute, history: [Event], pointed: [Event]) {
  for bar in timeline.bars(window, dispute, history) {
    <span
      class="viewing"
      class.proof={bar.is_proof}
      class.pointed={pointed.any(happened => happened.is_viewing() and happened.day == bar.day)}
      style.left="{rounded(timeline.middle(window, bar.day))}%"
      style.width="{rounded(timeline.width_of(window, 1) * 0.8)}%"
      style.height="{bar.height}%"
      data-tip="{days.short(bar.day)}: {days.duration(bar.minutes)}{if bar.is_proof { "" } else { ", outside the period" }}"
    ></span>
  }
}
