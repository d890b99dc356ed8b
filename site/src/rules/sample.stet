// A made-up desk for a first visit. Its dates are counted back from today, so it's never stale.
import random
import time { Date }
import ./advice { Fee, Terms }
import ./case { Case, Choice, Outcome }
import ./checklist
import ./days { Period, later }
import ./dispute { Complaint, Dispute }
import ./facts { Account }
import ./history { Event, Kind }
import ./money { Amount, Usd }
import ./odds { Tally }

table Plan | label: Str | price: Amount | months: Int {
  basic    | "Basic"    | 7.99          | 1
  standard | "Standard" | 15.49         | 1
  premium  | "Premium"  | 22.99         | 1
  annual   | "Annual"   | 149.99        | 12
}

// What sets an account's history apart from that of a steady viewer.
type Twist =
  | steady
  | had_cancelled
  | rejoined
  | gave_notice
  | stopped_watching
  | other_device
  | billed_twice
  | repaid

type Fate = open | accepted | unsent | contested | settled(percent_won: Int)

// `age` is the number of days since the dispute was opened.
type Story = (Str, Complaint, Plan, Twist, Int, Fate)

const stories: [Story] = [
  ("Marisol Vega", :cancelled, :premium, :steady, 13, :open),
  ("Theo Brandt", :cancelled, :annual, :had_cancelled, 12, :open),
  ("Priya Raman", :not_received, :standard, :stopped_watching, 11, :open),
  ("Callum Reid", :surprise_renewal, :annual, :steady, 10, :open),
  ("Noor Haddad", :unauthorized, :basic, :other_device, 9, :open),
  ("Jonas Lindqvist", :duplicate, :premium, :billed_twice, 7, :open),
  ("Amara Okafor", :refund_missing, :standard, :repaid, 6, :open),
  ("Felix Moreau", :cancelled, :standard, :gave_notice, 5, :open),
  ("Hana Sato", :unauthorized, :premium, :steady, 3, :open),
  ("Diego Paredes", :cancelled, :premium, :rejoined, 2, :open),
  ("Ruth Adler", :not_received, :basic, :steady, 1, :open),
  ("Imani Clarke", :surprise_renewal, :annual, :steady, 19, :unsent),
  ("Owen Pryce", :not_received, :premium, :steady, 24, :contested),
  ("Lena Fischer", :cancelled, :standard, :steady, 31, :contested),
  ("Samir Aziz", :cancelled, :annual, :had_cancelled, 22, :accepted),
  ("Greta Holm", :duplicate, :standard, :billed_twice, 35, :accepted),
  ("Marcus Bell", :not_received, :basic, :stopped_watching, 41, :accepted),
  ("Yuki Tanaka", :cancelled, :annual, :steady, 48, :settled(100)),
  ("Elise Dubois", :cancelled, :premium, :steady, 53, :settled(100)),
  ("Tomás Rocha", :cancelled, :standard, :steady, 58, :settled(0)),
  ("Ingrid Berg", :surprise_renewal, :annual, :steady, 62, :settled(50)),
  ("Kwame Mensah", :unauthorized, :premium, :steady, 66, :settled(0)),
  ("Alba Ferrer", :unauthorized, :standard, :steady, 71, :settled(0)),
  ("Niall Byrne", :not_received, :premium, :steady, 77, :settled(100)),
  ("Zofia Nowak", :refund_missing, :premium, :repaid, 83, :settled(100)),
]

const titles: [Str] = [
  "The Salt Marsh", "Night Ferry", "Paper Lanterns", "A Year of Bees", "Harbor Lights",
  "The Long Thaw", "Kitchen Wars", "Orbit Nine", "Small Claims", "The Understudy",
]

const first_device = "Living room TV"

// Each case comes with its account's history.
pub fn desk(today: Date) -> List<(Case, List<Event>)> {
  List.filled_by(stories.size, at => {
    (_, _, plan, twist, _, fate) = stories[at]
    dispute = dispute_for(at, today)
    events = history_for(dispute, plan, twist, seed: at)
    (play_out(dispute, events, fate), events)
  })
}

fn dispute_for(at: Size, today: Date) -> Dispute {
  (customer, complaint, plan, _, age, _) = stories[at]
  opened_on = later(today, -age)
  charged_on = later(opened_on, -(33 + at * 5 % 11))
  Dispute {
    id: "DP-{4900 - age * 7}",
    account: "AC-{20_417 + at * 1373}",
    customer,
    complaint,
    amount: plan.price,
    charge: "ch_{(0x3a71c + at * 7919).hex(5)}",
    charged_on,
    period: billing_period(charged_on, plan, 0),
    opened_on,
    respond_by: later(opened_on, 14),
    is_sample: true,
  }
}

// The period that's `back` renewals before the one that began on this day.
fn billing_period(start: Date, plan: Plan, back: Int) -> Period {
  first = start.plus_months(-back * plan.months) else panic("today is far from year 0")
  next = start.plus_months((1 - back) * plan.months) else panic("today is far from year 9999")
  Period { first, last: later(next, -1) }
}

fn history_for(dispute: Dispute, plan: Plan, twist: Twist, seed: Int = 0) -> List<Event> {
  renewals = if plan.months > 1 or twist == :rejoined { 1 } else { 2 + seed % 3 }
  joined = billing_period(dispute.charged_on, plan, renewals).first
  var events: List<Event> = [Event { day: joined, kind: :signed_up(plan.label, first_device) }]
  for back in 0..=renewals {
    period = billing_period(dispute.charged_on, plan, back)
    charge = if back == 0 { dispute.charge } else { "{dispute.charge}{back}" }
    events.push(Event { day: period.first, kind: :charged(charge, plan.price, period) })
  }

  for (offset, kind) in turning_points(dispute, plan, twist) {
    events.push(Event { day: later(dispute.charged_on, offset), kind })
  }

  events.append(viewing(dispute, twist, seed).filter(event => event.day >= joined))
  events.sorted_by(event => event.day)
}

// Each event comes with its number of days after the charge.
fn turning_points(dispute: Dispute, plan: Plan, twist: Twist) -> List<(Int, Kind)> {
  charged_on = dispute.charged_on
  match twist {
    :had_cancelled => [(-19, :cancelled(later(charged_on, -4)))]
    :rejoined => [
      (-25, :cancelled(later(charged_on, -22))),
      (-9, :signed_up(plan.label, first_device)),
    ]
    :gave_notice => [(-7, :reminded), (-2, :cancelled(later(dispute.period.last, 1)))]
    :billed_twice => [(1, :charged("{dispute.charge}b", plan.price, dispute.period))]
    :repaid => [(-7, :reminded), (12, :refunded(dispute.charge, plan.price))]
    :steady | :stopped_watching | :other_device => [(-7, :reminded)]
  }
}

fn viewing(dispute: Dispute, twist: Twist, seed: Int) -> List<Event> {
  var rng = random.new(seed), events = List<Event>(), offset = -44
  last_offset = match twist {
    :stopped_watching => -1
    :had_cancelled => -6
    else => 32
  }

  while offset <= last_offset {
    device = if twist == :other_device or rng.below(4) == 0 { "Phone" } else { first_device }
    kind = Kind.watched(titles[rng.below(titles.size)], 22 + rng.below(100), device)
    has_lapsed = twist == :rejoined and -22 <= offset < -9
    if not has_lapsed {
      events.push(Event { day: later(dispute.charged_on, offset), kind })
    }

    offset += 2 + rng.below(6)
  }

  events
}

fn play_out(dispute: Dispute, events: [Event], fate: Fate) -> Case {
  var played = Case(dispute)
  if fate is :open { return played }

  terms = Terms {
    checklist: checklist.standard(dispute.complaint),
    fee: Fee {},
    tallies: [Tally {}; 4],
    today: later(dispute.opened_on, 2),
  }

  choice: Choice = if fate is :accepted { :accept } else { :fight }
  _ = played.decide(choice, Account { history: events }, terms)
  if fate is :contested | :settled(_) { _ = played.mark_sent(terms.today, terms.today) }
  if fate is :settled(percent) {
    recovered = Usd.units(dispute.amount.units * percent / 100)
    _ = played.settle(Outcome { day: later(dispute.opened_on, 35), recovered })
  }

  played
}
