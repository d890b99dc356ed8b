import ./checklist { Weight }
import ./fixtures { charged, march_dispute, refunded, signed_up }

fn strength_of(met: [Weight], missed: [Weight]) -> Strength {
  items = met.map(weight => Item(:signed_up, weight)) + missed.map(weight => Item(:watched, weight))
  gather(items, Facts { dispute: march_dispute(), history: [signed_up("01-10")] }).strength
}

test "strength goes by the share of points that are met" {
  expect strength_of([:essential, :helpful], [:helpful]) == :strong
  expect strength_of([:essential], [:helpful]) == :fair
  expect strength_of([:essential], [:important]) == :fair
  expect strength_of([:important, :important], [:important, :helpful]) == :thin
}

test "evidence is lacking without an essential item, or with nothing at all" {
  expect strength_of([:essential, :essential, :essential, :essential], [:essential]) == :lacking
  expect strength_of([], [:helpful]) == :lacking
  expect strength_of([], []) == :lacking
}

test "a refund in full answers any complaint, and a part of one doesn't" {
  items = checklist.standard(:not_received)
  whole = Facts { dispute: march_dispute(), history: [refunded("03-12", "ch_3", 20)] }
  expect gather(items, whole).strength == :strong
  expect gather(items, Facts { ..whole, history: [refunded("03-12", "ch_3", 19)] }).strength
    == :lacking
}

test "a refund of part of a charge doesn't answer a dispute over the rest" {
  history: List<Event> = [charged("ch_3", "03-10", "04-09"), refunded("03-12", "ch_3", 12)]
  facts = Facts { dispute: march_dispute(amount: 8), history }
  items = checklist.standard(:not_received)
  expect gather(items, facts).strength == :lacking
  expect gather(items, Facts {
    ..facts,
    history: history + [refunded("03-13", "ch_3", 8)],
  }).strength == :strong
}
