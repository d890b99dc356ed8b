import ./checklist { Weight }
import ./fixtures { charged, facts_of, march_dispute, refunded, signed_up }

fn strength_of(met: [Weight], missed: [Weight]) -> Strength {
  items = met.map(weight => Item(:signed_up, weight)) + missed.map(weight => Item(:watched, weight))
  gather(items, facts_of([signed_up("01-10")])).strength
}

test "strength goes by the share of points that are met" {
  expect strength_of([:essential, :helpful], [:helpful]) == :strong
  expect strength_of([:essential], [:helpful]) == :fair
  expect strength_of([:essential], [:important]) == :fair
  expect strength_of([:important, :important], [:important, :helpful]) == :thin
}

test "evidence is lacking without an essential item, or with nothing at all" {
  expect strength_of([:essential, :essential, :essential, :essential], [:essential]) == :lacking
  expect strength_of([], [:helpful]) == :lacking
  expect strength_of([], []) == :lacking
}

test "a refund in full answers any complaint, and a part of one doesn't" {
  items = checklist.standard(:not_received)
  expect gather(items, facts_of([refunded("03-12", "ch_3", 20)])).strength == :strong
  expect gather(items, facts_of([refunded("03-12", "ch_3", 19)])).strength == :lacking
}

test "a refund of part of a charge doesn't answer a dispute over the rest" {
  history: List<Event> = [charged("ch_3", "03-10", "04-09"), refunded("03-12", "ch_3", 12)]
  dispute = march_dispute(amount: 8)
  items = checklist.standard(:not_received)
  expect gather(items, facts_of(history, dispute)).strength == :lacking
  expect gather(items, facts_of(history + [refunded("03-13", "ch_3", 8)], dispute)).strength
    == :strong
}
