import ./fixtures { watched }

test "events are kept in date order, and only once" {
  var history = List<Event>()
  for on in ["03-12", "03-10", "03-12", "03-11"] { record(edit history, watched(on, 30)) }
  expect history == ["03-10", "03-11", "03-12"].map(on => watched(on, 30))
}
