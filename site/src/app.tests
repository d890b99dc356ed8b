import test_tabs { css, open_tab, wait }
import ./pages { drop_examples, drop_file, mark_sent, open_case, press, totals }
import ./rules/money { Usd }

with test_tabs

// It's tried on March 1, on New Year's Day, on a leap day and ten years on.
test "the example in README.md runs as shown, on any day" {
  set_time_limit(240s)
  wait(24h * each(0, 306, 365, 3700))
  tab = open_tab("/?screen=add")
  drop_examples(tab)
  expect tab.texts(css(".summary")) == ["2 new disputes for $38.48, and 8 records of history."]
  press(tab, "Import")
  expect tab.texts(css("h1, .reason > *")) == [
    "Ada Quill",
    "Fight this one",
    "It's worth the $15.00 fee. On average, a fight gains $3.99.",
  ]

  press(tab, "Fight")
  press(tab, "Download")
  expect tab.downloads()[2].text().contains("""
    We contest this dispute, and ask that the amount be returned.

    1. The account watched 1 h 35 min during the billing period. [Record 2]
    2. The device that signed up was used to watch on 1 day of the billing period. [Record 2]
    """)

  mark_sent(tab)
  press(tab, "We won")
  expect tab.has_text(css(".story"), "$22.99 of $22.99 came back. The fight cost nothing.")
  tab.click("Next dispute")
  expect tab.texts(css("h1, .reason h2")) == ["Ben Marsh", "Accept this one"]
  press(tab, "Accept")
  expect totals(tab) == ["$38.48", "$0.00", "$15.49", "$0.00", "$22.99", "$0.00"]
}

test "every screen fits a phone" {
  tab = open_tab("/")
  tab.resize(360, 740)
  for query in [
    "", "dispute=DP-4837", "dispute=DP-4683", "screen=ledger", "screen=checklists", "screen=add",
  ] {
    tab.visit("/?{query}")
    expect not tab.overflows_horizontally(css("html"))
  }
}

test "whatever can't be read, every screen says so, at any width" {
  set_time_limit(240s)
  tab = open_tab("/")
  match each("cases/DP-4816", "accounts/AC-20417", "policy") {
    "policy" => tab.store(:local, "policy", "scribble")
    key => tab.store_file(key, "scribble".bytes)
  }

  for query in Screen.all.map(screen => "screen={screen.name}") + ["dispute=DP-4809"] {
    tab.visit("/?{query}")
    for width in [360, 1280] {
      tab.resize(width, 740)
      expect tab.screen().contains("Some of what was saved can't be read")
    }
  }
}

test "on a phone, a case from the foot of the list opens at its top" {
  tab = open_tab("/")
  tab.resize(360, 600)
  expect not tab.is_visible("Fight this one")
  open_case(tab, "Ruth Adler")
  expect tab.is_visible("Fight this one") and tab.bounding_box(css("h1")).y > 50.0
  tab.click("Back to the list")
  expect tab.is_visible("Marisol Vega")
}

// These are the lists whose rows go without a question. The next row moves up under the pointer.
test "pressing a row's button twice takes away that row and no other" {
  set_time_limit(240s)
  (screen, rows, verb) =
    each(("add", ".file", "Leave out"), ("checklists", ".what strong", "Remove"))
  (at, is_by_key) = (each(0..4), each(false, true))
  tab = open_tab("/?screen={screen}")
  if screen == "add" {
    for name in ["a", "b", "c", "d"] { drop_file(tab, "{name}.csv", "account,date,event") }
  }

  var listed = tab.texts(css(rows))
  button = "{verb} {listed.remove(at).replace(" Leave out", "")}"
  if is_by_key {
    tab.press_in(button, "enter")
    tab.press("enter")
  } else {
    tab.double_click(button)
  }

  expect tab.texts(css(rows)) == listed
}

test "after steps taken at random, every cent is still accounted for" {
  set_time_limit(240s)
  tab = open_tab(each("/", "/?pile=to_send", "/?pile=contested", "/?screen=checklists"))
  tab.run_random_steps(60)
  tab.visit("/")
  sums = totals(tab)
    .map(text => Usd.read(text.replace("$", "").replace(",", "")) else panic("that's a sum"))
  expect sums[0] == sums[1..].sum()
}
