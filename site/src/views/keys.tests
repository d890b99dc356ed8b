import test_tabs { css, open_tab }
import ../pages { press, stamp, totals }

with test_tabs

test "the queue can be worked with the keys alone" {
  tab = open_tab("/")
  for key in ["k", "f", "f", "a", "j", "a", "j", "j", "j", "k"] { tab.press(key) }
  expect tab.texts(css("h1")) == ["Callum Reid"]
  expect totals(tab)[1..4] == ["$281.41", "$323.46", "$211.46"]
}

test "a key decides nothing while typing, in a dialog or on another screen" {
  tab = open_tab("/")
  before = totals(tab)
  press(tab, "Add a record")
  tab.press("a")
  press(tab, "Cancel")
  expect stamp(tab) is none
  tab.click("Ledger")
  tab.press("a")
  tab.press_in("Search", "f")
  expect totals(tab) == before
}

test "in a narrow window that shows only the list, a key opens the first case and no more" {
  tab = open_tab("/")
  tab.resize(800, 800)
  tab.press("a")
  expect stamp(tab) is none and tab.is_visible("Fight this one")
  tab.press("a")
  expect stamp(tab) == "Accepted"
}

// The layout changes between 896 and 897 pixels.
test "at any width, a key decides a case just if its advice is on screen" {
  set_time_limit(120s)
  (key, address) = (each("f", "a"), each("/", "/?dispute=DP-4809"))
  for width in [360, 896, 897] {
    tab = open_tab(address, browser: "{width}")
    tab.resize(width, 800)
    was_shown = tab.is_visible("Fight this one")
    tab.press(key)
    expect (stamp(tab) is not none) == was_shown
  }
}
