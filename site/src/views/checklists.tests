import test_tabs { BrowserTab, css, open_tab }
import ../pages { press }

with test_tabs

const address = "/?screen=checklists"

// For Marisol, Theo, Felix and Diego, of whom Theo and Diego had cancelled.
fn verdicts(tab: BrowserTab) -> List<Text> { tab.texts(css(".affected .tag")) }

test "a stricter checklist changes the advice, until the standard is restored" {
  tab = open_tab(address)
  expect verdicts(tab) == ["Fight", "Accept", "Fight", "Accept"]
  tab.type("Weight of Hadn't asked to cancel", "Essential")
  tab.reload()
  expect verdicts(tab) == ["Fight", "Accept", "Accept", "Accept"]
  press(tab, "Restore the standard")
  press(tab, "Go back")
  expect verdicts(tab) == ["Fight", "Accept", "Fight", "Accept"]
}

test "a threshold is met exactly, and one that isn't a number is turned down" {
  tab = open_tab(address)
  field = "Watched in the billing period: minutes or more"
  for (typed, strength) in [("479", "Strong"), ("480", "Fair"), ("0", "Fair"), ("lots", "Fair")] {
    tab.type(field, typed)
    tab.press("enter")
    expect tab.texts(css(".affected small"))[0] == "$22.99 · {strength}"  // She watched 7 h 59 min.
  }
}

test "taking the cancellation checks away still brings no fight over a charge after cancelling" {
  tab = open_tab(address)
  press(tab, "Remove No cancellation had taken effect")
  press(tab, "Remove Hadn't asked to cancel")
  press(tab, "Remove Was reminded of the renewal")
  expect tab.texts(css(".affected small"))[3] == "$22.99 · Strong"
  expect verdicts(tab) == ["Fight", "Accept", "Fight", "Accept"]
  press(tab, "Remove Watched in the billing period")
  expect verdicts(tab) == ["Accept", "Accept", "Accept", "Accept"]
}

test "a check of the clerk's own needs words, and reaches the statement once it's ticked" {
  tab = open_tab(address)
  tab.type("Another check", "Something that I check by hand")
  press(tab, "Add check")
  expect tab.is_visible("Say what you'll be confirming.")
  tab.type("What you'll confirm", "Hadn't asked to cancel")
  press(tab, "Add check")
  expect tab.is_visible("That's on the checklist already.")
  tab.type("What you'll confirm", " Support has no ticket ")
  press(tab, "Add check")

  tab.click("Marisol Vega")
  tab.click("Support has no ticket")
  press(tab, "Fight")
  expect tab.texts(css(".points li")).last() == "Our billing staff confirm: Support has no ticket"
}

test "the order of the items is the order of the findings" {
  tab = open_tab(address)
  tab.focus(css(".editor li:first-child button:not(.icon)"))
  for key in ["space", "down", "space"] { tab.press(key) }
  tab.click("Marisol Vega")
  expect tab.texts(css(".findings strong"))[..2]
    == ["Hadn't asked to cancel", "No cancellation had taken effect"]
}

test "the fee decides what's worth a fight, and doesn't rewrite a fight that has begun" {
  tab = open_tab(address)
  tab.click("The fee comes back after a win in full")
  expect verdicts(tab) == ["Fight", "Accept", "Accept", "Accept"]  // 71% of $22.99 is $16.32.
  tab.type("Fee for a fight, in dollars", "16.32")
  tab.press("enter")
  expect verdicts(tab)[0] == "Accept"
  tab.type("Your company's name, for statements", "Lantern TV")
  press(tab, "Remove Watched in the billing period")

  tab.visit("/?pile=contested")
  press(tab, "We lost")
  expect tab.has_text(css(".story"), "The fight cost $15.00.")
  expect tab.count(css(".points li")) == 4 and tab.is_visible("Lantern TV")
}

test "the chances show what each complaint's outcomes have taught" {
  tab = open_tab(address)
  expect tab.texts(css(".chances strong")) == ["71%", "50%", "25%", "5%"]
  tab.click("Not authorized")
  expect tab.texts(css(".chances strong")) == ["50%", "50%", "25%", "5%"]  // (4 × 75 + 0) / 6
  expect tab.texts(css(".chances small"))[..2] == ["75% before 2 outcomes", "An estimate"]
}
