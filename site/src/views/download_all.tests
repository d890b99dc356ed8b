import test_tabs { BrowserTab, css, open_tab, wait }
import time
import ../pages { come_back, fees, fight, mark_sent, press, show, totals }
import ../small_desk {
  cancellation, dispute, drop_disputes, import_history, import_more, open_four_disputes,
  small_advice, usual,
}

with test_tabs

const rule = "========================================"

data Download { name: Text, text: Text, notice: Text }

fn press_download_all(tab: BrowserTab) -> Download {
  before = tab.downloads().size
  press(tab, "Download all")
  [file] = tab.downloads()[before..] else panic("one file was downloaded")
  Download { name: file.name, text: file.text(), notice: take_notice(tab) }
}

fn download_all(tab: BrowserTab) -> Download {
  tab.visit("/?pile=to_send")
  press_download_all(tab)
}

// Reads the only notice, and dismisses it.
fn take_notice(tab: BrowserTab) -> Text {
  [shown] = tab.texts(css(".toast")) else panic("there's one notice")
  tab.click(css(".toast button"))
  shown.replace(" ×", "")
}

fn Download.ids(self) -> List<Text> {
  @text.lines().filter_map(line => line.strip_prefix("Evidence statement for dispute ").map(Text))
}

fn Download.count(self, wanted: Str) -> Int { @text.lines().count(line => line == wanted) }

fn is_unavailable(tab: BrowserTab) -> Bool {
  tab.visit("/?pile=to_send")
  tab.is_disabled("Download all")
}

fn own_download(tab: BrowserTab, id: Str) -> Text {
  show(tab, id)
  press(tab, "Download")
  tab.downloads().last()?.text() else panic("it was downloaded")
}

test "the pile's statements come in one file, in its order, and nothing changes" {
  set_time_limit(120s)
  tab = open_four_disputes()
  expect is_unavailable(tab)
  for id in ["D3", "D1", "D2"] { fight(tab, id) }
  advice = small_advice(tab)

  file = download_all(tab)
  expect file.name == "statements-2027-03-01.txt" and file.notice == "The file has 3 statements."
  expect file.ids() == ["D2", "D1", "D3"] and file.count(rule) == 2
  expect file.count("[1] Nov 14, 2026: Signed up on TV") == 3
  expect file.count("[2] Feb 10, 2027: Watched “Tides” for 1 h 30 min on TV") == 3
  expect press_download_all(tab) == file

  expect tab.is_visible("To send 3") and totals(tab)[3] == "$330.00"
  expect fees(tab) == ["$0.00", "$0.00"] and small_advice(tab) == advice
  expect file.text == ["D2", "D1", "D3"].map(id => own_download(tab, id)).join("\n{rule}\n\n")
}

test "each statement is as it would be downloaded singly, with the company's name" {
  set_time_limit(120s)
  tab = open_four_disputes(fought: ["D1"])
  expect download_all(tab).text == own_download(tab, "D1")
  tab.type("Add your company's name, so the bank knows who this is from", "Tide TV")
  fight(tab, "D4")
  file = download_all(tab)
  expect file.ids() == ["D1", "D4"] and file.count("From: Tide TV") == 2
}

test "a case in another pile is neither in the file nor said to be left out" {
  set_time_limit(120s)
  tab = open_four_disputes(fought: ["D2", "D3", "D1"])
  mark_sent(tab)
  for (id, button) in [("D3", "We lost"), ("D4", "Accept")] {
    show(tab, id)
    press(tab, button)
  }

  file = download_all(tab)
  expect file.ids() == ["D2"] and file.notice == "The file has 1 statement."
  show(tab, "D1")
  press(tab, "Take back the mark")
  expect download_all(tab).ids() == ["D2", "D1"]
}

test "a fight is in the file up to its deadline, and is then left out" {
  set_time_limit(120s)
  on_the_day = come_back(open_four_disputes(fought: ["D1", "D2"]), 2)
  expect download_all(on_the_day).ids() == ["D2", "D1"]

  late = come_back(on_the_day, 1)
  file = download_all(late)
  expect file.name == "statements-2027-03-04.txt"
  expect file.ids() == ["D1"] and file.count("Date: Mar 1, 2027") == 1
  expect file.notice == "The file has 1 statement. 1 was left out because its deadline has passed."
  expect late.texts(css(".case-row strong")) == ["Viewer 2", "Viewer 1"]
  expect own_download(late, "D2").starts_with("Evidence statement for dispute D2")

  last_day = come_back(late, 6)
  expect not is_unavailable(last_day)
  expect is_unavailable(come_back(last_day, 1))
}

test "the sample's missed fight is left out" {
  set_time_limit(120s)
  tab = open_tab("/")
  expect is_unavailable(tab)
  fight(tab, "DP-4858")
  file = download_all(tab)
  expect file.text == own_download(tab, "DP-4858")
  expect file.notice == "The file has 1 statement. 1 was left out because its deadline has passed."
}

test "the file has the rows that are out of sight too" {
  set_time_limit(240s)
  tab = open_four_disputes()
  ids = List.filled_by(60, at => "E{(at + 1).zero_pad(2)}")
  rows = List.filled_by(60, at => dispute(number: 101 + at, id: ids[at]))
  tab.click("Add disputes")
  drop_disputes(tab, rows)
  import_history(tab, List.filled_by(60, at => 101 + at).flat_map(it => usual(number: it)))
  for id in reverse ids { fight(tab, id) }

  file = download_all(tab)
  expect file.ids() == ids and file.count(rule) == 59
  expect file.notice == "The file has 60 statements."
}

test "a statement that gets a warning in another tab is left out, and counted once" {
  set_time_limit(120s)
  tab = come_back(open_four_disputes(fought: ["D1", "D2", "D3"]), 3)
  expect download_all(tab).ids() == ["D1", "D3"]
  other = open_tab("/")
  import_more(other, ["a-1", "A-2"].map(it => cancellation(account: it)))
  file = press_download_all(tab)
  expect file.ids() == ["D3"]
  expect file.notice
    == "The file has 1 statement. 1 was left out because its deadline has passed. 1 was left out because it has a warning."

  other.store_file("accounts/A-3", "scribble".bytes)
  expect is_unavailable(tab)
}

test "a press just after midnight goes by the new day" {
  set_time_limit(120s)
  has_another = each(true, false)
  tab = come_back(open_four_disputes(fought: if has_another { ["D2", "D1"] } else { ["D2"] }), 2)
  midnight = time.parse("2027-03-04T00:00:00Z") else panic("that's a time")
  wait(midnight - Clock.now() - 1m)
  tab.reload()
  tab.click(css("[role=tab]", showing: "To send"))
  wait(2m)
  expect tab.texts(css(".case-row .when"))[0] == "Due today"

  if has_another {
    file = press_download_all(tab)
    expect file.name == "statements-2027-03-04.txt" and file.ids() == ["D1"]
  } else {
    press(tab, "Download all")
    expect tab.downloads().is_empty() and tab.is_disabled("Download all")
    expect take_notice(tab)
      == "Nothing was downloaded. 1 was left out because its deadline has passed."
  }
}

test "only the pile to send has the button, which is above its rows at any width" {
  tab = open_tab("/")
  tab.resize(each(320, 1280), 700)
  for pile in ["Open 11", "Contested 2", "Closed 11"] {
    tab.click(pile)
    expect not tab.is_visible("Download all")
  }

  tab.click("To send 1")
  button = tab.bounding_box("Download all")
  expect tab.is_visible("Download all") and not tab.overflows_horizontally(css("html"))
  expect button.y + button.height <= tab.bounding_box(css(".case-row")).y
}
