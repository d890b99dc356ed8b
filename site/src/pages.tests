// What the page tests share. A test's clock starts on March 1, 2027, and a first visit shows the
// sample.
import test_tabs { BrowserTab, css }

// All that's disputed, and then what's open, accepted, contested, won and lost.
pub fn totals(tab: BrowserTab) -> List<Text> { tab.texts(css(".money dd")) }

pub fn open_case(tab: BrowserTab, customer: Str) {
  tab.click(css(".case-row strong", text: customer))
}
