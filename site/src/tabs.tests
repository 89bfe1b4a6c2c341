// Steps that the page tests share.
import test_tabs { BrowserTab, css, open_tab, wait }

// Sound would move a test to Chromium, where a whole day takes half a minute.
pub fn open_quietly(address: Str = "/") -> BrowserTab {
  tab = open_tab(address)
  if tab.is_visible("Turn sound off") { tab.click("Turn sound off") }
  tab.set_frame_rate(10)
  tab
}

// Opens a day at a browsing pace, and waits at the first stall.
pub fn browse(address: Str = "/") -> BrowserTab {
  tab = open_quietly(address: address)
  tab.click("Browse")
  tab.click("Start")
  wait(2s)
  tab
}

pub fn walk_on(tab: BrowserTab, stalls: Int) {
  for _ in 0..stalls {
    tab.click("Walk on")
    wait(1.5s)
  }
}

pub fn text_of(tab: BrowserTab, selector: Str) -> Text { tab.texts(css(selector)).join(" | ") }

// Walks from the first stall to the bell, and trades at these stops.
pub fn finish_day(tab: BrowserTab, presses: [Int]) {
  for stop in 0..40 {
    if presses.has(stop) { tab.click("Trade") }
    walk_on(tab, 1)
  }
}
