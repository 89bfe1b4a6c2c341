// Coming to a day by the browser's Back and Forward.
import test_tabs { BrowserTab, css, wait }
import ./tabs { open_quietly, text_of, walk_on }

with test_tabs

// Chromium keeps a page that's left, and Back wakes it just as it was. The simulated browser loads
// it afresh, so this asks for a box, which moves the test to Chromium.
fn open_in_chromium() -> BrowserTab {
  tab = open_quietly()
  _ = tab.bounding_box(css("main"))
  tab.click("Browse")
  tab
}

fn start(tab: BrowserTab) {
  tab.click("Start")
  wait(2s)
}

fn trade_after(tab: BrowserTab, stalls: Int) {
  walk_on(tab, stalls)
  tab.click("Trade")
}

fn standing(tab: BrowserTab) -> Text { text_of(tab, ".paused .primary, .purse, .clock span") }

test "Back, Forward and a reload all show the walk that was played since the welcome was left" {
  set_time_limit(120s)
  tab = open_in_chromium()
  tab.visit("/")
  start(tab)
  trade_after(tab, 4)
  trade_after(tab, 10)
  at_nell = "Resume | 111 Suns | Day 1, lap 2 of 4 | 26 stalls to the bell"
  tab.back()
  expect standing(tab) == at_nell and tab.is_focused("Resume")
  tab.forward()
  expect standing(tab) == at_nell
  tab.reload()
  expect standing(tab) == at_nell
}

test "Back shows the receipt and the result of a walk that has been finished since" {
  set_time_limit(120s)
  tab = open_in_chromium()
  start(tab)
  trade_after(tab, 4)
  walk_on(tab, 1)
  tab.visit("/")
  tab.click("Resume")
  trade_after(tab, 9)
  walk_on(tab, 26)
  tab.back()
  expect text_of(tab, ".receipt h2, .balance strong")
    == "Your receipt for day 1 | 100 Suns | 111 Suns"
  expect text_of(tab, ".goals p").ends_with("Your best is 111.")
  expect tab.stored(:local, "ledger") == `{"entries":[{"day":1,"suns":111,"par":207,"stars":1}]}`
}
