import test_tabs { BrowserTab, becomes_true, css, wait }
import ./tabs { browse, finish_day, open_quietly, text_of, walk_on }

with test_tabs

fn stalls_left(tab: BrowserTab) -> Text { text_of(tab, ".clock span:last-child") }

test "a whole day at the Brisk pace takes 1.8 seconds a stall" {
  tab = open_quietly()
  tab.set_frame_rate(20)
  tab.click("Brisk")
  expect text_of(tab, "[aria-pressed=true]") == "Brisk"
  expect text_of(tab, ".pace-hint") == "You pass a stall in under two seconds."
  tab.click("Start")
  wait(1.8s * 4 + 400ms)
  expect text_of(tab, ".terms h2") == "Coming up: Nell" and tab.is_disabled("Trade")
  wait(800ms)
  tab.click("Trade")
  expect text_of(tab, ".purse") == "86 Embers"
  wait(1.8s * 10)
  tab.click("Trade")
  wait(1.8s * 25)
  expect stalls_left(tab) == "1 stall to the bell"
  wait(3s)
  expect text_of(tab, ".sum") == "100 × 0.86 = 86.00 | 86 × 1.30 = 111.80"
  expect text_of(tab, ".goals p").ends_with("Your best is 111.")
}

test "a change of pace takes effect at once, and keeps the walker's place and purse" {
  tab = browse()
  tab.click("Trade")
  walk_on(tab, 1)

  // From Bram's counter, the rest of that stop takes 1.1 seconds at a stroll.
  tab.click("Stroll")
  wait(800ms)
  expect text_of(tab, ".terms h2") == "Bram offers"
  expect text_of(tab, ".amount") == "78 Moons | 120 Gulls"
  wait(600ms)
  expect text_of(tab, ".terms h2") == "Passing Yusra"

  tab.click("Brisk")
  wait(1.8s * 5)
  expect stalls_left(tab) == "33 stalls to the bell"

  // This is Kofi's open ground, so the walker still has to get to the counter.
  expect text_of(tab, ".terms h2") == "Coming up: Kofi"
  tab.click("Browse")
  wait(1m)
  expect text_of(tab, ".terms h2") == "Kofi offers" and text_of(tab, ".purse") == "78 Moons"
}

test "Space still trades when a pace's button has the focus" {
  tab = open_quietly()
  tab.click("Start")
  wait(1.5s)
  tab.click("Brisk")
  expect tab.is_focused("Brisk")
  tab.press("space")
  expect text_of(tab, ".purse") == "78 Moons"
}

test "a change of pace doesn't end a pause" {
  tab = browse()
  tab.click("Pause")
  tab.click("Brisk")
  wait(1m)
  tab.click("Resume")
  expect text_of(tab, ".terms h2") == "Orla offers"
  wait(1s)
  expect text_of(tab, ".terms h2") == "Passing Bram"
}

test "leaving the page pauses the walk at any pace" {
  tab = open_quietly()
  tab.click(each("Browse", "Stroll", "Brisk"))
  tab.click("Start")
  tab.hide()
  tab.show()
  wait(1m)
  expect stalls_left(tab) == "40 stalls to the bell" and tab.is_visible("Resume")
}

test "nothing on the page moves on while a dialog is open" {
  tab = open_quietly()
  tab.click("Start")
  wait(1.5s)
  tab.click(each("How to play", "Ledger"))
  tab.press("p")
  wait(1m)
  tab.click("Close")
  expect stalls_left(tab) == "40 stalls to the bell" and tab.is_visible("Resume")
}

test "with one frame a second, every stall still makes its offer" {
  tab = open_quietly()
  tab.set_frame_rate(1)
  tab.click("Brisk")
  tab.click("Start")
  for changer in ["Orla", "Bram", "Yusra"] {
    tab.click("Walk on")
    expect becomes_true(10s, () => text_of(tab, ".terms h2") == "{changer} offers")
    tab.click("Trade")
  }

  expect text_of(tab, ".purse") == "102 Ferns"
}

test "whoever stops watching part way starts afresh, and gets only their own result" {
  tab = open_quietly()
  tab.click("Browse")
  tab.click("Watch the old hand")
  wait(20s)
  expect stalls_left(tab) == "29 stalls to the bell" and text_of(tab, ".purse") != "100 Suns"
  if each(false, true) {
    tab.click("Pause")
    tab.click("Start over")
  } else {
    tab.click("Stop watching")
  }

  wait(2m)
  expect tab.stored(:local, "ledger") is none
  expect tab.count(css("#walker.old-hand")) == 0 and tab.count(css("#mosaic .trade-arrow")) == 0

  tab.click("Start")
  wait(1m)
  expect text_of(tab, ".rounding") == "100 × 0.78 = 78.00, with nothing to round"
  finish_day(tab, [4, 14])
  expect text_of(tab, ".receipt h2") == "Your receipt for day 1"
  expect text_of(tab, ".got") == "86 Embers | 111 Suns"
  expect text_of(tab, ".goals p").ends_with("Your best is 111.")
}

test "a watcher can hurry the old hand, but can't trade or change the result" {
  tab = open_quietly(address: "/?day=12")
  tab.click("Watch the old hand")
  expect tab.count(css("#walker.old-hand")) == 1
  for _ in 0..100 {
    tab.press("space")
    tab.press("right")
    wait(300ms)
  }

  expect text_of(tab, ".balance strong") == "100 Suns | 254 Suns"
  expect tab.stored(:local, "ledger") is none
}

test "after watching to the bell, the player's own day counts" {
  tab = open_quietly()
  tab.click("Watch the old hand")
  wait(90s)
  tab.click("Play this day")
  wait(3m)
  expect text_of(tab, ".balance strong") == "100 Suns | 100 Suns"
  expect text_of(tab, ".goals p").ends_with("Your best is 100.")
}

test "the old hand makes what the first screen says" {
  tab = open_quietly()
  expect text_of(tab, ".goals p") == "Your rival, the old hand, makes 207 on day 1."
  tab.click("Watch the old hand")
  wait(90s)
  expect text_of(tab, ".receipt h2") == "The old hand's receipt for day 1"
  expect text_of(tab, ".balance strong") == "100 Suns | 207 Suns"
}
