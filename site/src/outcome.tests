import test_tabs { becomes_true, css, wait }
import ./tabs { browse, finish_day, open_quietly, text_of }

with test_tabs

test "a profit earns a star, and leads on to the next day" {
  tab = browse()
  finish_day(tab, [4, 14])
  expect text_of(tab, ".outcome h2") == "Home with a profit"
  expect text_of(tab, ".outcome p") == "You came with 100 Suns, and leave with 111 Suns."
  expect tab.count(css(".outcome .earned")) == 1
  expect text_of(tab, ".goal") == "101 Suns | 135 Suns | 171 Suns"
  tab.click("On to day 2")
  expect tab.address() == "/?day=2"
  tab.click("Start")
  expect text_of(tab, ".purse") == "100 Suns"
  expect text_of(tab, ".clock span") == "Day 2, lap 1 of 4 | 40 stalls to the bell"
}

test "a win on the last day leads on to no other" {
  tab = browse(address: "/?day=9999")
  finish_day(tab, [4, 7, 10])
  expect text_of(tab, ".outcome p") == "You came with 100 Suns, and leave with 106 Suns."
  expect tab.name_of(css(".outcome .stars")) == "1 of 3 stars"
  expect text_of(tab, ".choices button")
    == "Go over my walk | Try this day again | Watch the old hand"
}

test "a purse of the wrong coins wins nothing, however full" {
  tab = browse()
  finish_day(tab, [5])
  expect text_of(tab, ".outcome p") == "The bell rang on 122 Gulls, and only Suns count."
  expect tab.count(css(".outcome .earned")) == 0 and not tab.is_visible("On to day 2")
  tab.click("Try this day again")
  wait(2s)
  expect text_of(tab, ".amount") == "100 Suns | 78 Moons"
}

test "a click that's just too late for the last stall leaves the receipt on the screen" {
  set_time_limit(120s)
  tab = open_quietly()
  tab.click("Brisk")
  tab.click("Start")
  wait(1.8s * 29 + 1s)
  tab.click("Trade")
  wait(1.8s * 10)
  expect text_of(tab, ".terms h2") == "Zeno offers"
  tab.hover("Trade")
  expect becomes_true(2s, () => tab.count(css(".receipt")) == 1)
  wait(200ms)
  tab.pointer_down()
  tab.pointer_up()
  expect text_of(tab, ".receipt h2") == "Your receipt for day 1"
}

test "however a day ends, no button drops the receipt in the first moments after the bell" {
  set_time_limit(120s)

  // These end in a win, with the wrong coins, and with the old hand's receipt.
  (opening, trades) = each(("Start", 2), ("Start", 1), ("Watch the old hand", 0))
  tab = open_quietly()
  tab.click("Brisk")
  tab.click(opening)
  wait(1.8s * 4 + 1s)
  for _ in 0..trades {
    tab.click("Trade")
    wait(1.8s * 10)
  }

  wait(1.8s * (35 - 10 * trades))
  expect becomes_true(5s, () => tab.count(css(".receipt")) == 1)
  receipt = text_of(tab, ".receipt")
  for _ in 0..3 {
    for label in tab.texts(css(".panel button")) {
      if tab.is_enabled(label) { tab.click(label) }
      expect text_of(tab, ".receipt") == receipt
    }

    wait(400ms)
  }

  expect tab.texts(css(".panel button")).all(label => tab.is_enabled(label))
}

expect [99, 100, 206, 207, 208].map(coins => verdict(Purse { currency: :sun, coins }, 207)) == [
  "Home, but poorer",
  "Home with what you brought",
  "Home with a profit",
  "Level with the old hand",
  "You beat the old hand!",
]
