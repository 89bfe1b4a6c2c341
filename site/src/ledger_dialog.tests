import json
import test_tabs { BrowserTab, css, wait }
import ./ledger { Entry, Ledger }
import ./tabs { browse, finish_day, open_quietly, text_of, windows_where }

with test_tabs

fn saved(tab: BrowserTab) -> List<Entry> {
  text = tab.stored(:local, "ledger") else return []
  json.try_decode<Ledger>(text)?.entries else panic("The ledger can't be read.")
}

test "a win is in the ledger after a reload, and the next visit opens the next day" {
  tab = browse()
  finish_day(tab, [4, 14])
  tab.reload()
  tab.visit("/")
  expect text_of(tab, ".goals p").ends_with("on day 2.")
  expect saved(tab) == [Entry { day: 1, suns: 111, par: 207, stars: 1 }]
}

test "a ledger that can't be read is started afresh, with no notice" {
  tab = open_quietly()
  welcome = tab.screen()
  tab.store(:local, "ledger", `{"entries":[{"day":2,"suns":150,"par":209}]}`)
  tab.visit("/")
  expect tab.address() == "/?day=1" and tab.screen() == welcome
  tab.click("Browse")
  tab.click("Start")
  wait(2s)
  finish_day(tab, [4, 14])
  expect saved(tab) == [Entry { day: 1, suns: 111, par: 207, stars: 1 }]
}

test "the ledger lists each day's best in order, and opens a day" {
  tab = open_quietly()
  entries = [
    Entry { day: 10, suns: 190, par: 230, stars: 3 },
    Entry { day: 1, suns: 111, par: 207, stars: 1 },
  ]
  tab.resize(360, 640)
  tab.store(:local, "ledger", json.encode(Ledger { entries }))
  tab.click("Ledger")
  expect tab.texts(css("tbody td:not(:has(.stars))"))
    == ["Day 1", "111", "207", "Day 10", "190", "230"]
  expect tab.count(css("tbody .earned")) == 4
  (stars, field) = (
    tab.bounding_box(css("tbody .stars:has(:nth-child(3).earned)")),
    tab.bounding_box(css("dialog input")),
  )
  expect stars.x + stars.width <= field.x + field.width
  tab.click("Day 10")
  expect text_of(tab, ".goals p").ends_with("on day 10. | Your best is 190.")
}

test "two tabs both get their results into the ledger" {
  set_time_limit(120s)
  (first, second) = (browse(), browse(address: "/?day=2"))
  finish_day(first, [4, 14])
  finish_day(second, [])
  expect saved(first).map(entry => (entry.day, entry.suns)) == [(1, 111), (2, 100)]
}

test "watching the old hand earns nothing" {
  tab = open_quietly()
  tab.click("Watch the old hand")
  wait(90s)
  expect tab.is_visible("The old hand's day")
  expect saved(tab).is_empty()
}

test "the ledger pauses the walk, and takes only a real day's number" {
  tab = browse()
  tab.click("Ledger")
  expect tab.count(css(".paused")) == 1
  expect tab.is_visible("Finish a day in Suns, and it's written here.")
  for wrong in ["", "0", "soon"] {
    tab.type(css("dialog input"), wrong)
    expect tab.is_disabled("Go")
  }

  tab.type(css("dialog input"), "40")
  tab.click("Go")
  expect tab.address() == "/?day=40" and tab.is_visible("Start")
}

test "in any window, no heading or figure in the ledger is cut short" {
  tab = open_quietly()
  widest = Entry { day: 9999, suns: 888, par: 888, stars: 3 }
  tab.store(:local, "ledger", json.encode(Ledger { entries: [widest] }))
  tab.click("Ledger")
  expect tab.texts(css("th")) == ["Day", "Best", "Rival", "Stars"]

  // A heading's words are clipped by an element inside its cell.
  expect windows_where(tab, _ => tab.overflows_horizontally(css("th *, td, td *"))) == []
}
