import random
import test_tabs { BrowserTab, css, role, wait }
import ./tabs {
  at_receipt, browse, finish_day, go_to, open_quietly, pace_of, picture, practice_from, standing,
  text_of, walk_on,
}

with test_tabs

// Trades at Nell on day 1, and walks on to Kofi with 86 Embers.
fn at_kofi() -> BrowserTab {
  tab = browse()
  walk_on(tab, 4)
  tab.click("Trade")
  walk_on(tab, 3)
  tab
}

const paused_at_kofi =
  "Resume | Start over | 86 Embers | Day 1, lap 1 of 4 | 33 stalls to the bell | Kofi offers"

fn is_at_welcome(tab: BrowserTab, day: Int) -> Bool {
  tab.is_visible(role(:button, "Start")) and tab.has_text(css(".goals"), "on day {day}.")
}

test "after a reload, a walk goes on from where it was to the same receipt" {
  tab = at_kofi()
  square = text_of(tab, ".stall, .news")
  tab.reload()
  expect standing(tab) == paused_at_kofi and tab.is_focused("Resume")
  expect text_of(tab, ".stall, .news") == square
  expect pace_of(tab) == "Browse"
  tab.click("Resume")
  wait(1m)
  expect text_of(tab, ".terms h2, .amount") == "Kofi offers | 86 Embers | 91 Moons"
  expect text_of(tab, ".rounding").starts_with("86 × 1.06 = ")
  walk_on(tab, 7)
  tab.click("Trade")
  walk_on(tab, 26)
  expect text_of(tab, ".sum") == "100 × 0.86 = 86.00 | 86 × 1.30 = 111.80"
  expect text_of(tab, ".balance strong") == "100 Suns | 111 Suns"
}

test "a receipt comes back after a reload, and after watching the old hand" {
  set_time_limit(120s)
  tab = browse()
  finish_day(tab, [4, 14])
  shown = ".receipt, .outcome, .goals, .choices"
  at_the_bell = text_of(tab, shown)
  tab.reload()
  expect text_of(tab, ".receipt h2") == "Your receipt for day 1"
  expect text_of(tab, shown) == at_the_bell
  expect tab.stored(:local, "ledger") == `{"entries":[{"day":1,"suns":111,"par":207,"stars":1}]}`

  wait(1s)
  tab.click("Watch the old hand")
  wait(20s)
  match each("Stop watching", "Start over", "reload", "reload at the bell") {
    "Stop watching" => tab.click("Stop watching")
    "Start over" => {
      tab.click("Pause")
      tab.click("Start over")
    }
    "reload" => tab.reload()
    else => {
      wait(70s)
      expect tab.is_visible("The old hand's day")
      tab.reload()
    }
  }

  expect text_of(tab, shown) == at_the_bell
  tab.visit("/")
  expect is_at_welcome(tab, 2)
}

test "a deal that was made just before a reload stays made" {
  tab = browse()
  tab.click("Trade")
  tab.reload()
  tab.click("Resume")
  expect tab.attribute(css("#stall-orla .line:not(.held)"), "aria-label") == "Suns to Moons at 0.74"
  tab.press("space")
  expect text_of(tab, ".purse, .terms h2") == "78 Moons | Traded with Orla"
  walk_on(tab, 1)
  expect text_of(tab, ".terms h2, .amount") == "Bram offers | 78 Moons | 120 Gulls"
  expect text_of(tab, ".rounding").starts_with("78 × 1.54 = ")
}

test "a walk that was left on open ground comes back there" {
  tab = open_quietly()
  tab.click("Start")
  wait(3.2s * 4 + 600ms)
  expect text_of(tab, ".terms h2") == "Coming up: Nell"
  tab.reload()
  tab.click("Resume")
  tab.press("space")
  expect text_of(tab, ".purse, .terms h2") == "100 Suns | Coming up: Nell"
}

test "trying a day again replaces its receipt without asking, and leaves the ledger alone" {
  tab = browse()
  finish_day(tab, [4, 14])
  saved_ledger = tab.stored(:local, "ledger")
  if each(false, true) {
    tab.click("Try this day again")
  } else {
    tab.click("Watch the old hand")
    wait(90s)
    tab.click("Play this day")
  }

  tab.reload()
  expect standing(tab)
    == "Resume | Start over | 100 Suns | Day 1, lap 1 of 4 | 40 stalls to the bell | Coming up: Orla"
  expect tab.stored(:local, "ledger") == saved_ledger
}

test "On to day brings back that day's receipt, which a double click can't throw away" {
  set_time_limit(120s)
  tab = browse(address: "/?day=2")
  finish_day(tab, [])
  tab.visit("/?day=1")
  tab.click("Start")
  wait(2s)
  finish_day(tab, [4, 14])
  tab.click("On to day 2")
  expect text_of(tab, ".receipt h2") == "Your receipt for day 2"
  expect tab.is_disabled("Try this day again")
}

test "two tabs on one day each go on with their own walk, and the one that moved last is kept" {
  (first, second) = (open_quietly(), open_quietly())
  for tab in [first, second] {
    tab.click("Browse")
    tab.click("Start")
  }

  wait(2s)
  first.click("Trade")
  walk_on(second, 4)
  second.click("Trade")
  walk_on(first, 1)
  expect text_of(first, ".purse, .terms h2") == "78 Moons | Bram offers"
  expect text_of(second, ".purse, .terms h2") == "86 Embers | Traded with Nell"

  // A pause, a change of pace and leaving the page aren't moves.
  second.click("Pause")
  second.click("Brisk")
  expect pace_of(first) == "Browse"
  second.click("Browse")
  second.click("Resume")
  wait(2s)
  second.hide()
  second.reload()
  expect text_of(second, ".purse, .terms h2") == "78 Moons | Bram offers"
}

test "a damaged walk opens at its welcome, and harms no other walk and no ledger" {
  set_time_limit(120s)
  tab = browse(address: "/?day=3")
  tab.click("Trade")
  day_3 = text_of(tab, ".purse, .clock")
  go_to(tab, 1)
  tab.click("Start")
  wait(2s)
  tab.click("Trade")
  walk_on(tab, 1)
  tab.click("Trade")
  saved_ledger = `{"entries":[{"day":2,"suns":150,"par":209,"stars":2}]}`
  tab.store(:local, "ledger", saved_ledger)

  // In the first of these, Bram is paid in Suns, which he doesn't take.
  (whole, damage) = each(
    ("[0,1]", "[1]"),
    ("[0,1]", "[0,{"1,".repeat(100_000)}1]"),
    ("[0,1]", "[-1]"),
    (`"stop":1`, `"stop":41`),
    (`"stop":1,`, ""),
    ("browse", "gallop"),
    ("}", ""),
  )
  text = tab.stored(:local, "walk/1") else panic("day 1 wasn't kept")
  tab.store(:local, "walk/1", text.replace(whole, damage))
  tab.reload()
  expect is_at_welcome(tab, 1)
  go_to(tab, 3)
  expect tab.is_visible("Resume") and text_of(tab, ".purse, .clock") == day_3
  expect tab.stored(:local, "ledger") == saved_ledger
  go_to(tab, 2)
  expect text_of(tab, ".goals p").ends_with("Your best is 150.")
}

test "a day with no walk has the pace that was last in use" {
  tab = open_quietly()
  expect pace_of(tab) == "Stroll"
  tab.click("Browse")
  tab.reload()
  expect is_at_welcome(tab, 1) and pace_of(tab) == "Browse"
}

test "opening a kept walk puts its pace in use, and so does choosing one while watching" {
  tab = browse()
  by_address = each(false, true)
  for (day, pace) in [(3, "Browse"), (4, "Brisk"), (1, "Browse"), (4, "Browse")] {
    if by_address { tab.visit("/?day={day}") } else { go_to(tab, day) }
    expect (day, pace_of(tab)) == (day, pace)
    if day == 3 { tab.click("Brisk") }
  }

  tab.click("Watch the old hand")
  tab.click("Stroll")
  tab.click("Stop watching")
  expect is_at_welcome(tab, 4) and pace_of(tab) == "Stroll"
}

test "a pace that's chosen in another tab isn't in use here, even after a practice" {
  tab = at_receipt(1, [4, 14])
  practice_from(tab, 4)
  tab.click("Stroll")
  open_quietly(address: "/?day=2").click("Brisk")
  go_to(tab, 3)
  expect pace_of(tab) == "Browse"
  tab.reload()
  expect pace_of(tab) == "Brisk"
}

test "a puzzle comes back with no clock, whatever pace was chosen on another day" {
  tab = open_quietly()
  tab.click("Start")
  wait(2s)
  tab.click("Pause")
  tab.click("Browse")
  tab.visit("/?day=3")
  tab.click("Brisk")
  tab.click("Start")
  tab.visit("/?day=1")
  tab.click("Resume")
  wait(1m)
  expect pace_of(tab) == "Browse" and text_of(tab, ".terms h2") == "Orla offers"
  tab.visit("/?day=3")
  expect pace_of(tab) == "Brisk"
}

test "a look at another day, and watching there, leave the walk for an address with no day" {
  set_time_limit(120s)
  tab = at_kofi()
  go_to(tab, 3)
  expect is_at_welcome(tab, 3) and tab.count(css("dialog")) == 0
  tab.click("Watch the old hand")
  tab.press("p")
  tab.press("p")
  wait(90s)
  expect text_of(tab, ".balance strong") == "100 Suns | 228 Suns"
  tab.reload()
  expect is_at_welcome(tab, 3)
  tab.visit("/")
  expect standing(tab) == paused_at_kofi
}

test "an address with no day opens the day that was last walked, until that walk is over" {
  tab = browse(address: "/?day=5")
  tab.visit("/?day=7")
  tab.click("Start")
  tab.visit("/?day=5")
  tab.click("Brisk")
  tab.visit("/")
  expect tab.address() == "/?day=7" and tab.is_visible("Resume")

  tab.visit("/?day=5")
  tab.click("Resume")
  tab.visit("/")
  expect tab.address() == "/?day=5"

  tab.click("Resume")
  wait(80s)
  expect text_of(tab, ".receipt h2") == "Your receipt for day 5"
  tab.visit("/")
  expect is_at_welcome(tab, 1)
}

test "a reload stays on its day, though another tab has walked a different one since" {
  tab = open_quietly()
  _ = browse(address: "/?day=3")
  tab.reload()
  expect is_at_welcome(tab, 1)
}

test "Start over asks before it forgets a trade, and declining has the focus" {
  tab = at_kofi()
  saved_ledger = `{"entries":[{"day":1,"suns":150,"par":207,"stars":2}]}`
  tab.store(:local, "ledger", saved_ledger)
  tab.click("Pause")
  tab.click("Start over")
  expect tab.is_focused("Keep my walk")

  // The walk can't be resumed behind the question.
  tab.press("p")
  tab.press(each("space", "escape"))
  expect tab.count(css("dialog")) == 0 and standing(tab) == paused_at_kofi
  tab.reload()
  expect standing(tab) == paused_at_kofi

  tab.click("Start over")
  tab.click("Forget this walk")
  expect is_at_welcome(tab, 1) and tab.is_focused("Start")
  tab.reload()
  expect is_at_welcome(tab, 1) and tab.stored(:local, "ledger") == saved_ledger
}

test "starting over from a pause puts everything back" {
  tab = browse()
  tab.click("Trade")
  tab.click("Pause")
  tab.click("Start over")
  tab.click("Forget this walk")
  tab.click("Start")
  wait(2s)
  expect text_of(tab, ".rounding") == "100 × 0.78 = 78.00, with nothing to round"
}

test "Start over doesn't ask if no trade has been made" {
  tab = browse()
  walk_on(tab, 7)
  tab.click("Pause")
  tab.click("Start over")
  expect is_at_welcome(tab, 1) and tab.count(css("dialog")) == 0
  tab.reload()
  expect is_at_welcome(tab, 1)
}

test "Start over asks if the trade that it would forget was made in another tab" {
  first = browse()
  first.click("Pause")
  second = open_quietly()
  second.click("Resume")
  second.click("Trade")
  first.click("Start over")
  expect first.is_focused("Keep my walk")
}

test "if the browser can't save, the game says so and plays to the bell" {
  tab = open_quietly()
  tab.set_storage_full(true)
  tab.click("Browse")
  tab.click("Start")
  wait(2s)
  expect text_of(tab, ".unsaved")
    == "This browser can't save, so a reload would lose your latest moves."
  finish_day(tab, [4, 14])
  tab.click("Watch the old hand")
  tab.click("Stop watching")
  expect text_of(tab, ".balance strong") == "100 Suns | 111 Suns"
}

test "a walk that couldn't be saved is saved whole at the next move that can be" {
  tab = browse()
  tab.set_storage_full(true)
  walk_on(tab, 4)
  tab.click("Trade")
  expect tab.count(css(".unsaved")) == 1
  tab.set_storage_full(false)
  walk_on(tab, 3)
  expect tab.count(css(".unsaved")) == 0
  tab.reload()
  expect standing(tab) == paused_at_kofi
}

test "Start over forgets a walk that couldn't be saved" {
  tab = browse()
  tab.set_storage_full(true)
  walk_on(tab, 1)
  tab.click("Pause")
  tab.click("Start over")
  expect is_at_welcome(tab, 1)
}

type Deed = play | play_to_the_bell | change_pace | watch | start_over | leave

test "whatever is done on other days, and however much watching, each day opens as it was left" {
  set_time_limit(5m)
  var rng = random.new(each(1..=4))
  tab = open_quietly()
  var day = 1, left = Map<Int, Text>()
  for _ in 0..60 {
    wait(1s)
    is_paused = tab.is_visible("Resume")
    match Deed.all[rng.below(Deed.all.size)] {
      :play => {
        tab.click("Browse")
        tab.click(way_to_walk(tab))
        for _ in 0..rng.below(8) {
          wait(1.5s)
          tab.press(if rng.below(2) == 0 { "space" } else { "right" })
        }

        tab.press("p")
      }
      :play_to_the_bell => {
        if not is_paused { continue }
        tab.click("Resume")
        while not tab.is_visible("Try this day again") {
          tab.press("right")
          wait(500ms)
        }
      }
      :change_pace => tab.click(["Browse", "Stroll", "Brisk"][rng.below(3)])
      :start_over => {
        if not is_paused { continue }
        tab.click("Start over")
        if tab.is_visible("Forget this walk") { tab.click("Forget this walk") }
        expect is_at_welcome(tab, day)
      }
      :watch => {
        if is_paused { continue }
        tab.click("Watch the old hand")
        wait(12s)
        tab.click("Brisk")
        tab.click("Stop watching")
        expect picture(tab) == (left.get(day) else "")
      }
      :leave => {
        day = 1 + rng.below(3)
        tab.visit("/?day={day}")
        expect picture(tab) == (left.get(day) else "")
      }
    }

    left[day] = picture(tab)
  }
}

fn way_to_walk(tab: BrowserTab) -> Text {
  if tab.is_visible("Resume") { return "Resume" }
  if tab.is_visible(role(:button, "Start")) { "Start" } else { "Try this day again" }
}

test "the longest walk, with a trade at every stall, comes back whole" {
  set_time_limit(120s)
  tab = browse(address: "/?day=12")
  finish_day(tab, List.filled_by(40, stop => stop))
  receipt = text_of(tab, ".receipt")
  tab.reload()
  expect tab.count(css(".sum")) == 40 and text_of(tab, ".receipt") == receipt
}
