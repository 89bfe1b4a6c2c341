// Coming to a day by the browser's Back and Forward.
import random
import test_tabs { BrowserTab, css, wait }
import ./tabs {
  come_back_to, go_to, open_quietly, pace_of, picture, practice_from, standing, text_of, walk_on,
}

with test_tabs

// Chromium keeps a page that's left, and Back wakes it just as it was. The simulated browser loads
// it afresh, so this asks for a box, which moves the test to Chromium.
fn move_to_chromium(tab: BrowserTab) { _ = tab.bounding_box(css("main")) }

fn open_in_chromium() -> BrowserTab {
  tab = open_quietly()
  move_to_chromium(tab)
  tab.click("Browse")
  tab
}

fn start(tab: BrowserTab) {
  tab.click("Start")
  wait(2s)
}

fn trade_after(tab: BrowserTab, stalls: Int) {
  walk_on(tab, stalls)
  tab.click("Trade")
}

test "Back, Forward and a reload all show the walk that was played since the welcome was left" {
  set_time_limit(120s)
  tab = open_in_chromium()
  tab.visit("/")
  start(tab)
  trade_after(tab, 4)
  trade_after(tab, 10)
  at_nell =
    "Resume | Start over | 111 Suns | Day 1, lap 2 of 4 | 26 stalls to the bell | Traded with Nell"
  tab.back()
  expect standing(tab) == at_nell and tab.is_focused("Resume")
  tab.forward()
  expect standing(tab) == at_nell
  tab.reload()
  expect standing(tab) == at_nell
}

test "Back shows the receipt and the result of a walk that has been finished since" {
  set_time_limit(120s)
  tab = open_in_chromium()
  start(tab)
  trade_after(tab, 4)
  walk_on(tab, 1)
  tab.visit("/")
  tab.click("Resume")
  trade_after(tab, 9)
  walk_on(tab, 26)
  tab.back()
  expect text_of(tab, ".receipt h2, .balance strong")
    == "Your receipt for day 1 | 100 Suns | 111 Suns"
  expect text_of(tab, ".goals p").ends_with("Your best is 111.")
  expect tab.stored(:local, "ledger") == `{"entries":[{"day":1,"suns":111,"par":207,"stars":1}]}`
}

test "Back to a day with no walk has the pace and the sound that were last chosen" {
  tab = open_in_chromium()
  tab.visit("/?day=2")
  tab.click("Brisk")
  tab.click("Turn sound on")
  tab.back()
  expect tab.address() == "/?day=1" and pace_of(tab) == "Brisk" and tab.is_visible("Turn sound off")
}

test "Back leaves no dialog open, and no question about an earlier walk" {
  tab = open_in_chromium()
  start(tab)
  tab.click("Trade")
  tab.click("Pause")
  tab.click(each("Start over", "Ledger", "How to play"))
  expect tab.count(css("dialog")) == 1
  tab.visit("/")
  tab.click("Resume")
  trade_after(tab, 1)
  tab.back()
  expect tab.count(css("dialog")) == 0
  expect standing(tab)
    == "Resume | Start over | 120 Gulls | Day 1, lap 1 of 4 | 39 stalls to the bell | Traded with Bram"
}

test "Back shows a walk that couldn't be saved, unless a later one has been" {
  tab = open_in_chromium()
  tab.set_storage_full(true)
  start(tab)
  tab.click("Trade")
  tab.visit("/")
  tab.set_storage_full(false)
  is_played_again = each(false, true)
  if is_played_again {
    start(tab)
    trade_after(tab, 4)
  }

  tab.back()
  expect text_of(tab, ".purse") == if is_played_again { "86 Embers" } else { "78 Moons" }
  expect tab.count(css(".unsaved")) == if is_played_again { 0 } else { 1 }
}

type Way = visit | add_a_fragment | use_the_ledger | back | forward

// Starts a walk or a practice, or goes on with one, and leaves it paused or at its receipt.
fn play(tab: BrowserTab, edit rng: random.Rng) {
  if tab.count(css(".practice-from")) > 0 { return practice_from(tab, 4) }
  tab.click(if tab.is_visible("Resume") { "Resume" } else { "Start" })
  for _ in 0..3 {
    wait(1s)
    tab.press(if rng.below(3) == 0 { "space" } else { "right" })
  }

  wait(1s)
  tab.press("p")
}

fn give_up(tab: BrowserTab) {
  for label in ["Back to my walk", "Start over", "Forget this walk"] {
    if tab.is_visible(label) { tab.click(label) }
  }
}

test "however a day is come to, it opens as it was last left" {
  set_time_limit(5m)
  var rng = random.new(each(1..=3))

  // Day 1 is nearly over, so that it soon has a receipt and practices. Day 2 has no walk yet.
  tab = come_back_to(1, [4], 39)
  move_to_chromium(tab)

  // The model is the day at each step of the tab's history, and how each day was left.
  var days: List<Int> = [1], at = 0, left = Map<Int, Text>()
  for turn in 0..25 {
    if turn % 4 == 3 { give_up(tab) } else { play(tab, edit rng) }
    left[days[at]] = picture(tab)
    day = 1 + rng.below(2)
    match Way.all[rng.below(Way.all.size)] {
      :back if at > 0 => {
        tab.back()
        at -= 1
      }
      :forward if at + 1 < days.size => {
        tab.forward()
        at += 1
      }
      :use_the_ledger => {
        go_to(tab, day)
        days[at] = day
      }
      // This step belongs to the same page, so Back from it loads and wakes nothing.
      :add_a_fragment => {
        tab.visit("{tab.address().cut('#').0}#{turn}")
        days = days[..=at] + [days[at]]
        at += 1
      }
      else => {
        tab.visit("/?day={day}&turn={turn}")
        days = days[..=at] + [day]
        at += 1
      }
    }

    expect picture(tab) == (left.get(days[at]) else "")
    wait(1.5s)
  }
}
