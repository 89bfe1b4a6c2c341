import random
import test_tabs { BrowserTab, css, wait }
import ./tabs {
  at_receipt, browse, finish_day, follow_advice, go_to, going_over, open_quietly, pace_of, picture,
  practice_from, standing, text_of, walk_on,
}

with test_tabs

const one_star = `{"entries":[{"day":1,"suns":111,"par":207,"stars":1}]}`
const real_receipt = "Your receipt for day 1 | 100 Suns | 111 Suns"

// Trades at Nell 1 and Nell 2 on day 1. Unlike `at_receipt`, this puts the result in the ledger.
fn win_one_star() -> BrowserTab {
  tab = browse()
  finish_day(tab, [4, 14])
  tab
}

fn receipt_of(tab: BrowserTab) -> Text { text_of(tab, ".receipt h2, .balance strong") }

test "a practice that beats the real walk comes back, and leaves that walk and the ledger alone" {
  set_time_limit(120s)
  tab = going_over(win_one_star())
  real = tab.stored(:local, "walk/1")
  practice_from(tab, 25)
  expect standing(tab)
    == "Practice | Resume | Back to my walk | 111 Suns | Day 1, lap 3 of 4 | 15 stalls to the bell | Idris offers"
  tab.click("Resume")
  expect text_of(tab, ".terms h2, .advice, .amount, .rounding")
    == "Idris offers | The old hand would trade | 111 Suns | 115 Gulls | 111 × 1.04 = 115.44, less 0.44 for rounding"
  follow_advice(tab)
  for _ in 0..2 {
    expect receipt_of(tab) == "Practice receipt for day 1 | 100 Suns | 162 Suns"
    expect tab.count(css(".sum")) == 10 and text_of(tab, ".results dd") == "162 Suns | 111 Suns"
    tab.click("Go over this practice")
    expect text_of(tab, ".visit") == "Idris, lap 2"
    expect tab.stored(:local, "ledger") == one_star and tab.stored(:local, "walk/1") == real
    tab.reload()
    wait(1.5s)
  }

  tab.click("Back to my walk")
  expect receipt_of(tab) == real_receipt and tab.count(css("dialog")) == 0
  tab.reload()
  expect receipt_of(tab) == real_receipt and tab.stored(:local, "ledger") == one_star
}

test "an address with no day opens an unfinished practice, unless that's damaged" {
  set_time_limit(120s)
  tab = going_over(win_one_star())
  practice_from(tab, 15)
  tab.click("Resume")
  tab.click("Trade")
  walk_on(tab, 1)
  go_to(tab, 3)
  tab.visit("/")
  expect tab.address() == "/?day=1"
  expect standing(tab)
    == "Practice | Resume | Back to my walk | 135 Gulls | Day 1, lap 2 of 4 | 24 stalls to the bell | Petra offers"
  tab.click("Resume")
  expect text_of(tab, ".terms h2, .advice, .amount")
    == "Petra offers | The old hand would pass | 135 Gulls | 90 Embers"

  // These can't be read, pay Petra in Suns, begin before Nell 1, and come from another walk.
  text = tab.stored(:local, "practice/1") else panic("the practice wasn't kept")
  for (whole, damage) in [
    ("}", ""),
    ("[4,14,15]", "[4,14,16]"),
    ("[4,14,15]", "[0]"),
    ("[4,14]", "[4,24]"),
  ] {
    tab.store(:local, "practice/1", text.replace(whole, damage))
    tab.visit("/?day=1")
    expect receipt_of(tab) == real_receipt
    tab.visit("/")
    expect tab.address() == "/?day=2"
  }
}

test "a finished practice doesn't hold an address with no day" {
  tab = at_receipt(5, [])
  tab.click("Go over my walk")
  tab.click(css(".marked .practice-from"))
  tab.visit("/")
  expect tab.address() == "/?day=5"
  tab.click("Resume")
  follow_advice(tab)
  tab.visit("/")
  expect tab.address() == "/?day=1"
}

test "a practice comes back at its own pace, which no other day gets" {
  tab = at_receipt(1, [4, 14])
  practice_from(tab, 4)
  tab.click("Brisk")
  tab.reload()
  expect standing(tab)
    == "Practice | Resume | Back to my walk | 100 Suns | Day 1, lap 1 of 4 | 36 stalls to the bell | Nell offers"
  expect pace_of(tab) == "Brisk"
  tab.visit("/?day=3")
  expect pace_of(tab) == "Browse"
  tab.visit("/?day=1")
  tab.click("Back to my walk")
  expect pace_of(tab) == "Browse"
}

test "a walk and its practice open from the text that they have always been saved as" {
  progress = `{"traded_at":[4,14],"stop":40,"is_alongside":false}`
  walk = `{"progress":` + progress + `,"pace":"browse","began":1000}`
  practice = `{"origin":{"began":1000,"progress":`
    + progress
    + `},`
    + `"progress":{"traded_at":[4,14,15],"stop":15,"is_alongside":true},"pace":"brisk"}`
  tab = open_quietly()
  tab.store(:local, "walk/1", walk)
  tab.store(:local, "practice/1", practice)
  tab.visit("/?day=1")
  expect standing(tab)
    == "Practice | Resume | Back to my walk | 135 Gulls | Day 1, lap 2 of 4 | 25 stalls to the bell | Traded with Idris"
  expect pace_of(tab) == "Brisk"

  // A change of pace writes each of them again, in the same form.
  tab.click("Stroll")
  expect tab.stored(:local, "practice/1") == practice.replace("brisk", "stroll")
  tab.click("Back to my walk")
  expect receipt_of(tab) == real_receipt and pace_of(tab) == "Browse"
  tab.click("Stroll")
  expect tab.stored(:local, "walk/1") == walk.replace("browse", "stroll")
}

test "a practice plays on when another tab tries the day again, and doesn't come back" {
  set_time_limit(120s)
  first = going_over(win_one_star())
  second = open_quietly(address: "/?day=1")
  practice_from(first, 15)
  wait(1.5s)
  second.click("Try this day again")
  wait(2s)
  second.click("Trade")
  first.click("Resume")
  follow_advice(first)
  expect text_of(first, ".results dd") == "207 Suns | 111 Suns"
  if each(false, true) { first.click("Back to my walk") } else { first.reload() }
  expect standing(first)
    == "Resume | Start over | 78 Moons | Day 1, lap 1 of 4 | 40 stalls to the bell | Traded with Orla"
  expect text_of(first, ".terms h2, .advice") == "Traded with Orla"
  expect first.stored(:local, "ledger") == one_star
}

test "another try with the same trades is another walk, whose practice an older one can't replace" {
  set_time_limit(120s)
  first = at_receipt(1, [4, 14])
  second = open_quietly(address: "/?day=1")
  practice_from(first, 4)
  first.click("Resume")
  wait(1.5s)
  second.click("Try this day again")
  wait(2s)
  finish_day(second, [4, 14])
  walk_on(first, 1)
  second.reload()
  expect receipt_of(second) == real_receipt

  wait(1.5s)
  practice_from(second, 14)
  walk_on(first, 1)
  first.reload()
  expect standing(first)
    == "Practice | Resume | Back to my walk | 86 Embers | Day 1, lap 2 of 4 | 26 stalls to the bell | Nell offers"
}

test "of two tabs' practices, the one that moved last is kept" {
  first = at_receipt(1, [4, 14])
  second = open_quietly(address: "/?day=1")
  wait(1.5s)
  practice_from(first, 4)
  practice_from(second, 14)
  first.click("Resume")
  first.click("Trade")
  second.click("Brisk")
  second.reload()
  expect standing(second)
    == "Practice | Resume | Back to my walk | 86 Embers | Day 1, lap 1 of 4 | 36 stalls to the bell | Traded with Nell"
  expect pace_of(second) == "Browse"
}

test "a practice that can't be saved says so, and lasts until a reload" {
  set_time_limit(120s)
  tab = at_receipt(1, [4, 14])
  tab.set_storage_full(true)
  practice_from(tab, 14)
  expect tab.count(css(".unsaved")) == 1
  go_to(tab, 1)
  expect standing(tab)
    == "Practice | Resume | Back to my walk | 86 Embers | Day 1, lap 2 of 4 | 26 stalls to the bell | Nell offers"
  if each(false, true) { tab.click("Back to my walk") } else { tab.reload() }
  expect receipt_of(tab) == real_receipt and tab.count(css(".unsaved")) == 0
}

type Deed = practice | play | play_to_the_bell | change_pace | go_over | go_back | leave | reload

test "whatever is practiced, reloaded or opened, the real walk and the ledger stay as they were" {
  set_time_limit(5m)
  var rng = random.new(each(1..=3))
  tab = going_over(win_one_star())

  // A reload shows the receipt in place of the turning points, so these pictures leave it out.
  real = picture(tab, with_receipt: false)
  saved = ["walk/1", "ledger", "pace"].map(key => tab.stored(:local, key))
  for _ in 0..40 {
    wait(1.5s)
    (before, is_paused) = (picture(tab, with_receipt: false), tab.is_visible("Resume"))
    is_practice = tab.count(css(".practice")) == 1
    match Deed.all[rng.below(Deed.all.size)] {
      :practice => {
        if is_paused { continue }
        offered =
          List.filled_by(40, stop => stop).filter(stop => tab.count(css("#visit-{stop}")) == 1)
        if not offered.is_empty() { practice_from(tab, offered[rng.below(offered.size)]) }
      }
      :play => if is_paused {
        tab.click("Resume")
        for _ in 0..rng.below(8) {
          tab.press(if rng.below(2) == 0 { "space" } else { "right" })
          wait(1.5s)
        }

        tab.press("p")
      }
      :play_to_the_bell => if is_paused {
        tab.click("Browse")
        tab.click("Resume")
        follow_advice(tab)
      }
      :change_pace => if is_practice { tab.click(["Browse", "Stroll", "Brisk"][rng.below(3)]) }
      :go_over => if not is_paused { tab.click(css(".go-over")) }
      :go_back => if is_practice { tab.click("Back to my walk") }
      :leave => {
        tab.visit("/?day=2")
        tab.visit("/?day=1")
        expect picture(tab, with_receipt: false) == before
      }
      :reload => {
        tab.reload()
        expect picture(tab, with_receipt: false) == before
      }
    }

    expect ["walk/1", "ledger", "pace"].map(key => tab.stored(:local, key)) == saved
    expect tab.count(css(".practice")) == 1 or picture(tab, with_receipt: false) == real
  }
}
