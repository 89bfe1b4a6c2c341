import test_tabs { BrowserTab, becomes_true, css, wait }
import ./tabs {
  at_receipt, browse, go_to, open_quietly, pace_of, practice_from, standing, text_of, walk_on,
}

with test_tabs

fn trade_at_tobit_and_zeno(tab: BrowserTab) {
  tab.click("Trade")
  walk_on(tab, 6)
  tab.click("Trade")
  walk_on(tab, 21)
}

test "a practice starts just where the player stood, and the same presses give the same sums" {
  set_time_limit(120s)
  scene = ".stall, .news, .purse, .clock, .terms h2, .swap, .rounding, .verdict, #mosaic"
  tab = browse()
  walk_on(tab, 4)
  tab.click("Trade")
  walk_on(tab, 9)
  at_tobit = text_of(tab, scene)
  trade_at_tobit_and_zeno(tab)
  sums = text_of(tab, ".trade-line, .balance strong")
  expect tab.count(css(".receipt .practice-from")) == 3 and sums.ends_with("109 Suns")

  practice_from(tab, 13)
  expect standing(tab)
    == "Practice | Resume | Back to my walk | 86 Embers | Day 1, lap 2 of 4 | 27 stalls to the bell | Tobit offers"
  expect tab.is_focused("Resume") and text_of(tab, scene) == at_tobit
  tab.click("Resume")
  expect text_of(tab, ".terms h2, .amount") == "Tobit offers | 86 Embers | 106 Ferns"
  expect text_of(tab, ".rounding").starts_with("86 × 1.24 = ")
  expect text_of(tab, ".verdict") == "+22% against the harbor price"
  trade_at_tobit_and_zeno(tab)
  expect text_of(tab, ".receipt h2") == "Practice receipt for day 1"
  expect text_of(tab, ".trade-line, .balance strong") == sums
}

test "a practice's bell has no stars, and a practice can be practiced from" {
  tab = at_receipt(1, [4, 14])
  tab.click("Go over my walk")
  expect tab.count(css(".practice-from")) == 3
  practice_from(tab, 35)
  tab.click("Resume")
  for _ in 35..40 {
    tab.click("Trade")
    walk_on(tab, 1)
  }

  expect text_of(tab, ".results dd") == "122 Suns | 111 Suns" and tab.count(css(".stars")) == 0
  expect text_of(tab, ".choices button") == "Go over this practice | Back to my walk"
  expect tab.stored(:local, "ledger") is none

  // The real walk passed Kofi with Suns, and only the practice got there with Embers.
  practice_from(tab, 37)
  expect standing(tab)
    == "Practice | Resume | Back to my walk | 101 Embers | Day 1, lap 4 of 4 | 3 stalls to the bell | Kofi offers"
  tab.click("Resume")
  walk_on(tab, 3)
  expect text_of(tab, ".results dd") == "101 Embers | 111 Suns"
  tab.click("Back to my walk")
  expect text_of(tab, ".receipt h2, .balance strong")
    == "Your receipt for day 1 | 100 Suns | 111 Suns"
}

test "a practice starts at Browse, and its pace affects no other walk or day" {
  set_time_limit(120s)
  tab = at_receipt(1, [4, 14])
  tab.click("Brisk")
  practice_from(tab, 4)
  tab.click("Resume")
  wait(1m)
  expect pace_of(tab) == "Browse" and text_of(tab, ".terms h2") == "Nell offers"
  tab.click("Stroll")
  wait(3.2s)
  expect pace_of(tab) == "Stroll" and text_of(tab, ".terms h2") == "Idris offers"
  match each("back", "ledger", "address") {
    "back" => {
      tab.click("Pause")
      tab.click("Back to my walk")
    }
    "ledger" => go_to(tab, 3)
    else => tab.visit("/?day=3")
  }

  expect pace_of(tab) == "Brisk" and tab.count(css(".practice")) == 0
}

test "a late click at the last stall can't start a practice, or drop one" {
  set_time_limit(120s)
  tab = open_quietly()
  tab.click("Brisk")
  tab.click("Start")
  wait(1.8s * 4 + 1s)
  tab.click("Trade")
  wait(1.8s * 35)
  for title in ["Your receipt for day 1", "Practice receipt for day 1"] {
    expect becomes_true(70s, () => text_of(tab, ".receipt h2") == title)
    wait(700ms)
    expect tab.count(css(".choices button:enabled, .tray button:enabled")) == 0
    wait(400ms)
    expect tab.count(css("button:disabled")) == 0
    practice_from(tab, 4)
    tab.click("Brisk")
    tab.click("Resume")
    tab.click("Trade")
  }
}

test "a double click on Practice from here doesn't drop the practice that it starts" {
  set_time_limit(120s)
  tab = at_receipt(12, List.filled_by(40, stop => stop))
  tab.resize(640, 360)
  practice_from(tab, 20)
  back = tab.bounding_box("Back to my walk")
  tab.click("Back to my walk")
  wait(1.5s)

  // This puts the button just where Back to my walk will appear.
  button = css("button[aria-describedby=visit-20]")
  tab.scroll_by(css(".tray"), 0.0, tab.bounding_box(button).y - back.y)
  box = tab.bounding_box(button)
  expect (box.y - back.y).abs() < 2.0 and back.x < box.x + box.width / 2.0 < back.x + back.width
  tab.double_click(button)
  expect text_of(tab, ".practice-mark, .paused button") == "Practice | Resume | Back to my walk"
}

test "the old hand's receipt has no practice" {
  tab = open_quietly()
  tab.click("Watch the old hand")
  wait(90s)
  expect tab.count(css(".trade-line")) == 14 and tab.count(css(".practice-from")) == 0
}
