import test_tabs { BrowserTab, becomes_true, css, wait }
import ./tabs {
  at_receipt, browse, come_back_to, go_to, is_in_view, open_quietly, pace_of, practice_from,
  standing, tab_to, text_of, walk_on, windows_where,
}

with test_tabs

fn offer_ahead(tab: BrowserTab) -> Text { text_of(tab, ".next, .swap") }

fn at_bram(browser: Str = "tab") -> BrowserTab {
  tab = browse(browser: browser)
  walk_on(tab, 1)
  tab
}

// The receipt, the stars and the turning points.
fn results(tab: BrowserTab) -> List<Text> {
  receipt = text_of(tab, ".receipt")
  wait(1s)
  tab.click("Go over my walk")
  [receipt, tab.name_of(css(".outcome .stars")), text_of(tab, ".review")]
}

test "one press goes and trades, and the day ends as if that had been done by hand" {
  set_time_limit(120s)
  tab = at_bram()
  expect offer_ahead(tab) == "Nell, 3 stalls on, is offering +16% | 100 Suns → 86 Embers"
  tab.click("Go and trade")
  wait(1m)
  expect standing(tab) == "86 Embers | Day 1, lap 1 of 4 | 36 stalls to the bell | Traded with Nell"
  walk_on(tab, 10)
  tab.click("Trade")
  walk_on(tab, 26)
  expect text_of(tab, ".got") == "86 Embers | 111 Suns"
  shown = results(tab)
  expect shown[1] == "1 of 3 stars"
  expect text_of(tab, ".visit") == "Idris, lap 2 | Idris, lap 3 | Idris, lap 4"
  expect shown == results(at_receipt(1, [4, 14], browser: "by hand"))
}

test "at Brisk, G twice and then → make one trade, and the walk goes on by itself" {
  set_time_limit(120s)
  tab = browse(address: "/?day=2")
  walk_on(tab, 4)
  tab.click("Trade")
  walk_on(tab, 5)
  expect offer_ahead(tab) == "Tobit, 4 stalls on, is offering +19% | 86 Embers → 131 Ferns"
  tab.click("Brisk")
  for key in ["g", "g", "right"] { tab.press(key) }
  wait(2.5s)
  expect standing(tab)
    == "131 Ferns | Day 2, lap 2 of 4 | 27 stalls to the bell | Traded with Tobit"
  wait(1m)
  expect text_of(tab, ".changer") == "Nell, lap 1 | Tobit, lap 2"
  expect text_of(tab, ".balance strong") == "100 Suns | 131 Ferns"
}

test "on the way the card says where to, and no more presses change anything" {
  tab = at_bram()
  tab.press("g")
  var cards = List<Text>()
  while text_of(tab, ".purse") == "100 Suns" {
    card = text_of(tab, ".terms h2, .next span")
    if cards.last() != card { cards.push(card) }
    expect tab.is_disabled("Go and trade")
    tab.click("Walk on")
    for key in ["g", "right", "space"] { tab.press(key) }
    wait(100ms)
  }

  expect cards == ["3 stalls on", "2 stalls on", "1 stall on", "just ahead"].map(
    away => "Going to Nell | Nell, {away}, is offering"
  )
  wait(1m)
  expect standing(tab) == "86 Embers | Day 1, lap 1 of 4 | 36 stalls to the bell | Traded with Nell"
}

test "the card warns of a trade ahead that has no way back, but it can still be made" {
  set_time_limit(120s)
  tab = at_bram()
  tab.press("g")
  wait(3s)
  walk_on(tab, 10)
  tab.click("Trade")
  walk_on(tab, 22)
  expect offer_ahead(tab) == "Zeno, 3 stalls on, is offering −4% | 111 Suns → 138 Ferns"
  expect text_of(tab, ".caution") == "Careful! There's no way back to Suns after that trade."
  tab.click("Go and trade")
  wait(3s)
  walk_on(tab, 1)
  expect text_of(tab, ".outcome p") == "The bell rang on 138 Ferns, and only Suns count."
  expect tab.name_of(css(".outcome .stars")) == "0 of 3 stars"
}

test "a pause of any kind, a reload or leaving the day calls it off" {
  tab = at_bram()
  tab.click("Go and trade")
  wait(500ms)
  match each("pause", "key", "hide", "reload", "leave") {
    "pause" => tab.click("Pause")
    "key" => tab.press("p")
    "hide" => {
      tab.hide()
      tab.show()
    }
    "reload" => tab.reload()
    else => for day in [2, 1] { go_to(tab, day) }
  }

  tab.click("Resume")
  wait(10s)
  expect standing(tab) == "100 Suns | Day 1, lap 1 of 4 | 38 stalls to the bell | Passing Yusra"
  walk_on(tab, 2)
  expect standing(tab) == "100 Suns | Day 1, lap 1 of 4 | 36 stalls to the bell | Nell offers"
  expect text_of(tab, ".swap") == "100 Suns → 86 Embers"
}

test "a change of pace doesn't call it off" {
  tab = at_bram()
  tab.press("g")
  wait(500ms)
  expect text_of(tab, ".terms h2") == "Going to Nell"
  tab.click("Stroll")
  expect becomes_true(3s, () => text_of(tab, ".terms h2") == "Traded with Nell")
  expect text_of(tab, ".purse") == "86 Embers" and pace_of(tab) == "Stroll"
}

test "its trade is kept at once" {
  tab = at_bram()
  tab.press("g")
  expect becomes_true(3s, () => text_of(tab, ".purse") == "86 Embers")
  tab.reload()
  expect standing(tab)
    == "Resume | Start over | 86 Embers | Day 1, lap 1 of 4 | 36 stalls to the bell | Traded with Nell"
}

fn has_no_go(tab: BrowserTab) -> Bool {
  before = standing(tab)
  tab.press("g")
  wait(300ms)
  tab.count(css(".go")) == 0 and standing(tab) == before
}

test "it isn't there at a stall that deals in the coin, or if no other does, or for the old hand" {
  set_time_limit(120s)
  tab = browse()
  expect has_no_go(tab)
  walk_on(tab, 1)
  expect tab.count(css(".go")) == 1
  walk_on(tab, 3)
  tab.click("Trade")
  expect has_no_go(tab)
  walk_on(tab, 34)
  expect text_of(tab, ".terms h2, .verdict")
    == "Passing Marit | Nobody else takes Embers before the bell."
  expect has_no_go(tab)

  watcher = open_quietly(browser: "another")
  watcher.click("Watch the old hand")
  wait(1.8s + 900ms)
  expect text_of(watcher, ".terms h2") == "Passing Bram" and has_no_go(watcher)
}

test "it does nothing in a pause or on open ground" {
  tab = open_quietly()
  tab.click("Start")
  is_paused = each(false, true)
  wait(if is_paused { 5s } else { 3.6s })
  if is_paused { tab.press("p") }
  expect text_of(tab, ".terms h2") == "Passing Bram" and tab.is_disabled("Go and trade")
  tab.press("g")
  if is_paused { tab.press("p") }
  wait(3s)
  expect standing(tab) == "100 Suns | Day 1, lap 1 of 4 | 38 stalls to the bell | Passing Yusra"
}

test "it works in a practice, and leaves the real walk alone" {
  set_time_limit(120s)
  tab = at_receipt(1, [4, 14])
  practice_from(tab, 4)
  tab.click("Resume")
  tab.click("Trade")
  walk_on(tab, 8)
  expect offer_ahead(tab) == "Tobit, 1 stall on, is offering −2% | 86 Embers → 106 Ferns"
  tab.click("Go and trade")
  wait(3s)
  expect text_of(tab, ".purse") == "106 Ferns"
  tab.click("Pause")
  tab.click("Back to my walk")
  expect text_of(tab, ".receipt h2, .balance strong")
    == "Your receipt for day 1 | 100 Suns | 111 Suns"
}

test "if the board is rechalked on the way, it stops there without trading, and says why" {
  // Kofi hears of Embers at stop 7, just as the walker comes by with some Moons.
  tab = browse()
  tab.click("Trade")
  walk_on(tab, 2)
  expect text_of(tab, ".swap") == "78 Moons → 85 Embers"
  tab.press("g")
  expect becomes_true(
    3s,
    () => text_of(tab, ".terms h2, .verdict")
      == "Going to Kofi | Kofi has rechalked, so you'll get there without trading.",
  )
  wait(1m)
  expect standing(tab) == "78 Moons | Day 1, lap 1 of 4 | 33 stalls to the bell | Kofi offers"
  expect text_of(tab, ".caution") == "No trade was made, since Kofi's rate changed on the way."
  tab.press("space")
  expect text_of(tab, ".purse, .caution") == "70 Embers"
}

test "the word that no trade was made outlasts a pause, but not a reload or that visit" {
  tab = browse()
  tab.click("Trade")
  walk_on(tab, 2)
  tab.press("g")
  wait(5s)
  no_trade = "No trade was made, since Kofi's rate changed on the way."
  expect text_of(tab, ".caution") == no_trade
  for button in ["Pause", "Resume"] {
    tab.click(button)
    expect text_of(tab, ".caution") == no_trade
  }

  if each(false, true) {
    tab.reload()
    expect text_of(tab, ".terms h2, .swap, .caution") == "Kofi offers | 78 Moons → 70 Embers"
  } else {
    // The walker is still at Kofi's for a moment after Walk on.
    tab.click("Walk on")
    expect text_of(tab, ".caution") == no_trade
    wait(1.5s)
    expect text_of(tab, ".terms h2, .caution") == "Marit offers"
    walk_on(tab, 9)
    expect text_of(tab, ".terms h2, .caution") == "Kofi offers"
  }
}

// Presses G, and lists what the card says at each stall on the way, and then alongside.
fn cards_on_the_way(tab: BrowserTab) -> List<Text> {
  tab.press("g")
  var cards = List<Text>()
  for _ in 0..40 {
    card = text_of(tab, ".clock span:last-child, .terms h2, .terms p.verdict, .caution")
    if cards.last() != card { cards.push(card) }
    wait(100ms)
  }

  cards
}

// On day 12, Tobit's rate for these Embers is about to go from 1.20 to 1.52, and then back.
fn at_marit() -> BrowserTab {
  tab = come_back_to(12, [4], 8)
  tab.click("Resume")
  tab
}

const tobit_has_rechalked =
  "Going to Tobit | Tobit has rechalked, so you'll get there without trading."

test "a rate that changes on the way and comes back makes no trade, as the card has said" {
  tab = at_marit()
  cards = cards_on_the_way(tab)
  expect standing(tab) == "86 Embers | Day 12, lap 2 of 4 | 27 stalls to the bell | Tobit offers"
  expect cards[1..6]
    == [31, 30, 29, 28, 27].map(left => "{left} stalls to the bell | {tobit_has_rechalked}")
  expect text_of(tab, ".caution") == "No trade was made, since Tobit's rate changed on the way."
  expect text_of(tab, ".rounding").starts_with("86 × 1.20 = ")
  tab.click("Trade")
  expect text_of(tab, ".purse, .caution") == "103 Ferns"
}

test "nor does one that comes back just as the walker gets there" {
  tab = come_back_to(59, [5], 7)
  tab.click("Resume")
  offer = "122 Gulls → 76 Moons | 122 × 0.63 = 76.86, less 0.86 for rounding"
  expect text_of(tab, ".swap, .rounding") == offer
  tab.press("g")
  wait(1m)
  expect standing(tab) == "122 Gulls | Day 59, lap 2 of 4 | 29 stalls to the bell | Bram offers"
  expect text_of(tab, ".swap, .rounding") == offer
}

test "after a pause has called off a press that was spent, the walk goes on afresh" {
  tab = at_marit()
  tab.press("g")
  expect becomes_true(3s, () => text_of(tab, ".terms h2, .verdict") == tobit_has_rechalked)
  tab.click("Pause")
  tab.click("Resume")
  wait(2s)
  walk_on(tab, 3)
  expect standing(tab) == "86 Embers | Day 12, lap 2 of 4 | 28 stalls to the bell | Passing Yusra"
  (key, outcome) =
    each(("g", "103 Ferns | Traded with Tobit"), ("right", "86 Embers | Tobit offers"))
  tab.press(key)
  wait(2s)
  expect text_of(tab, ".purse, .terms h2, .caution") == outcome
}

test "a click or a Space that's too late for Trade doesn't set it off, however late" {
  set_time_limit(120s)
  tab = open_quietly()
  tab.click("Brisk")
  tab.click("Start")
  wait(1.5s)
  tab.hover("Trade")
  wait(500ms)
  for _ in 0..24 {
    tab.pointer_down()
    tab.pointer_up()
    tab.press("space")
    wait(200ms)
    expect text_of(tab, ".terms h2").starts_with("Passing")
  }

  expect standing(tab) == "100 Suns | Day 1, lap 1 of 4 | 37 stalls to the bell | Passing Tobit"
}

test "Space presses it only at the stall where it was tabbed to" {
  tab = at_bram()
  tab_to(tab, "Go and trade", key: "shift+tab")
  has_moved_on = each(false, true)
  if has_moved_on {
    tab.click("Brisk")
    tab_to(tab, "Go and trade", key: "shift+tab")
    wait(1.5s)
    expect text_of(tab, ".terms h2") == "Passing Yusra" and tab.is_enabled("Go and trade")
  }

  tab.press("space")
  expect text_of(tab, ".terms h2") == if has_moved_on { "Passing Yusra" } else { "Going to Nell" }
}

test "a G that's held down sets off only once" {
  tab = at_bram()
  tab.key_down("g")
  wait(3s)
  walk_on(tab, 1)
  tab.key_repeat("g")
  wait(3s)
  expect standing(tab) == "86 Embers | Day 1, lap 1 of 4 | 35 stalls to the bell | Passing Idris"
}

test "in any window, the offer ahead and its button show without scrolling, well away from Trade" {
  set_time_limit(5m)

  // These are Bram on lap 1, a runner who'll be first, and a trade with no way back.
  (presses, stop, cautions) = each((List<Int>(), 1, 0), ([0], 2, 0), ([0], 36, 1))
  tab = come_back_to(1, presses, stop)
  tab.click("Resume")
  terms = ".swaps, .next > *, .swap, .rounding"
  parts = "{terms}, .go, .buttons, .caution"
  expect tab.count(css(parts)) == 7 + cautions
  wrong = windows_where(tab, window => {
    (go, trade) = (tab.bounding_box(css(".go")), tab.bounding_box(css(".trade")))
    not is_in_view(tab, parts, window)
      or not is_in_view(tab, terms, tab.bounding_box(css(".terms")))
      or tab.overflows_horizontally(css(".terms"))
      or go.overlaps(tab.bounding_box(css(".terms h2")))
      or go.height < 32.0
      or trade.y - (go.y + go.height) < 48.0
  })

  expect wrong == []
}
