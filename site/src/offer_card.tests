// What the offer card says and does. Where it is on the screen is in warnings.tests and
// scrolling.tests.
import test_tabs { css, wait }
import ./tabs { at_receipt, browse, come_back_to, open_quietly, practice_from, text_of, walk_on }

with test_tabs

test "a trade gives what was shown in advance, and the changer revises the board" {
  tab = browse()
  expect text_of(tab, ".terms h2") == "Orla offers"
  expect text_of(tab, ".amount") == "100 Suns | 78 Moons"
  expect text_of(tab, ".rounding") == "100 × 0.78 = 78.00, with nothing to round"
  expect text_of(tab, ".verdict") == "−2% against the harbor price"
  tab.click("Trade")
  expect text_of(tab, ".purse") == "78 Moons"
  expect text_of(tab, ".worth") == "About 97 Suns at the harbor price"
  expect text_of(tab, ".verdict") == "That rate is now down to 0.74."
  expect tab.attribute(css("#stall-orla .line:not(.held)"), "aria-label") == "Suns to Moons at 0.74"

  walk_on(tab, 1)
  expect text_of(tab, ".amount") == "78 Moons | 120 Gulls"
  expect text_of(tab, ".rounding") == "78 × 1.54 = 120.12, less 0.12 for rounding"
  tab.click("Trade")
  expect text_of(tab, ".purse") == "120 Gulls"
}

test "a double click trades once" {
  tab = browse()
  tab.double_click("Trade")
  expect text_of(tab, ".purse") == "78 Moons" and tab.is_disabled("Trade")
}

test "a stall with no use for the purse says who has, and what that board is offering" {
  tab = browse()
  walk_on(tab, 1)
  expect tab.is_disabled("Trade")
  expect tab.texts(css(".terms p")) == [
    "This stall swaps only Moons and Gulls.",
    "Nell, 3 stalls on, is offering +16%",
    "100 Suns → 86 Embers",
    "100 × 0.86 = 86.00, with nothing to round",
  ]
  expect text_of(tab, ".clock span") == "Day 1, lap 1 of 4 | 39 stalls to the bell"
}

test "the offer ahead says if a runner will get there first" {
  // Kofi hears of Embers at stop 7, just as the walker comes by with some Moons.
  tab = browse()
  tab.click("Trade")
  walk_on(tab, 2)
  expect text_of(tab, ".next, .swap")
    == "Kofi, 5 stalls on, will rechalk first +19% | 78 Moons → 85 Embers"
}

test "a rate is red from 8% below the harbor price, ahead, alongside and on its board" {
  (day, percent, is_red) = each((31, "−7%", false), (38, "−8%", true))
  tab = come_back_to(day, [], 13)
  tab.click("Resume")
  expect text_of(tab, ".terms h2, .verdict, .swap")
    == "Passing Tobit | {percent} | 100 Suns → 86 Embers"
  expect tab.count(css(".verdict.bad")) == if is_red { 1 } else { 0 }

  walk_on(tab, 1)
  expect text_of(tab, "#stall-nell .held .edge, .terms h2, .swap, .verdict strong")
    == "{percent} | Nell offers | 100 Suns → 86 Embers | {percent}"
  expect tab.count(css("#stall-nell .held .edge.bad, .verdict.bad")) == if is_red { 2 } else { 0 }
}

test "an offer can be read on the way, but taken only alongside" {
  tab = open_quietly()
  tab.click("Start")
  wait(500ms)
  expect text_of(tab, ".terms h2") == "Coming up: Orla" and tab.is_disabled("Trade")
  wait(1s)
  expect not tab.is_disabled("Trade") and text_of(tab, ".current .name") == "Orla"
  wait(2s)
  expect text_of(tab, ".terms h2") == "Passing Bram"
}

test "the time-left bar shows only while there's a clock" {
  tab = browse()
  expect not tab.is_visible(css(".time-left"))
  tab.click(each("Stroll", "Brisk"))
  expect tab.is_visible(css(".time-left"))
  tab.click("Browse")
  expect not tab.is_visible(css(".time-left"))

  tab.visit("/?day=2")
  tab.click("Watch the old hand")
  expect tab.is_visible(css(".time-left"))
}

test "a pause or a hidden tab stops the walk" {
  tab = open_quietly()
  tab.click("Start")
  wait(2s)
  tab.click("Pause")
  wait(1m)
  expect tab.is_disabled("Trade")
  tab.click("Resume")
  tab.hide()
  tab.show()
  wait(1m)
  tab.click("Resume")
  expect text_of(tab, ".terms h2") == "Orla offers"
}

test "the card warns before a trade, or a pass, that would strand the purse" {
  tab = browse()
  tab.click("Trade")
  walk_on(tab, 31)
  expect tab.count(css(".caution")) == 0
  walk_on(tab, 5)
  expect text_of(tab, ".caution") == "Careful! There's no way back to Suns after that trade."
  walk_on(tab, 1)
  expect text_of(tab, ".caution") == "Careful! There's no way back to Suns after this trade."
  walk_on(tab, 1)
  expect text_of(tab, ".caution") == "Last chance! Trade here, or you can't get back to Suns."
  walk_on(tab, 1)
  expect text_of(tab, ".caution") == "There's no way back to Suns before the bell."
}

test "a purse that's down to its last coin is spoken of in the singular" {
  // On this day, trading at every stall loses nearly everything.
  tab = browse(address: "/?day=3963")
  for _ in 0..39 {
    tab.click("Trade")
    walk_on(tab, 1)
  }

  expect text_of(tab, ".purse") == "1 Fern"
  expect text_of(tab, ".worth") == "About 1 Sun at the harbor price"
}

test "news that's due at the next stall is on its board before the offer can be taken" {
  // Kofi hears of Embers at stop 7, just as the walker comes by with some.
  tab = browse()
  walk_on(tab, 4)
  tab.click("Trade")
  walk_on(tab, 2)
  expect tab.attribute(css("#stall-kofi .line.held"), "aria-label") == "Embers to Moons at 0.88"
  tab.click("Walk on")
  var cards = List<Text>()
  for _ in 0..15 {
    wait(100ms)
    card = "{text_of(tab, ".terms h2")}, {text_of(tab, ".swap")}"
    card_and_button = if tab.is_enabled("Trade") { card } else { "{card}, not yet" }
    if cards.last() != card_and_button { cards.push(card_and_button) }
  }

  expect cards == [
    "Petra offers, 86 Embers → 116 Gulls",
    "Coming up: Kofi, 86 Embers → 91 Moons, not yet",
    "Kofi offers, 86 Embers → 91 Moons",
  ]
}

test "a click that begins at one stall and ends at the next doesn't trade" {
  tab = open_quietly()
  tab.click("Start")
  wait(3.2s * 4 + 2s)
  expect text_of(tab, ".terms h2") == "Nell offers"
  tab.hover("Trade")
  tab.pointer_down()
  wait(3.2s)
  expect text_of(tab, ".terms h2") == "Idris offers"
  tab.pointer_up()
  expect text_of(tab, ".purse") == "100 Suns"

  tab.hover("Trade")
  tab.pointer_down()
  tab.pointer_up()
  expect text_of(tab, ".purse") == "122 Gulls"
}

test "only a practice gives the old hand's advice, and only alongside an offer" {
  real = browse(browser: "another")
  walk_on(real, 4)
  expect text_of(real, ".terms h2, .advice") == "Nell offers"

  tab = at_receipt(1, [4, 13, 19])
  practice_from(tab, 13)
  tab.click("Resume")
  expect text_of(tab, ".terms h2, .advice") == "Tobit offers | The old hand would pass"
  tab.click("Walk on")
  var cards = List<Text>()
  for _ in 0..15 {
    wait(100ms)
    card = text_of(tab, ".terms h2, .advice")
    if cards.last() != card { cards.push(card) }
  }

  expect cards[1..] == ["Coming up: Nell", "Nell offers | The old hand would trade"]
  tab.click("Trade")
  expect text_of(tab, ".terms h2, .advice") == "Traded with Nell"
}

test "the buttons show their keys, except on a touch screen" {
  has_touch_screen = each(false, true)
  tab = open_quietly(has_touch_screen: has_touch_screen)
  tab.click("Start")
  wait(5s)
  for button in [".go", ".trade", ".trade + button"] {
    expect tab.is_visible(css(button))
    expect tab.is_visible(css("{button} kbd")) == not has_touch_screen
  }
}
