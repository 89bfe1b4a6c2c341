import test_tabs { BrowserTab, css, wait }
import ./tabs { at_receipt, browse, finish_day, practice_from, text_of, walk_on, windows_where }

with test_tabs

test "the receipt draws each loop, and its sums lead to the final purse" {
  tab = browse()
  finish_day(tab, [4, 14, 15, 16, 17, 21, 25, 34, 36])
  expect tab.texts(css(".sum")) == [
    "100 × 0.86 = 86.00", "86 × 1.30 = 111.80", "111 × 1.22 = 135.42", "135 × 0.67 = 90.45",
    "90 × 1.33 = 119.70", "119 × 0.86 = 102.34", "102 × 0.92 = 93.84", "93 × 0.74 = 68.82",
    "68 × 0.87 = 59.16",
  ]
  expect tab.texts(css(".got")) == [
    "86 Embers", "111 Suns", "135 Gulls", "90 Embers", "119 Moons", "102 Gulls", "93 Suns",
    "68 Embers", "59 Gulls",
  ]
  expect text_of(tab, ".loop.lost .changer")
    == "Idris, lap 2 | Petra, lap 2 | Kofi, lap 2 | Bram, lap 3 | Idris, lap 3"
  expect text_of(tab, ".loop h3 strong") == "+11 Suns | −18 Suns | Never back in Suns"
  expect text_of(tab, ".side-loop.lost p") == "Side loop, trades 4 to 6: −33 Gulls"
  expect text_of(tab, ".balance strong") == "100 Suns | 59 Gulls"

  expect tab.attribute(css(".loop.gained svg[role=img]"), "aria-label") == "Suns to Embers to Suns"
  expect text_of(tab, ".loop.lost .step") == "3 | 4 | 5 | 6 | 7"
  for i, route in ["gull-ember", "ember-moon", "moon-gull"] {
    expect tab.attribute(css(".side-loop .trade-arrow:nth-child({i + 1})"), "data-trade") == route
  }

  expect tab.count(css(".side-loop .trade-arrow")) == 3
  expect tab.count(css(".unclosed .trade-arrow")) == 2
}

test "the mosaic draws the loop in hand, and stamps it when it closes" {
  tab = browse()
  walk_on(tab, 4)
  tab.click("Trade")
  expect tab.attribute(css("#mosaic .trade-arrow"), "data-trade") == "sun-ember"
  expect tab.count(css("#mosaic .outcome")) == 0

  // By stop 14 Nell has heard that Embers are at 1.35, but not that they've fallen again.
  walk_on(tab, 10)
  tab.click("Trade")
  expect text_of(tab, "#mosaic .gained .outcome") == "+11 Suns"
  expect tab.count(css("#mosaic .trade-arrow")) == 2

  // The next loop starts on a clean slate.
  walk_on(tab, 1)
  tab.click("Trade")
  expect tab.attribute(css("#mosaic .trade-arrow"), "data-trade") == "sun-gull"
  walk_on(tab, 10)
  tab.click("Trade")
  expect text_of(tab, "#mosaic .gained .outcome") == "+13 Suns"
  expect tab.count(css("#mosaic .trade-arrow")) == 2
}

test "a day without trades still gets a receipt" {
  tab = browse()
  finish_day(tab, [])
  expect tab.is_visible("No trades were made, so there are no loops to draw.")
  expect text_of(tab, ".balance strong") == "100 Suns | 100 Suns"
}

test "side loops are printed once each, under the stretch that they're in" {
  // Suns, Moons, Gulls, Moons and Suns, and then Embers, Gulls, Ferns and Embers.
  tab = browse()
  finish_day(tab, [0, 1, 11, 20, 24, 26, 32, 33])
  expect text_of(tab, ".loop:not(.unclosed) .side-loop p") == "Side loop, trades 2 to 3: +10 Moons"
  expect text_of(tab, ".unclosed .side-loop p") == "Side loop, trades 6 to 8: −18 Embers"
}

// Checks the offer card against the purse and the board alongside, with nothing but what's on the
// screen. Returns the sum and the purse that the card promises.
fn read_offer(tab: BrowserTab) -> (Text, Text) {
  [paid, promised] = tab.texts(css(".amount")) else panic("no offer")
  line = tab.attribute(css(".current .line.held"), "aria-label") else panic("no board")
  [_, "to", gives, "at", rate] = line.words().list() else panic("{line}")
  coins = paid.cut(' ').0
  hundredths = number_in(coins) * number_in(rate)
  expect paid == text_of(tab, ".purse")
  expect promised == "{(hundredths / 100).with_commas()} {gives}"

  cents = (hundredths % 100).zero_pad(2)
  sum = "{coins} × {rate} = {(hundredths / 100).with_commas()}.{cents}"
  rounding = if cents == "00" { "with nothing to round" } else { "less 0.{cents} for rounding" }
  expect text_of(tab, ".rounding") == "{sum}, {rounding}"
  (sum, promised)
}

fn number_in(figures: Str) -> Int {
  figures.replace(",", "").replace(".", "").to_int() else panic("{figures}")
}

test "each press gives what the board and the card said, and the receipt lists just those" {
  set_time_limit(120s)

  // The first of these trades at every stall, and the others walk past some.
  (day, gap) = each((2, 41), (12, 3), (365, 4), (9999, 7))
  tab = browse(address: "/?day={day}")
  var sums = List<Text>(), purses = List<Text>()
  for stall in 1..=40 {
    if stall % gap != 0 and tab.is_enabled("Trade") {
      (sum, promised) = read_offer(tab)
      tab.press("space")
      expect text_of(tab, ".purse") == promised
      sums.push(sum)
      purses.push(promised)
    }

    walk_on(tab, 1)
  }

  expect sums.size >= 8
  expect tab.texts(css(".sum")) == sums and tab.texts(css(".got")) == purses
  expect tab.texts(css(".balance strong")) == ["100 Suns", purses.last() else "100 Suns"]
}

test "in any window, every figure of a long receipt is on the paper and clear of the next" {
  set_time_limit(5m)
  tab = browse()
  finish_day(tab, [4, 14, 15, 16, 17, 21, 25, 30, 31, 32, 33, 36])
  expect tab.count(css(".sum")) == 12 and tab.count(css(".side-loop")) == 2
  parts = ["html", ".tray", ".receipt", ".receipt li", ".trade-line > span", ".side-loop"]
  expect windows_where(tab, _ => parts.any(part => tab.overflows_horizontally(css(part)))) == []
}

test "each trade shares a line with its Practice from here, in a window of 1280 by 800" {
  presses = each([4, 14][..], List.filled_by(40, stop => stop)[..])
  tab = at_receipt(1, presses)
  tab.resize(1280, 800)
  for stop in presses {
    button = tab.bounding_box(css("button[aria-describedby=visit-{stop}]"))
    for part in tab.bounding_boxes(css("#visit-{stop} > span")) {
      expect button.y < part.y + part.height / 2.0 < button.y + button.height
      expect part.x + part.width <= button.x
    }
  }
}

test "in any window, Practice from here covers no figure, and can be pressed" {
  set_time_limit(5m)
  tab = at_receipt(1, [4, 14])
  wrong = windows_where(tab, _ => {
    figures = tab.bounding_boxes(css(".trade-line > span"))
    is_clear = tab.bounding_boxes(css(".practice-from")).all(button => {
      button.height >= 24.0 and not figures.any(figure => figure.overlaps(button))
    })

    practice_from(tab, 14)
    has_opened = text_of(tab, ".purse, .terms h2") == "86 Embers | Nell offers"
    wait(1s)
    tab.click("Back to my walk")
    wait(1.5s)
    not (is_clear and has_opened)
  })

  expect wrong == []
}
