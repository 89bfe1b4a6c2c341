// Where the card's warnings go.
import test_tabs { BrowserTab, css, wait }
import ./tabs { is_in_view, open_in_window, open_walk, text_of, window_of }

with test_tabs

fn is_covered(tab: BrowserTab, selector: Str) -> Bool {
  warnings = tab.bounding_boxes(css(".caution"))
  tab.bounding_boxes(css(selector)).any(box => warnings.any(warning => warning.overlaps(box)))
}

test "on a small phone, two warnings leave Resume to be tapped" {
  set_time_limit(120s)
  (width, height) = each((320, 568), (375, 553), (360, 640))
  tab = open_in_window(width, height)
  open_walk(tab, 2, [0], 36)
  tab.tap("Resume")
  wait(1s)
  tab.tap("Go and trade")
  wait(2s)
  tab.tap("Pause")
  expect tab.texts(css(".caution")) == [
    "No trade was made, since Kofi's rate changed on the way.",
    "Careful! There's no way back to Suns after this trade.",
  ]
  expect is_in_view(tab, ".caution, .paused", window_of(width, height))
  expect not is_covered(tab, ".paused")
  tab.tap("Resume")
  expect tab.is_enabled("Trade")
  expect text_of(tab, ".purse, .terms h2, .swap") == "78 Moons | Kofi offers | 78 Moons → 68 Embers"
}

test "on a small phone on its side, a warning leaves the purse to be read" {
  set_time_limit(120s)
  (width, height) = each((640, 360), (667, 375))
  tab = open_in_window(width, height)
  open_walk(tab, 1, [0], 36)
  tab.tap("Resume")
  expect text_of(tab, ".purse, .caution")
    == "78 Moons | Careful! There's no way back to Suns after that trade."
  expect is_in_view(tab, ".caution, .purse", window_of(width, height))
  expect not is_covered(tab, ".purse")
}
