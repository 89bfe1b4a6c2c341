// Where the warnings go, and that all that's needed to play shows beside them without scrolling.
import test_tabs { BoundingBox, BrowserTab, css, wait }
import ./tabs {
  is_in_view, is_within, open_on_phone, open_quietly, open_walk, practice_from, text_of, walk_on,
  window_of, windows_where,
}

with test_tabs

const two_warnings = "No trade was made, since Kofi's rate changed on the way. | "
  + "Careful! There's no way back to Suns after this trade."

fn is_covered(tab: BrowserTab, selector: Str) -> Bool {
  warnings = tab.bounding_boxes(css(".caution"))
  tab.bounding_boxes(css(selector)).any(box => warnings.any(warning => warning.overlaps(box)))
}

test "on a small phone, two warnings leave Resume to be tapped" {
  set_time_limit(120s)
  (width, height) = each((320, 568), (375, 553), (360, 640))
  tab = open_on_phone(width, height)
  open_walk(tab, 2, [0], 36)
  tab.tap("Resume")
  wait(1s)
  tab.tap("Go and trade")
  wait(2s)
  tab.tap("Pause")
  expect text_of(tab, ".caution") == two_warnings
  expect is_in_view(tab, ".caution, .paused", window_of(width, height))
  expect not is_covered(tab, ".paused")
  tab.tap("Resume")
  expect tab.is_enabled("Trade")
  expect text_of(tab, ".purse, .terms h2, .swap") == "78 Moons | Kofi offers | 78 Moons → 68 Embers"
}

const offer_parts = ".purse, .terms, .advice, .swap, .rounding, .buttons"

// Whether every warning and all that's needed to play are in the window, with no warning on top.
fn is_all_clear(tab: BrowserTab, window: BoundingBox) -> Bool {
  warnings = tab.bounding_boxes(css(".caution"))
  needed = tab.bounding_boxes(css("header button, .paused, .practice-mark, {offer_parts}"))
  uncovered = needed + tab.bounding_boxes(css("button"))
  (warnings + needed).all(box => is_within(box, window))
    and not uncovered.any(box => warnings.any(warning => warning.overlaps(box)))
    and warnings.all(one => warnings.count(other => one.overlaps(other)) == 1)
}

test "in any window, the offer and every warning show, and nothing needed is covered, paused or not" {
  set_time_limit(5m)
  (has_touch_screen, is_practice) = (each(true, false), each(false, true))
  tab = open_quietly(has_touch_screen: has_touch_screen)
  if is_practice {
    open_walk(tab, 2, [0, 31], 40)
    practice_from(tab, 31)
    tab.click("Resume")
    walk_on(tab, 5)
  } else {
    open_walk(tab, 2, [0], 36)
    tab.click("Resume")
  }

  // These lead to each of the five warnings, and to the only two that can come together.
  var wrong = List<(Text, Int, Int)>()
  for (keys, warnings, has_sum) in [
    ("", "Careful! There's no way back to Suns after that trade.", true),
    ("g", two_warnings, true),
    ("p", two_warnings, true),
    ("p right", "Last chance! Trade here, or you can't get back to Suns.", true),
    ("right", "There's no way back to Suns before the bell.", false),
  ] {
    for key in keys.words() { tab.press(key) }
    wait(2s)
    expect text_of(tab, ".caution") == warnings
    expect tab.count(css(".purse, .buttons, .swap, .rounding")) == if has_sum { 4 } else { 2 }
    for (width, height) in windows_where(tab, window => not is_all_clear(tab, window)) {
      wrong.push((keys, width, height))
    }
  }

  expect wrong == []
}

test "the warning, the stalls ahead and the square each move at their own size of window" {
  tab = open_quietly()
  open_walk(tab, 1, [0], 36)
  tab.click("Resume")
  for (width, height, warning_place, shows_stalls_ahead, is_square_on_top) in [
    (1000, 640, "over the harbor", true, false),
    (1001, 540, "over the harbor", true, false),
    (1000, 1100, "over the harbor", true, true),
    (1000, 641, "under Trade", true, false),
    (1001, 541, "under Trade", false, false),
    (1001, 1100, "under Trade", false, false),
  ] {
    tab.resize(width, height)
    (warning, trade) = (tab.bounding_box(css(".caution")), tab.bounding_box(css(".trade")))
    (square, panel) = (tab.bounding_box(css(".stage")), tab.bounding_box(css(".panel")))
    place = if is_in_view(tab, ".caution", BoundingBox { ..square, height: square.height / 4.0 }) {
      "over the harbor"
    } else if is_in_view(tab, ".caution", panel) and warning.y >= trade.y + trade.height {
      "under Trade"
    } else {
      "elsewhere"
    }

    expect (width, height, place) == (width, height, warning_place)
    expect tab.is_visible(css(".ahead")) == shows_stalls_ahead
    expect (square.y + square.height <= panel.y) == is_square_on_top
  }
}

test "an upright window has the compact cards, and a compact one has its warnings over the harbor" {
  set_time_limit(120s)
  tab = open_quietly()
  open_walk(tab, 1, [0], 36)
  wrong = windows_where(tab, _ => {
    [square, purse, worth, terms, warning] = tab.bounding_boxes(
      css(".stage, .purse, .worth, .terms, .caution")
    ) else panic("a part is missing")
    is_upright = square.y + square.height <= purse.y
    (is_purse_compact, is_offer_compact) = (worth.x > purse.x, terms.height < 100.0)
    is_purse_compact != is_offer_compact
      or (is_upright and not is_offer_compact)
      or (is_offer_compact and not is_within(warning, square))
  })

  expect wrong == []
}

test "on an upright phone, a warning follows a scroll as far as the square goes, and no further" {
  tab = open_on_phone(320, 568)
  open_walk(tab, 1, [0], 36)
  tab.tap("Resume")
  for is_shown in [true, false] {
    tab.scroll_by(css(".terms"), 0.0, 130.0)
    wait(1s)
    expect is_in_view(tab, ".caution", window_of(320, 568)) == is_shown
    expect not is_covered(tab, "button, .purse, .terms")
  }
}

test "a result or a setting that can't be saved is told of in the panel, and not on top of Trade" {
  tab = open_on_phone(320, 568)
  open_walk(tab, 1, [4, 14], 39)
  tab.tap("Resume")
  tab.set_storage_full(true)
  if each(false, true) {
    tab.tap("Turn sound on")
  } else {
    walk_on(tab, 1)
    wait(1s)
    tab.set_storage_full(false)
    tab.tap("Try this day again")
    wait(2s)
  }

  expect not tab.bounding_box(css("[role=alert]")).overlaps(tab.bounding_box(css(".offer")))
  expect text_of(tab, "[role=alert]")
    == "This browser can't save, so a reload would lose your latest moves."
}
