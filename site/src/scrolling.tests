// What shows after the page has been scrolled.
import test_tabs { BoundingBox, BrowserTab, becomes_true, css, wait }
import ./tabs {
  is_in_view, is_within, open_on_phone, open_quietly, open_walk, practice_from, text_of, window_of,
  windows_where,
}

with test_tabs

// The paces end the panel, which scrolls by itself in some windows and with the page in others.
fn scroll_to_the_end(tab: BrowserTab) {
  tab.scroll_by(css(".segmented"), 0.0, 5000.0)
  wait(1s)
}

// A box that has been scrolled up behind the header is still in the window, but can't be seen.
fn is_showing(tab: BrowserTab, selector: Str, window: BoundingBox) -> Bool {
  panel = tab.bounding_box(css(".panel"))
  tab.bounding_boxes(css(selector)).all(box => is_within(box, window) and is_within(box, panel))
}

test "on a phone on its side, a practice from a scrolled receipt shows its offer and advice" {
  set_time_limit(120s)
  (width, height) = each((640, 360), (667, 375), (844, 390))
  tab = open_on_phone(width, height)
  open_walk(tab, 1, [4, 14], 40)
  scroll_to_the_end(tab)
  tab.tap("Go over my walk")
  tab.tap(css("button[aria-describedby=visit-15]"))
  wait(1s)
  tab.tap("Resume")
  parts = ".purse, .terms h2, .advice, .swap, .rounding, .trade"
  expect text_of(tab, parts)
    == "111 Suns | Idris offers | The old hand would trade | 111 Suns → 135 Gulls | 111 × 1.22 = 135.42, less 0.42 for rounding | Trade"
  expect is_showing(tab, parts, window_of(width, height))
}

type Way = start | watch | try_again | practice | resume | resume_by_key | come_back

// Opens the screen from which this way sets out.
fn get_ready(tab: BrowserTab, way: Way) {
  match way {
    :start | :watch => {}
    :try_again => open_walk(tab, 1, [4, 14], 40)
    // A practice from the last of these trades has a warning.
    :practice => open_walk(tab, 1, [4, 14, 15, 16, 17, 21, 25, 34, 36], 40)
    :resume | :resume_by_key | :come_back => open_walk(tab, 1, [4], 14)
  }
}

fn set_out(tab: BrowserTab, way: Way) {
  match way {
    :start => tab.tap("Start")
    :watch => tab.tap("Watch the old hand")
    :try_again => tab.tap("Try this day again")
    :practice => practice_from(tab, 36)
    :resume => tab.tap("Resume")
    :resume_by_key => tab.press("p")
    :come_back => {
      tab.visit("/?day=2")
      tab.back()
    }
  }

  wait(300ms)
}

// Goes back to that screen. Loading the page is slow, so this uses its buttons where it can.
fn get_ready_again(tab: BrowserTab, way: Way) {
  match way {
    :start => {
      tab.press("p")
      tab.tap("Start over")
    }
    :watch => tab.tap("Stop watching")
    :try_again => get_ready(tab, way)
    :practice => {
      wait(1s)
      tab.tap("Back to my walk")
    }
    :resume | :resume_by_key => tab.press("p")
    :come_back => {}
  }
}

test "in any window, however it was scrolled, a walk starts, opens or resumes with its offer in view" {
  set_time_limit(5m)
  way = Way.all[each(0..Way.all.size)]
  tab = open_quietly(has_touch_screen: true)
  get_ready(tab, way)
  wrong = windows_where(tab, window => {
    scroll_to_the_end(tab)
    set_out(tab, way)
    if way == :practice {
      expect tab.count(css(".practice-mark, .paused, .advice, .caution")) == 4
    }

    is_right = is_showing(tab, ".purse, .terms, .advice, .swap, .rounding, .buttons", window)
      and is_in_view(tab, "header, .paused, .practice-mark, .caution", window)
      and not tab.overflows_horizontally(css(".terms"))
    get_ready_again(tab, way)
    not is_right
  })

  expect wrong == []
}

test "a reload doesn't scroll a paused walk back to where Resume is out of view" {
  tab = open_on_phone(320, 568)
  open_walk(tab, 1, [4], 14)
  scroll_to_the_end(tab)
  tab.reload()
  wait(1s)
  expect is_in_view(tab, ".paused, .purse, .trade", window_of(320, 568))
}

fn trades_place(tab: BrowserTab) -> BoundingBox { tab.bounding_box(css(".trade")) }

test "on a small phone, Trade stays under the finger for two laps at Brisk" {
  set_time_limit(120s)
  tab = open_on_phone(320, 568)
  scroll_to_the_end(tab)
  tab.tap("Brisk")
  tab.tap("Start")
  wait(1s)
  place = trades_place(tab)
  for stop in 0..20 {
    expect text_of(tab, ".clock span:last-child") == "{40 - stop} stalls to the bell"
    expect trades_place(tab) == place and is_showing(tab, ".purse", window_of(320, 568))
    if stop == 4 {
      tab.tap("Trade")
      expect text_of(tab, ".purse") == "86 Embers"
    }

    expect becomes_true(
      2s,
      () => text_of(tab, ".clock span:last-child").starts_with("{39 - stop} "),
    )
    wait(1s)
  }
}

test "in each layout, scrolled or not, nothing that happens in a walk moves Trade" {
  set_time_limit(5m)
  (width, height, has_touch_screen) = each(
    (320, 568, true),
    (375, 800, false),
    (640, 360, true),
    (1000, 641, false),
    (1280, 700, false),
  )
  is_scrolled = each(false, true)
  tab = open_quietly(window: (width, height), has_touch_screen: has_touch_screen)
  open_walk(tab, 2, [], 0)
  var place = trades_place(tab)
  tab.click("Resume")

  // This walk has news, trades, an errand, saves that fail, and warnings that come and go.
  for stop in 0..40 {
    tab.set_storage_full(stop is 20..=22)
    if stop is 0 | 1 | 11 { tab.press("space") }
    expect (stop, trades_place(tab)) == (stop, place)
    if stop == 37 { expect tab.count(css(".caution")) == 2 }

    // Here the panel is about to gain news, lose the word of a failed save, and lose warnings.
    if is_scrolled and stop is 0 | 22 | 37 {
      scroll_to_the_end(tab)
      place = trades_place(tab)
    }

    tab.press(if stop == 36 { "g" } else { "right" })
    wait(if stop == 36 { 1s } else { 600ms })
  }
}
