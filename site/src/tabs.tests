// Steps that the page tests share.
import test_tabs { BoundingBox, BrowserTab, css, open_blank_tab, role, wait }

// Opens the page with its sound off. Sound would move a test to Chromium, where a whole day takes
// half a minute.
pub fn open_quietly(
  address: Str = "/",
  browser: Str = "tab",
  window: (Int, Int)? = none,
  has_touch_screen: Bool = false,
) -> BrowserTab {
  tab = open_blank_tab(browser: browser)
  if has_touch_screen { tab.add_touch_screen() }
  if window is some((width, height)) { tab.resize(width, height) }
  tab.visit(address)
  if tab.is_visible("Turn sound off") { tab.click("Turn sound off") }
  tab.set_frame_rate(10)
  tab
}

pub fn open_on_phone(width: Int, height: Int) -> BrowserTab {
  open_quietly(window: (width, height), has_touch_screen: true)
}

// Opens a day at a browsing pace, and waits at the first stall.
pub fn browse(address: Str = "/", browser: Str = "tab") -> BrowserTab {
  tab = open_quietly(address: address, browser: browser)
  tab.click("Browse")
  tab.click("Start")
  wait(2s)
  tab
}

pub fn walk_on(tab: BrowserTab, stalls: Int) {
  for _ in 0..stalls {
    tab.click("Walk on")
    wait(1.5s)
  }
}

// Presses `key`, which is Tab or Shift+Tab, until this button has the focus.
pub fn tab_to(tab: BrowserTab, label: Str, key: Str = "tab") {
  for _ in 0..tab.count(css("button")) {
    tab.press(key)
    if tab.is_focused(role(:button, label)) { return }
  }

  panic("{key} never came to {label}")
}

pub fn go_to(tab: BrowserTab, day: Int) {
  tab.click("Ledger")
  tab.type(css("dialog input"), "{day}")
  tab.click("Go")
}

pub fn pace_of(tab: BrowserTab) -> Text { text_of(tab, "[aria-pressed=true]") }

pub fn text_of(tab: BrowserTab, selector: Str) -> Text { tab.texts(css(selector)).join(" | ") }

// Where the walk stands: any practice's mark and pause's buttons, the purse, the time of day, and
// the heading of the offer card.
pub fn standing(tab: BrowserTab) -> Text {
  text_of(tab, ".practice-mark, .paused button, .purse, .clock span, .terms h2")
}

// All that the page shows of a walk or a practice, which is empty at the welcome.
pub fn picture(tab: BrowserTab, with_receipt: Bool = true) -> Text {
  if tab.is_visible(role(:button, "Start")) { return "" }
  parts = ".practice-mark, .paused, .stall, .purse, .clock, .terms, .news, .outcome"
  text_of(tab, "{parts}, [aria-pressed=true]{if with_receipt { ", .receipt" } else { "" }}")
}

// Walks from the first stall to the bell, and trades at these stops.
pub fn finish_day(tab: BrowserTab, presses: [Int]) {
  for stop in 0..40 {
    if presses.has(stop) { tab.click("Trade") }
    walk_on(tab, 1)
  }
}

pub fn at_receipt(day: Int, presses: [Int], browser: Str = "tab") -> BrowserTab {
  come_back_to(day, presses, 40, browser: browser)
}

pub fn come_back_to(day: Int, presses: [Int], stop: Int, browser: Str = "tab") -> BrowserTab {
  tab = open_quietly(browser: browser)
  open_walk(tab, day, presses, stop)
  tab
}

// Opens a walk at Browse that was left alongside this stop, or at the bell. It's kept in the form
// that's been saved since before there were turning points.
pub fn open_walk(tab: BrowserTab, day: Int, presses: [Int], stop: Int) {
  stops = presses.map(it => "{it}").join(",")
  progress = "\{\"traded_at\":[{stops}],\"stop\":{stop},\"is_alongside\":{stop < 40}}"
  tab.store(:local, "walk/{day}", "\{\"progress\":{progress},\"pace\":\"browse\"}")
  tab.visit("/?day={day}")
  wait(1.5s)
}

// Turns a tab's receipt over to its turning points.
pub fn going_over(tab: BrowserTab) -> BrowserTab {
  tab.click("Go over my walk")
  tab
}

// Presses Practice from here for this stop, on the receipt or among the turning points.
pub fn practice_from(tab: BrowserTab, stop: Int) {
  tab.click(css("button[aria-describedby=visit-{stop}]"))
}

// Walks a practice on to its bell, and trades wherever the old hand would.
pub fn follow_advice(tab: BrowserTab) {
  while tab.count(css(".receipt")) == 0 {
    if text_of(tab, ".advice") == "The old hand would trade" { tab.click("Trade") }
    walk_on(tab, 1)
  }

  wait(1s)
}

// The width and height that a browser leaves for the page.
const windows: List<(Int, Int)> = [
  // Phones, upright and then on their sides.
  (320, 568), (360, 640), (375, 553), (375, 660), (430, 740), (640, 360), (667, 375), (844, 390),
  (932, 430),
  // Tablets.
  (601, 900), (768, 950), (820, 1100), (1024, 690),
  // Half of a computer's screen, and then all of it.
  (683, 650), (720, 790), (960, 521), (960, 970), (1280, 560), (1920, 950),
  // The tightest corners of the other layouts.
  (601, 568), (601, 601), (1000, 541), (1000, 641), (1001, 541),
]

// Tries each size of window, and lists those in which something is wrong.
pub fn windows_where(tab: BrowserTab, is_wrong: fn(BoundingBox) -> Bool) -> List<(Int, Int)> {
  windows.filter(((width, height)) => {
    tab.resize(width, height)
    is_wrong(window_of(width, height))
  })
}

pub fn window_of(width: Int, height: Int) -> BoundingBox {
  BoundingBox { x: 0.0, y: 0.0, width: F64(width), height: F64(height) }
}

// Whether all that matches the selector lies wholly within the frame.
pub fn is_in_view(tab: BrowserTab, selector: Str, frame: BoundingBox) -> Bool {
  tab.bounding_boxes(css(selector)).all(box => is_within(box, frame))
}

pub fn is_within(box: BoundingBox, frame: BoundingBox) -> Bool {
  frame.x <= box.x
    and box.x + box.width <= frame.x + frame.width
    and frame.y <= box.y
    and box.y + box.height <= frame.y + frame.height
}
