import test_tabs { css, open_tab }
import ./chalk { stroke }
import ./tabs { browse, is_in_view, open_quietly, text_of, walk_on, windows_where }

with test_tabs

test "a board shows both of its rates, in chalk and in words" {
  tab = open_tab("/")
  expect tab.count(css(".stall")) == 10
  expect tab.attribute(css("#stall-orla .line.held"), "aria-label") == "Suns to Moons at 0.78"
  expect tab.count(css("#stall-orla .line.held .coin.sun + .arrow + .coin.moon")) == 1
  for i, figure in "0.78".chars.list() {
    chalked = css("#stall-orla .line.held .chalked path:nth-child({i + 1})")
    expect tab.attribute(chalked, "d") == stroke(figure)
  }
}

test "the walker stands by the stall whose offer is shown, lap after lap" {
  tab = browse()
  walk_on(tab, 4)
  expect text_of(tab, ".terms h2") == "Nell offers"
  expect text_of(tab, ".verdict.good") == "+16% against the harbor price"

  // Nell's stall is at the bottom, right of the middle, and the path passes it at (645, 664).
  transform = tab.attribute(css("#walker"), "transform") else ""
  [x, y] = transform
      .replace("translate(", "")
      .replace(")", "")
      .words()
      .list()
      .filter_map(word => word.to_float())
    else panic("{transform}")
  expect (x - 645.0).hypot(y - 664.0) < 15.0

  walk_on(tab, 6)
  expect text_of(tab, ".clock span") == "Day 1, lap 2 of 4 | 30 stalls to the bell"
}

test "sound that's turned off stays off after a reload" {
  tab = open_tab("/")
  tab.click("Turn sound off")
  tab.reload()
  expect tab.is_visible("Turn sound on")
}

test "in any window, a dialog opens at its heading" {
  set_time_limit(5m)
  opener = each("How to play", "Ledger")
  tab = open_quietly()
  scrolled = windows_where(tab, _ => {
    tab.click(opener)
    shows_heading = is_in_view(tab, "dialog h2", tab.bounding_box(css("dialog")))
    tab.click("Close")
    not shows_heading
  })

  expect scrolled == []
}

test "clicking about at random never breaks the page" {
  set_time_limit(120s)
  browse().run_random_steps(60)
}
