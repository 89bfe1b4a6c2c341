import test_tabs { css, open_tab }
import ./chalk { stroke }
import ./tabs { browse }

with test_tabs

test "a board shows both of its rates, in chalk and in words" {
  tab = open_tab("/")
  expect tab.count(css(".stall")) == 10
  expect tab.attribute(css("#stall-orla .line.held"), "aria-label") == "Suns to Moons at 0.78"
  for i, figure in "0.78".chars.list() {
    chalked = css("#stall-orla .line.held .chalked path:nth-child({i + 1})")
    expect tab.attribute(chalked, "d") == stroke(figure)
  }
}

test "sound that's turned off stays off after a reload" {
  tab = open_tab("/")
  tab.click("Turn sound off")
  tab.reload()
  expect tab.is_visible("Turn sound on")
}

test "clicking about at random never breaks the page" {
  set_time_limit(120s)
  browse().run_random_steps(60)
}
