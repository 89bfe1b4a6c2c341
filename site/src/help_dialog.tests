import test_tabs { css }
import ./tabs { open_quietly }

with test_tabs

test "on a phone that's on its side, help opens at its first line" {
  tab = open_quietly()
  tab.resize(667, 375)
  tab.click("How to play")
  expect tab.bounding_box(css("dialog h2")).y >= 0.0
}
