import test_tabs { css }
import ./tabs { browse, text_of, walk_on }

with test_tabs

test "a phone shows the next four boards, and the Trade button, without scrolling" {
  tab = browse()
  tab.resize(375, 740)
  walk_on(tab, 1)
  expect text_of(tab, ".ahead .name") == "Yusra | Tobit | Nell | Idris"
  expect text_of(tab, ".ahead .lasting .held .percent") == "+16% | −2%"
  expect not tab.overflows_horizontally(css("html"))
  (square, button) = (tab.bounding_box(css(".stage")), tab.bounding_box("Trade"))
  expect button.y + button.height - square.y <= 690.0
}
