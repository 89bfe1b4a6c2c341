import test_tabs { css }
import ./tabs { browse, text_of, walk_on }

with test_tabs

test "news lands, spreads, and changes a board only on reaching it" {
  tab = browse()
  expect tab.is_visible("No news yet, but a ship is coming in.") and tab.count(css(".runner")) == 0

  // Embers rise at stop 1. Kofi is three stalls from the harbor, so he hears at stop 7.
  walk_on(tab, 1)
  expect text_of(tab, ".news li p")
    == "A hard winter is forecast | "
      + "Embers rise from 1.12 to 1.35 Suns | Yet to hear: Tobit, Nell, Petra, Kofi"
  expect tab.count(css(".runner.ember .rise")) == 2
  expect text_of(tab, "#stall-kofi .edge") == "−19% | +19%"
  expect text_of(tab, "#stall-kofi .countdown") == "6"

  // The walker gets to Nell before the news, but ties with it at Kofi's.
  expect tab.count(css("#stall-nell .line.lasting .bargain")) == 1
  expect tab.count(css("#stall-kofi .line:not(.lasting) .bargain")) == 1

  kofis_first_line = css("#stall-kofi .line:has(.ember + .arrow)")
  walk_on(tab, 5)
  expect tab.attribute(kofis_first_line, "aria-label") == "Embers to Moons at 0.88"
  walk_on(tab, 1)
  expect tab.attribute(kofis_first_line, "aria-label") == "Embers to Moons at 1.06"
  expect text_of(tab, ".news li:last-child .unaware") == "Yet to hear: Tobit, Nell, Petra"
  expect tab.count(css("#stall-kofi .countdown")) == 0
}
