import test_tabs { open_tab }
import ./tabs { open_quietly, text_of }

with test_tabs

test "a link opens its day, and a bad one opens the first" {
  expect text_of(open_tab("/?day=12"), ".goals p").ends_with("on day 12.")
  expect text_of(open_tab("/?day={each("0", "-3", "ten", "10000")}"), ".goals p")
    .ends_with("on day 1.")
}

test "a link gives the same day in a browser as it does in the other tests" {
  tab = open_quietly()
  for (day, par) in [(2, 209), (3, 228), (12, 254), (365, 222), (9999, 202)] {
    tab.visit("/?day={day}")
    expect text_of(tab, ".goals p") == "Your rival, the old hand, makes {par} on day {day}."
  }
}
