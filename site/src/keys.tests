import test_tabs { css, open_tab, role, wait }
import ./tabs { browse, open_quietly, text_of }

with test_tabs

test "the game can be played from the keyboard alone" {
  // This one has the sound on, as a new player would.
  tab = open_tab("/")
  tab.press("enter")
  wait(2s)
  tab.press("space")
  expect text_of(tab, ".purse") == "78 Moons"
  tab.press("right")
  wait(600ms)
  tab.press("space")
  expect text_of(tab, ".purse") == "120 Gulls"
  tab.press("p")
  expect tab.is_focused("Resume")
  tab.press("p")
  expect not tab.is_visible("Resume")
}

test "a press that's too late for one stall doesn't trade at the next" {
  tab = open_quietly()
  tab.click("Start")
  wait(3.2s * 5 + 400ms)
  expect text_of(tab, ".terms h2") == "Coming up: Idris"
  tab.press("space")
  wait(2s)
  expect text_of(tab, ".purse") == "100 Suns"
}

test "a key that's held down trades only once" {
  tab = browse()
  tab.key_down("space")
  tab.click("Walk on")
  wait(2s)
  tab.key_repeat("space")
  expect text_of(tab, ".terms h2") == "Bram offers" and text_of(tab, ".purse") == "78 Moons"
}

test "help pauses the walk" {
  tab = browse()
  tab.press("?")
  expect tab.count(css("dialog")) == 1
  tab.click("Close")
  expect tab.is_visible("Resume")
}

test "the keyboard can find out what the book in the corner is for" {
  tab = open_quietly()
  tab.press_in("Turn sound on", "tab")
  wait(1s)
  expect tab.is_focused("Ledger") and tab.texts(role(:tooltip)) == ["Ledger"]
}
