import test_tabs { css, open_tab, role, wait }
import ./tabs { browse, open_quietly, tab_to, text_of }

with test_tabs

test "the game can be played from the keyboard alone" {
  // This one has the sound on, as a new player would.
  tab = open_tab("/")
  tab.press("enter")
  wait(2s)
  tab.press("space")
  expect text_of(tab, ".purse") == "78 Moons"
  tab.press("right")
  wait(600ms)
  tab.press("space")
  expect text_of(tab, ".purse") == "120 Gulls"
  tab.press("p")
  expect tab.is_focused("Resume")
  tab.press("p")
  expect not tab.is_visible("Resume")
}

test "a press that's too late for one stall doesn't trade at the next" {
  tab = open_quietly()
  tab.click("Start")
  wait(3.2s * 5 + 400ms)
  expect text_of(tab, ".terms h2") == "Coming up: Idris"
  tab.press("space")
  wait(2s)
  expect text_of(tab, ".purse") == "100 Suns"
}

test "a key that's held down trades only once" {
  tab = browse()
  tab.key_down("space")
  tab.click("Walk on")
  wait(2s)
  tab.key_repeat("space")
  expect text_of(tab, ".terms h2") == "Bram offers" and text_of(tab, ".purse") == "78 Moons"
}

test "help pauses the walk" {
  tab = browse()
  tab.press("?")
  expect tab.count(css("dialog")) == 1
  tab.click("Close")
  expect tab.is_visible("Resume")
}

test "every button without words shows its name to the keyboard, and nothing needs a mouse to read" {
  tab = browse()
  expect tab.count(css("body [title], svg title")) == 0

  // This goes back from the last control to the first. Leaving the page would pause the walk.
  tab.focus("Brisk")
  var names = List<Text>()
  for _ in 1..tab.count(css("button:enabled")) {
    tab.press("shift+tab")
    wait(1s)
    if tab.texts(css("button:focus")) != [""] { continue }
    name = tab.name_of(css("button:focus"))
    expect tab.texts(role(:tooltip)) == [name]
    names.push(name)
  }

  expect names == ["How to play", "Ledger", "Turn sound on", "Pause"]
  expect names.size == tab.texts(css("button")).count(words => words.is_empty())
}

test "Space on Pause pauses, and Space on Walk on walks on, with the purse as it was" {
  tab = browse()
  tab_to(tab, "Pause", key: "shift+tab")
  tab.press("space")
  expect text_of(tab, ".purse") == "100 Suns" and tab.is_visible("Resume")

  tab.click("Resume")
  tab_to(tab, "Walk on")
  tab.press("space")
  wait(2s)
  expect text_of(tab, ".terms h2") == "Passing Bram" and text_of(tab, ".purse") == "100 Suns"
}
