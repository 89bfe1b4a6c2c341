import test_tabs { BrowserTab, css, open_tab, role, wait }
import ./tabs { at_receipt, browse, open_quietly, tab_to, text_of, walk_on }

with test_tabs

test "the game can be played from the keyboard alone" {
  // This one has the sound on, as a new player would.
  tab = open_tab("/")
  tab.press("enter")
  wait(2s)
  tab.press("space")
  expect text_of(tab, ".purse") == "78 Moons"
  tab.press("right")
  wait(600ms)
  tab.press("space")
  expect text_of(tab, ".purse") == "120 Gulls"
  tab.press("p")
  expect tab.is_focused("Resume")
  tab.press("p")
  expect not tab.is_visible("Resume")
}

test "a walk can be gone over and practiced from the keyboard alone" {
  set_time_limit(120s)
  key = each("space", "enter")
  tab = at_receipt(1, [4, 14])
  tab_to(tab, "Go over my walk")
  tab.press(key)
  for _ in 0..3 { tab.press("tab") }
  tab.press(key)
  expect tab.is_focused("Resume")
  tab.press(key)
  expect text_of(tab, ".purse, .terms h2, .clock span:last-child")
    == "111 Suns | 5 stalls to the bell | Idris offers"
  for _ in 35..40 {
    tab.press("space")
    tab.press("right")
    wait(1.5s)
  }

  // One more press, as if for the last stall, does nothing.
  tab.press(key)
  expect text_of(tab, ".results dd") == "122 Suns | 111 Suns"
  wait(1s)
  tab_to(tab, "Back to my walk")
  tab.press(key)
  expect text_of(tab, ".receipt h2") == "Your receipt for day 1"
  expect tab.is_focused(css("section.outcome"))
}

test "a press that's too late for one stall doesn't trade at the next" {
  tab = open_quietly()
  tab.click("Start")
  wait(3.2s * 5 + 400ms)
  expect text_of(tab, ".terms h2") == "Coming up: Idris"
  tab.press("space")
  wait(2s)
  expect text_of(tab, ".purse") == "100 Suns"
}

test "a key that's held down trades only once" {
  tab = browse()
  tab.key_down("space")
  tab.click("Walk on")
  wait(2s)
  tab.key_repeat("space")
  expect text_of(tab, ".terms h2") == "Bram offers" and text_of(tab, ".purse") == "78 Moons"
}

test "help pauses the walk" {
  tab = browse()
  tab.press("?")
  expect tab.count(css("dialog")) == 1
  tab.click("Close")
  expect tab.is_visible("Resume")
}

test "help explains Go and trade, turning points and practice" {
  tab = open_quietly()
  tab.press("?")
  expect text_of(tab, "dialog p strong")
    == "Go and trade | Go over my walk | Practice from here | Back to my walk"
  expect text_of(tab, "dialog dt, dialog dd").contains("Go and trade | G")
}

test "every button without words shows its name to the keyboard, and nothing needs a mouse to read" {
  tab = browse()
  expect tab.count(css("body [title], svg title")) == 0

  // This goes back from the last control to the first. Leaving the page would pause the walk.
  tab.focus("Brisk")
  var names = List<Text>()
  for _ in 1..tab.count(css("button:enabled")) {
    tab.press("shift+tab")
    wait(1s)
    if tab.texts(css("button:focus")) != [""] { continue }
    name = tab.name_of(css("button:focus"))
    expect tab.texts(role(:tooltip)) == [name]
    names.push(name)
  }

  expect names == ["How to play", "Ledger", "Turn sound on", "Pause"]
  expect names.size == tab.texts(css("button")).count(words => words.is_empty())
}

test "Space on Pause pauses, and Space on Walk on walks on, with the purse as it was" {
  tab = browse()
  tab_to(tab, "Pause", key: "shift+tab")
  tab.press("space")
  expect text_of(tab, ".purse") == "100 Suns" and tab.is_visible("Resume")

  tab.click("Resume")
  tab_to(tab, "Walk on")
  tab.press("space")
  wait(2s)
  expect text_of(tab, ".terms h2") == "Passing Bram" and text_of(tab, ".purse") == "100 Suns"
}

// All that pressing a button can change.
fn state_of(tab: BrowserTab) -> (Text, Bool) {
  shown = text_of(tab, ".purse, .terms h2, .paused, dialog h2, [aria-pressed=true]")
  (shown, tab.is_visible("Turn sound on"))
}

test "on every button that Tab or Shift+Tab can reach, Space does just what Enter does" {
  set_time_limit(120s)
  (from, key) = each(("Pause", "tab"), ("Brisk", "shift+tab"))
  presses = each(1..9)
  (by_space, by_enter) = (browse(browser: "one"), browse(browser: "another"))
  expect by_space.count(css("button")) == 9
  for (tab, last_key) in [(by_space, "space"), (by_enter, "enter")] {
    tab.focus(from)
    for _ in 0..presses { tab.press(key) }
    expect tab.count(css("button:focus")) == 1
    tab.press(last_key)
  }

  wait(1s)
  expect state_of(by_space) == state_of(by_enter)
}

table Button | label: Str {
  walk_on    | "Walk on"
  browse     | "Browse"
}

type Move = tab_to(Button) | click(Button) | right | pause_and_resume | space

test "after any moves of the focus, Space trades unless it was Tab that put it on a button" (
  moves: [Move; 6],
) {
  set_time_limit(5m)
  tab = browse()
  var tabbed_to: Button? = none
  for move in moves[..] + [Move.space] {
    (purse, offer, clock) = (
      text_of(tab, ".purse"),
      if tab.is_enabled("Trade") { tab.texts(css(".amount")).last() } else { none },
      text_of(tab, ".clock"),
    )
    match move {
      :tab_to(button) => {
        tab.focus("Brisk")
        tab_to(tab, button.label, key: "shift+tab")
      }
      :click(button) => tab.click(button.label)
      :right => tab.press("right")
      :pause_and_resume => for _ in 0..2 { tab.press("p") }
      :space => tab.press("space")
    }

    wait(1.5s)
    if move is :space {
      expect text_of(tab, ".purse") == if tabbed_to is none { offer else purse } else { purse }
      expect (text_of(tab, ".clock") != clock) == (tabbed_to == :walk_on)
    } else {
      tabbed_to = if move is :tab_to(button) { button } else { none }
    }
  }
}

test "Space trades after clicks on Walk on, and after → has left a button that was tabbed to" {
  tab = browse()
  if each(false, true) {
    walk_on(tab, 4)
  } else {
    tab_to(tab, "Pause", key: "shift+tab")
    for _ in 0..4 {
      tab.press("right")
      wait(1.5s)
    }

    expect tab.count(css("button:focus")) == 0
  }

  tab.press("space")
  expect text_of(tab, ".purse") == "86 Embers"
}

test "a tap on a button that was tabbed to gives Space back to trading" {
  tab = browse()
  tab_to(tab, "Browse")
  tab.tap("Browse")
  tab.press("space")
  expect text_of(tab, ".purse") == "78 Moons"
}

test "a button that was tabbed to in a pause still has Space afterward, unless → has left it" {
  tab = browse()
  tab.press("p")
  tab_to(tab, "Stroll")
  tab.hide()
  tab.show()
  has_left = each(false, true)
  if has_left { tab.press("right") }
  tab.press("p")
  tab.press("space")
  expect text_of(tab, ".purse, [aria-pressed=true]")
    == if has_left { "78 Moons | Browse" } else { "100 Suns | Stroll" }
}

test "Space goes to the button even if Tab hasn't been let go yet" {
  tab = browse()
  tab.focus("Browse")
  tab.key_down("tab")
  tab.press("space")
  expect text_of(tab, ".purse, [aria-pressed=true]") == "100 Suns | Stroll"
}

test "after a trade by Space on Trade, the keys still work at the next stall" {
  tab = browse()
  tab_to(tab, "Trade")
  tab.press("space")
  tab.press("right")
  wait(1.5s)
  tab.press("space")
  expect text_of(tab, ".purse") == "120 Gulls"
}

test "when a dialog gives the focus back to a button, Space goes by how it first came there" {
  tab = browse()
  tab.press("p")
  was_tabbed_to = each(false, true)
  if was_tabbed_to {
    tab_to(tab, "How to play", key: "shift+tab")
    tab.press("space")
  } else {
    tab.click("How to play")
  }

  tab_to(tab, "Close")
  tab.press("space")
  tab.press("p")
  tab.press("space")
  expect text_of(tab, ".purse, dialog h2")
    == if was_tabbed_to { "100 Suns | How to play" } else { "78 Moons" }
}
