// Whether it was Tab that put the focus on a button. The browser's :focus-visible can't tell,
// since any key turns that on for a button that was clicked.
import browser
import page

var tabbed_to: HTMLButtonElement? = none

// This is true from a press of Tab until the focus has moved.
var is_tabbing = false

pub fn is_on_tabbed_button() -> Bool { @tabbed_to?.contains(document.active_element) == true }

pub fn leave_tabbed_button() {
  if is_on_tabbed_button() { @tabbed_to?.blur() }
}

task follow_the_focus {
  document.on_keydown(event => @is_tabbing = is_tab(event), capture: true)
  document.on_focusin(_ => if @is_tabbing { arrive_by_tab() })

  // When Tab comes in from the browser's own controls, the page hears only the key's release.
  document.on_keyup(event => if is_tab(event) { arrive_by_tab() })

  // A click or a tap on the button that was tabbed to doesn't move the focus, but takes it over.
  document.on_mousedown(event => {
    @is_tabbing = false
    if @tabbed_to?.contains(event.target?.as<Node>()) == true { @tabbed_to = none }
  })
}

// With Alt, Ctrl or ⌘, Tab goes to another window or page.
fn is_tab(event: KeyboardEvent) -> Bool {
  event.key == "Tab" and not (event.alt_key or event.ctrl_key or event.meta_key)
}

fn arrive_by_tab() {
  @is_tabbing = false

  // A dialog gives the focus back to the button that opened it, so that's the one to remember.
  if page.exists("dialog[open]") { return }
  @tabbed_to = document.active_element?.as<HTMLButtonElement>()
}
