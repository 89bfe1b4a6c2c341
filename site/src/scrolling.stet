// Bringing the offer back into view, whenever a walk starts, opens or resumes.

// An upright window scrolls the page, and a wide one only the panel.
pub fn to_the_offer() {
  Window.scroll("html", 0, 0)
  Window.scroll("panel", 0, 0)
}

// After a reload or Back, the page's old scroll is put back first.
pub action to_the_offer_once_drawn() {
  restart if running

  _ = await Window.next_frame()
  to_the_offer()
}
