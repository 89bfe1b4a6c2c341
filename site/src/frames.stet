// Moves the walk on at each of the browser's frames, and records its result at the bell.
import ./game
import ./kept
import ./scrolling
import ./sound
import ./stroll { Stroll, longest_frame }

task keep_walking {
  run while game.phase == :walking

  scrolling.to_the_offer()
  await walk_to_the_bell()
  if game.mode is :real(_) { record_result() }
  game.show_receipt()
  sound.closing_bell()
}

fn walk_to_the_bell() {
  // Lost time is never made up by advancing twice with no frame between, which could skip a stall.
  claim before Stroll.advance(_, _, _) {
    after Stroll.advance(_, _, _) returned _ { Window.next_frame returned _ }
  }

  var last_frame = await Window.next_frame()
  while not game.outing.walk.market.is_closed() {
    now = await Window.next_frame()
    game.step(min((now - last_frame) / 1000.0, longest_frame))
    last_frame = now
  }
}

fn record_result() {
  proved require game.mode is :real(_)

  (played, purse) = (game.day, game.outing.walk.market.purse)
  kept.ledger.change(it => it.record(played, purse))
}

task pause_when_away {
  loop {
    await Window.wait_for(["blur", "visibilitychange"])
    game.pause()
  }
}
