// The card that has the offer, its buttons and any warnings.
import ./game
import ./offer_terms { Terms }
import ./stroll { open_ground }
import ./walk_buttons { WalkButtons }
import ./warnings { Warnings }

pub view OfferCard() {
  <section class="offer" class.open={game.can_trade} aria-label="The offer">
    <Terms market={game.market}/>
    <TimeLeft/>
    <WalkButtons/>
    <Warnings market={game.market}/>
  </section>
}

view TimeLeft() {
  // The bar changes in every frame. The build draws a small view along with its parent unless it
  // has a var, so if this were a constant, the whole page would be drawn again in every frame.
  var full_percent = 100.0

  live share = min(1.0, (1.0 - game.outing.walk.stride) / (1.0 - open_ground))

  // The old hand never waits, whatever pace is chosen.
  live has_clock = game.pace != :browse or game.mode is :watching

  <div
    class="time-left"
    class.no-clock={not @has_clock}
    style.width="{(@full_percent * @share).round_to(1)}%"
  ></div>
}
