// A walk's turning points, on the receipt's paper. They lead from par to the walk's result.
import ./coins { Purse, decimal }
import ./market { Market, stall_at, visit_text }
import ./paper { Balance, Nothing, Paper, TradeLine, turn_over }
import ./practice_buttons { PracticeFrom }
import ./turning_points { TurningPoint, costliest, turning_points }

pub view ReviewPaper(walk: Market, par: Int, title: Str) {
  live points = turning_points(walk)
  live marked = costliest(@points)

  <Paper title={title} class="review" aria-label="Turning points">
    <p class="legend">
      "At each turning point you chose otherwise than the old hand would have. "
      "Its two figures are what the old hand would have finished with, taking over from there."
    </p>
    <Balance label="Par, the old hand's result" purse={Purse { currency: :sun, coins: par }}/>
    if @points.is_empty() {
      <Nothing words="You chose as the old hand would, at every offer."/>
    }
    for i, point in @points { <Point point={point} is_marked={i == @marked}/> }
    <div class="result">
      <Balance label="Your result" purse={walk.purse}/>
    </div>
    if not walk.purse.is_home() {
      <p class="outside">"That's outside Suns, so it counts as 0."</p>
    }
    <button class="back" on.click={turn_over()}>"Back to the receipt"</button>
  </Paper>
}

view Point(point: TurningPoint, is_marked: Bool) {
  <section
    class="point"
    class.gained={point.gain() > 0}
    class.lost={point.gain() < 0}
    class.marked={is_marked}
  >
    <h3>
      <span class="visit" id="visit-{point.stop}">{visit_text(point.stop)}</span>
      if is_marked { <mark>"Greatest cost"</mark> }
      <strong>{difference_words(point.gain())}</strong>
    </h3>
    <p class="deed">{deed_words(point)}</p>
    <dl>
      <Finish label="After its choice" purse={point.after_its_choice}/>
      <Finish label="After yours" purse={point.after_mine}/>
    </dl>
    if point.route.is_empty() {
      <p class="route">"The old hand would have made no more trades."</p>
    } else {
      <p class="route">
        "The old hand would have {if point.was_taken { "waited, and " } else { "" }}traded at:"
      </p>
      <ul>
        for trade in point.route { <li><TradeLine trade={trade}/></li> }
      </ul>
    }
    <div><PracticeFrom stop={point.stop}/></div>
  </section>
}

view Finish(label: Str, purse: Purse) {
  <div>
    <dt>{label}</dt>
    <dd class="figure">{purse.score().with_noun("Sun", "Suns")}</dd>
    if not purse.is_home() {
      <dd class="outside">"The walk ends outside Suns, with {purse.text()}, which counts as 0."</dd>
    }
  </div>
}

fn difference_words(gain: Int) -> Text {
  suns = gain.abs().with_noun("Sun", "Suns")
  if gain > 0 { "Gained {suns}" } else { "Cost {suns}" }
}

fn deed_words(point: TurningPoint) -> Text {
  offer = point.offer
  terms = "{offer.received.text()} for {offer.paid.text()}, at {decimal(offer.rate)}"
  deed = if point.was_taken { "traded" } else { "passed" }
  "{stall_at(point.stop).changer} offered {terms}. You {deed}."
}
