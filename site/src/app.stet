import ./game
import ./news_list { NewsList }
import ./offer_card { OfferCard }
import ./purse_card { PurseCard }
import ./receipt { Receipt }
import ./receipt_paper { ReceiptPaper }
import ./square { Square }
import ./stroll { Pace }

view Page() {
  <main class="dark phase-{game.phase.name}">
    <header><h1>"Before the Chalk Dries"</h1></header>
    <div class="stage">
      <Square/>
      if game.phase == :closed {
        <div class="tray" tabindex="0">
          <ReceiptPaper receipt={Receipt(game.market)} title="Receipt for day {game.day.number}"/>
        </div>
      }
      if game.phase == :paused {
        <button class="primary resume" autofocus on.click={game.resume()}>"Resume"</button>
      }
    </div>
    <div class="panel">
      match game.phase {
        :welcome | :closed => <button class="primary" on.click={game.start()}>"Start"</button>
        :walking | :paused => {
          <PurseCard market={game.market}/>
          <OfferCard/>
          <NewsList market={game.market}/>
        }
      }
      <Paces/>
    </div>
  </main>
}

view Paces() {
  <div class="paces">
    <div class="segmented" role="group" aria-label="Pace">
      for pace in Pace.all {
        <button aria-pressed={pace == game.pace} on.click={game.choose_pace(pace)}>
          {pace.label}
        </button>
      }
    </div>
    if game.phase is :walking | :paused {
      <button disabled={game.phase == :paused} on.click={game.pause()}>"Pause"</button>
    }
  </div>
}
