# Before the Chalk Dries

A two-minute game about money changers. You walk four laps of a market square with 100 Suns, past
ten stalls that swap five currencies. Ships bring new prices, and runners carry them from stall to
stall at half your pace. Until a changer hears, the board is wrong, and one press trades your whole
purse at its rate. Finish in Suns with more than you brought, and the receipt draws every loop.

- **Space** or **Trade** takes the offer alongside, **→** walks on, **P** pauses and **?** explains.
- At a stall that doesn't deal in your coin, **G** or **Go and trade** hurries to the next one that
  does, and takes its offer.
- A green percentage is a bargain. It's solid if you'll get there before the news does.
- At the **Browse** pace you wait at every stall, and the game becomes a puzzle with no clock.
- Each numbered day has the same news for everyone, so you can send a link such as `?day=12`. Stars
  measure you against the old hand, a rival whom you can watch. The browser keeps your best results,
  and your latest walk of each day.
- At the bell, **Go over my walk** shows where you lost Suns to the old hand, and **Practice from
  here** lets you try again from that stall, with its advice.

It's written in Stet, whose pages are experimental, and has been tried only in Chromium.

    stet run --watch    # serves the page
    stet test           # with --scripts, it also draws all 9,999 days
    stet prove

## The rules

1. Trades use whole coins and the rate displayed at the press, with rounding shown in advance.
2. A changer revises rates only after a trade, or after news reaches that stall.
3. The receipt reproduces the final purse exactly.

The brief left these open:

- Rates have two decimals and nothing hidden. A trade rounds down, and is refused if it would give
  no coins.
- A changer makes one deal a visit, and then lowers that rate by about 5%. News of either of the
  stall's currencies has both rates chalked afresh.
- News arrives only while you're on the open ground between stalls, where a press does nothing. So
  an offer never changes while it can be taken.
- Nothing is converted at the closing bell. A purse that isn't in Suns earns no stars.
- The choices at the bell do nothing for a second, so that a click that was meant for the last stall
  can't throw the receipt away, or start or drop a practice.
- Every line of a receipt gives its changer and its lap. Its Practice from here is on the same line
  wherever there's room.
- The buttons show their keys, except on a device that has a touch screen. G and P need a keyboard
  layout that has those letters, and both have buttons.
- There's no time-left bar at Browse. The old hand walks at Brisk whatever pace is chosen, so the
  bar stays while you watch.
- A loop runs from Suns back to Suns. A return to another currency on the way is drawn as a side
  loop. Loops may nest, but a stretch that begins inside a finished loop and ends outside it isn't
  counted as another. Overlapping loops would count most trades several times.
- The ledger keeps each day's most Suns and most stars. Only a finish in Suns is written down, and
  never the old hand's. A damaged ledger is restarted without notice.
- A numbered day's news and par never change, since links and saved results rely on them.

### What stays in view

These hold in any window from 320 by 568 or 640 by 360 up. In a smaller one, you may have to scroll.

- **Unless you scroll away during the walk, you can see your purse, the offer and its rounding
  whenever you can trade, and reach Resume whenever you're paused.**
- Whenever a walk or practice starts, opens or resumes, the purse, the offer, any advice and Trade
  all show, however you had scrolled.
- During a walk, Trade stays where it is unless you scroll or resize. The news has its room from the
  start, less what any warnings in the panel take, and has a scroll bar if that's too little.
- Every warning can be read, and none covers a button, the purse or the offer. Where there's no room
  under Trade they go over the harbor, and follow a scroll only as far as the square goes. The one
  that says the browser can't save is below the news, and may have to be scrolled to.

### Go and trade

- At a stall that doesn't deal in your coin, the card shows what the next one that does is offering
  for your purse, with its rounding and its percentage. It warns if there's no way back to Suns
  after that trade, unless it's already saying that there's none at all.
- Go and trade works only alongside such a stall, and only if another deals in your coin before the
  bell. It works at every pace and in a practice, and is never there while you watch the old hand.
- It hurries you to that stall, as Walk on does, and takes the offer. You're then alongside, at your
  usual pace. On the way the card says where you're going, and neither it nor Walk on does anything.
- **One press makes one trade at most, and only at the stall that it named.**
- **It takes only the offer that was showing at the press,** by rule 1. Once that board has shown
  another rate for your coin on the way, the press is spent, even if the rate is better or comes
  back. You still hurry there, and are alongside an offer that you can take by hand. The card then
  says that the rate changed on the way. It also says beforehand if a runner who's already out will
  get there first.
- **Once the card has said that you'll get there without trading, that press never trades,** and the
  card says so until you arrive. A later press starts afresh.
- **A walk that uses it has the same receipt, turning points and stars as one with the same trades
  made by hand.**
- Any pause calls it off, hurry and all, and so does a reload or leaving the day. A change of pace
  doesn't.
- Its button is never where Trade is, and Space presses it only if you tabbed to it at this stall.
  So a late click or Space that was meant for Trade never sets it off.

### Keeping a walk

- The browser keeps your latest walk of each day, up to the last trade made and the last stall
  reached. A walk that's brought back is the walk that you left: the same presses from there on give
  the same purse and the same receipt.
- **Opening a day in any way, Back and Forward included, brings back the walk or practice that's now
  kept:** paused if it's unfinished, and otherwise as its receipt. A day with no walk opens at its
  welcome. Back and Forward close any dialog.
- If you left alongside a stall, you come back with all of that stall's time. If you left on the
  open ground before it, you come back at the start of that. A Walk on that hadn't yet left its
  stall has to be pressed again.
- A reload stays on the day that was showing. An address with no day opens the day that you last
  walked, if that walk is unfinished, and otherwise the first day without a star. Resuming counts as
  walking, but looking and watching don't.
- A walk comes back at its own pace, whatever you've chosen on other days since. A day with no walk
  has the pace that was last in use.
- Start over forgets that day's walk. It asks first if the walk has a trade in it, with the focus on
  declining. It also asks if another tab has kept a walk of that day with a trade. Try this day
  again and Play this day replace a finished walk without asking. None of these touches the ledger.
- Nothing that you do on another day, and no watching, changes or drops a kept walk. The old hand's
  walk is never kept, and Start over while you watch is the same as Stop watching.
- Two tabs on the same day each go on with their own walk, and the one that moved last is kept,
  whole. A move is setting out, a trade or a step to the next stall or open ground.
- If a kept walk can't be read, or couldn't have been played by the rules, that day opens at its
  welcome, and nothing else is harmed.
- If the browser can't save, the game says so and plays on. Your walks then last until a reload,
  which brings back what was last saved. They outlast Back and Forward if the browser has kept the
  page, and no later walk of that day has been saved.

### Turning points

- A turning point is an offer where you chose otherwise than the old hand would have, with your
  purse and boards, and only the news that had landed. Go over my walk lists them in order, from par
  to your result. The old hand's receipt has none, and no practice.
- Each has two figures: the Suns that the old hand would have finished with, taking over after its
  own choice, and after yours. It meets later news as that lands. A finish in another currency
  counts as 0, and the line says so.
- The difference is the point's cost or gain, and is listed even if it's 0. The greatest cost, if
  there's any, is marked, and the earliest on a tie.
- **Par, less the costs, plus the gains, is exactly your final Suns,** or 0 if you finished in
  another currency.
- Each shows the trades that the old hand would have made from that stall on, up to the first that
  gives Suns. So if it would have kept its Suns there, you see its next loop.
- A reload while you go over a walk shows its receipt.

### Practice

- Practice from here, on a turning point or a trade, opens paused alongside that stall, before any
  deal there. **It starts just where you stood,** with the purse, boards, news and earlier trades
  that you had, so the same presses from there give the same sums and final purse.
- **Practice never changes your real walk or the ledger,** whatever you reload or open.
- A practice is marked as one, and follows the usual rules. Alongside an offer, it says whether the
  old hand would trade or pass, which a real walk never does.
- It starts at Browse. Its pace is its own, and never counts as the one that was last in use.
- Its bell shows a practice receipt for the whole day, beside your real result, with no stars and no
  On to day. You can go over that and practice from it, which replaces the practice.
- Back to my walk takes the place of Start over, Try this day again and watching. It drops the day's
  practice without asking, and shows your real walk as it's now kept.
- Each day keeps one practice, which comes back as a walk does, however the day is opened. Starting,
  resuming or moving in one counts as walking that day, for an address with no day.
- A practice comes back only while the walk that it came from is still the kept one. Another try is
  another walk, even with the same trades. If another tab has replaced the walk, the practice plays
  on in its own tab, and is no longer kept.
- If a kept practice can't be read, or couldn't have been played, the real receipt shows. One that
  parts from the real walk before its first turning point or trade couldn't have been.

### Space and the focus

- When Tab or Shift+Tab has put the focus on a button, Space presses that button and does nothing
  else. So it never trades while you have tabbed to a button other than Trade.
- Focus that was left by a click, a tap or the page itself doesn't count, and Space then trades. A
  button that you tabbed to still counts when a dialog or another window gives the focus back to it.
- The → key takes the focus off a button that was tabbed to, even in a pause.

## What's proved

These hold for any news and any presses. The proofs are about the rules, so it's only tested that
the page calls them with the right things and prints their answers. Saving and loading are only
tested too.

**Trading**

- An offer is the whole purse times the rate on the board alongside, rounded down by less than one
  coin. A purse is never empty.
- Trade goes through exactly when you're alongside and the offer that you pressed for still stands.
  The purse then becomes what that offer said. Otherwise nothing changes, and a second press can't
  trade back.
- Each stall has open ground before it, and its offer never changes while you're alongside and can
  take it. How long the open ground lasts is only tested.
- However slow the browser is, you're alongside each stall for at least one frame. A late frame
  counts as a tenth of a second at most, and lost time is never made up.
- Swapping there and back at one board's rates always loses.

**Boards and news**

- After a trade, the rate that was used is 95% of what it was, rounded down. No other rate changes.
- News reaches a stall 2 to 10 stalls' walk after it lands, by the stall's distance from the harbor.
  If the stall deals in that currency, the changer then takes the new price, and chalks both lines
  at the fair rate less the cut. Walking changes no other board, and never the purse.
- Within a walk, nothing but a trade or news changes a board, and nothing but a trade changes the
  purse. This covers every method of `Market` and `Stroll`, even one that's added later, but not a
  plain function in their two files.
- A rate's percentage compares it with the harbor's prices, to the nearest percent. Finding those
  prices in the news is only tested.

**Go and trade**

- The offer ahead is what the next stall that deals in your coin would give for the whole purse, as
  its board reads now. There's none at a stall that deals in your coin, or if no other does before
  the bell.
- You set off exactly when you're alongside, aren't already on the way, and pressed for the offer
  that's ahead. On the way, another press or Walk on changes nothing, and a pause calls it off.
- One press makes one trade at most, and only at the stall that it named. It trades exactly if it
  isn't spent, and the same coins are still offered at the same rate when you get there. That the
  page notices your arrival is only tested.
- A press starts unspent, and is spent exactly when its board shows another offer for your purse on
  the way. It then stays spent, and never trades. That the card says so just then is only tested.
- Two walks of a day that have come as far, and traded at the same stalls, have the same purse,
  boards and trades, whether they used Go and trade or not. That the receipt, the turning points and
  the stars depend on nothing else is only tested.

**The receipt and the results**

- The receipt lists every trade once, in order, and each trade pays what the one before it left. Its
  total is the final purse.
- Each loop runs from Suns to the next return to Suns, and has the figures of real trades. If you
  finish in Suns, the loops' gains and losses add up to your profit.
- Each return to another currency is listed once as a side loop, with the figures of real trades,
  unless it passes through Suns or begins inside a side loop that has already closed. Side loops
  never cross.
- Any profit in Suns earns a star, nothing less does, and matching the old hand earns all three.
- Recording a finish in Suns leaves that day's line of the ledger with the most Suns and the most
  stars so far. It never lowers or drops a result, or touches another day's. That doesn't protect a
  saved ledger that can't be read, which is started afresh.
- The first day without a star is found correctly. Which day an address opens is only tested.

**Turning points**

- There's a turning point at every offer where you chose otherwise than the old hand, and nowhere
  else. It has that offer, your choice, and what the old hand finishes with after each choice. The
  trades that are shown with it, and that the old hand goes by landed news alone, are only tested.
- The points are in order, and the marked one is the greatest cost, or the earliest on a tie.
- For any finished walk, par less the costs plus the gains is exactly the final Suns, or 0 if you
  finished in another currency.

**Kept walks and practice**

- A walk that's brought back is one that the rules allow. It's at the stall where you left it, with
  the same purse, boards, news and trades.
- A walk that was really played always comes back, unless it was kept with a trade at a stall that
  you hadn't yet come alongside. That none is kept like that is only tested.
- Start over forgets a walk only if you agreed, or if the page found no trade to lose. Finding the
  trades is only tested.
- A practice starts alongside its stall, before any deal there, with the very purse, boards, news
  and trades that you came to it with. The same trades from there lead to the same purse and boards.
- In a practice, the page never runs its code for keeping or forgetting the real walk, or for
  recording a result. That it always knows it's in a practice, and that nothing else writes over the
  walk or the ledger, are only tested.

A day can always be won, but that's checked on every call: news is drawn until the old hand, playing
by the rules, at least doubles the purse. That result is proved to be the day's par.

No proof says that the game can't panic or hang. Those about late frames, pausing, Start over and
what a practice leaves alone rely on Stet's experimental model of a page.

## What's only tested

- All that the page shows: that the boards, the offer card and the receipt print the right figures,
  that the arrows and runners are drawn in the right places, and that a button or a key sends the
  offer that's on the screen. Four whole days are checked from the screen alone. The shapes of the
  chalk figures were checked by eye.
- That the page gives the rules the right day's news, and records your result at the bell and never
  the old hand's.
- How long each pace takes, changing pace, pausing, and watching or leaving the old hand.
- How fast Go and trade goes, what the card says on the way, that a reload or leaving the day calls
  it off, that it's never there for the old hand, and that no late click or Space sets it off.
- That the warnings and the solid bargain marks are right, and that the old hand uses no news that
  hasn't landed, on a sample of days. The warnings suppose that the purse is large enough to trade,
  and test/every_day.stet checks that it always is, on every day and however badly it's played.
- The opening prices, the changers' cuts, and the goals for two and three stars.
- That drawing a day comes to an end, and that its news and par haven't changed. test/every_day.stet
  checks all 9,999 days in native code, and page tests check six pars in the browser's.
- That no number in a loop's drawing hides another, for every loop that the stalls allow.
- That the offer, its buttons, a warning and a practice's mark and advice show without scrolling,
  and that the receipt, the turning points and the dialogs can be read, in 24 sizes of window. In
  those, no warning covers anything that's needed, paused or not, by touch or by mouse.
- The same for the offer ahead and Go and trade, and that Practice from here covers no figure. That
  it shares its trade's line is checked at 1280 by 800, and the key hints on a simulated touch
  screen.
- That every way into a walk shows the offer after a scroll, in those windows, and a reload in the
  smallest. That Trade stays put is checked at every stall of a day in five sizes, scrolled and not.
- That the page prints the right turning points, on seven walks, and that they match a plain model
  on random days and walks.
- That a practice comes back as it was left, and that the real walk, the ledger and the last pace
  stay as they were, after random practices, reloads and visits. Also the advice, two tabs, damaged
  practices and full storage.
- That each move is saved, and that every day opens as it was left after random play, watching and
  visits to other days. Also the pace that comes back, two tabs, damaged walks, full storage, and
  which day an address opens.
- That a day opens as it was left after random visits, Back and Forward, in Chromium.
- That Space does just what Enter does on each button that Tab reaches, and otherwise trades, after
  random clicks, Tabs and keys.
- Saving the ledger, the other keys, and the wait after the bell. No test listens to the sound.

## The code

It's all in site/src. The rules have no vars or views: coins, stalls, news, market, replay, stroll,
receipt, outlook, old_hand, turning_points, days and ledger, which are best read in that order. A
press of Go and trade is an *errand* in stroll.stet. game.stet has the game's state, kept.stet saves
the walks and practices, focus.stet follows Tab, app.stet lays out the page, and square.stet puts
the picture together.

The page uses Stet's look, icons, dialog, shortcuts and tooltips, and extra/data_table for the
ledger. The receipt is numbered lists and not a data table, because its lines sit inside their loops
and only make sense in order. The turning points aren't a table either, since each leads on from the
one before and holds a list of its own. They aren't a tab beside the receipt, because Go over my
walk is one of the choices at the bell, and on a phone the paper is below those.
