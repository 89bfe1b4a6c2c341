# Before the Chalk Dries

This is a two-minute browser game about spotting a price that's out of date. You walk four laps of a
market square with 100 Suns, past ten money changers who swap five currencies. Ships bring new
prices, and runners carry them from stall to stall at half your pace. Until a changer hears, the
board is wrong, and one press trades your whole purse at its rate. The aim is to reach the closing
bell in Suns, with more than you brought.

## Your first walk

Run `stet run --watch` in this folder, and open the address that it prints. A new player starts on
day 1.

1. Choose **Browse**, which waits at every stall, and press **Start**.
2. Press **Walk on** at each stall until the card says "Nell offers". She hasn't heard that Embers
   have risen, so her offer is marked +16%. Press **Trade**, and your 100 Suns become 86 Embers.
3. Walk on for a whole lap, until you're back at Nell. She has heard by now, and pays more for
   Embers. Press **Trade**, and you have 111 Suns.
4. Walk on to the bell without trading. You earn one star, and the receipt draws your loop.

The old hand, a rival whom you can watch, makes 207 Suns on that day, which is the day's *par*.
**Go over my walk** shows where you lost the rest, and **Practice from here** lets you try again
from that stall. For a game against the clock, choose **Stroll** or **Brisk**.

From the keyboard, **Space** trades, **→** walks on, **G** is Go and trade, **P** pauses and **?**
explains the boards.

## What's proved and what's only tested

`stet prove` checks the proofs, which hold for any news and any presses. `stet test` runs the tests,
and with `--scripts` it also draws all 9,999 days. The numbers here are those of the rules below.

The proofs are about the code of the rules, and cover these things:

- **Trading.** Rule 1 holds, though showing the rate and the rounding is only tested. A press trades
  exactly when you're alongside and its offer still stands, and an offer never changes while it can
  be taken. A purse is never empty, and swapping there and back at one board's rates always loses.
  However slow the browser is, you're alongside each stall for at least one frame.
- **Boards.** Rule 2 holds, with the markdown, delays and fresh rates given below, and nothing but a
  trade changes the purse. That covers every method of `Market` and `Stroll`, but not a plain
  function in their files. A percentage is right for the harbor's prices, but finding those in the
  news is only tested.
- **The receipt and the ledger.** Rule 3 holds. The loops and side loops are the right ones, with
  the figures of real trades, and if you finish in Suns the loops add up to your profit. Any profit
  earns a star, nothing less does, and par earns three. Recording a result keeps that day's best and
  harms no other line, and the first day without a star is found correctly.
- **Go and trade.** The offer ahead is right, a press sets off and trades exactly when it should,
  and a pause calls it off. Rules 4 and 5 hold, though it's only tested that the page notices your
  arrival, and that the card speaks just when a press is spent. For rule 6, the two walks have the
  same purse, boards and trades, and it's only tested that the results depend on nothing else.
- **Turning points.** Rule 7 holds. The points are the right ones, in order, with the right figures
  and mark. The trades shown with them are only tested.
- **Kept walks.** A walk that's brought back is one that the rules allow, at the same stall and with
  the same purse, boards, news and trades. A walk that was really played always comes back, unless
  it was kept with a trade at a stall that you hadn't yet come alongside, and it's only tested that
  none is. Start over forgets a walk only if you agreed or the page found no trade to lose, but
  finding the trades is only tested.
- **Practice.** Rule 9 holds. In a practice, the page never runs its code for keeping or forgetting
  the real walk, or for recording a result. The rest of rule 10 is only tested: that the page always
  knows it's in a practice, and that nothing else writes over the walk or the ledger.

A day can always be won, but that's checked on every call: news is drawn until the old hand at least
doubles the purse, and that result is proved to be par. No proof says that the game can't panic or
hang. Those about frames, pausing, Start over and what a practice leaves alone rely on Stet's
experimental model of a page.

Everything else is only tested, and that includes these things:

- No proof covers what the page draws, or that it gives the rules the right day, offer and result.
  Tests read back the screen, and check four whole days from the screen alone.
- Saving, loading, two tabs, damaged or full storage, Back and Forward, the paces, the keys and the
  focus have page tests, several of which take random steps.
- Rule 12 and the layout are tested in Chromium, in 24 sizes of window, by mouse and on a simulated
  touch screen. That Trade stays put is checked at every stall of a day in five sizes.
- The opening prices, the changers' cuts and the goals for two and three stars are only tested. So
  are the warnings, the solid bargain marks and the old hand's use of landed news alone, on a sample
  of days.
- test/every_day.stet checks rule 11 for every day, in native code, and page tests check six pars in
  the browser. It also checks that no purse can get too small to trade, which the warnings rely on.

The shapes of the chalk figures were checked by eye, and no test listens to the sound.

## The rules

### These must always hold

1. Trades use whole coins and the rate displayed at the press, with rounding shown in advance.
2. A changer revises rates only after a trade, or after news reaches that stall.
3. The receipt lists every trade once, in order, and reproduces the final purse exactly.
4. One press of Go and trade makes one trade at most, only at the stall that it named, and only at
   the offer that was showing at the press.
5. Once the card has said that you'll get there without trading, that press never trades, and the
   card says so until you arrive.
6. A walk that uses Go and trade has the same receipt, turning points and stars as one with the same
   trades made by hand.
7. Par, less the turning points' costs, plus their gains, is exactly your final Suns, or 0 if you
   finished in another currency.
8. Opening a day in any way, Back and Forward included, brings back the walk or practice that's now
   kept. The same presses from there give the same purse and receipt as if you had never left.
9. A practice starts just where you stood, with the purse, boards, news and earlier trades that you
   had, so the same presses from there give the same sums and final purse.
10. Practice never changes your real walk or the ledger, whatever you reload or open.
11. A numbered day has the same news and par for everyone, and they never change, since saved
    results and links such as `?day=12` rely on them.
12. Unless you scroll away during the walk, you can see your purse, the offer and its rounding
    whenever you can trade, and reach Resume whenever you're paused.

### Trading and news

- Rates have two decimals and nothing hidden. A trade takes the whole purse, rounds down, and is
  refused if it would give no coins.
- A changer makes one deal a visit, and then lowers that one rate to 95% of itself, rounded down.
- News reaches a stall 2 to 10 stalls' walk after it lands, by the stall's distance from the harbor.
  If the stall deals in that currency, both its rates are chalked afresh, at the fair rate less the
  changer's cut.
- News arrives only while you're on the open ground before a stall, where a press does nothing.
- A percentage compares a rate with the harbor's prices, to the nearest percent. A green one is a
  bargain, and is solid if you'll get there before the news. On the card and the boards, one of −8%
  or worse is red.
- Browse has no clock and no time-left bar. The old hand always walks at Brisk, so the bar stays
  while you watch. A late frame counts as a tenth of a second at most, and lost time isn't made up.

### Go and trade

- At a stall that doesn't deal in your coin, the card shows the offer of the next one that does,
  with its rounding and percentage. It warns if there's no way back to Suns after that trade, unless
  it's already saying that there's none at all.
- Go and trade works only alongside such a stall, and only if another deals in your coin before the
  bell. It works at every pace and in a practice, but not while you watch the old hand.
- It hurries you there and takes the offer, and you're then alongside at your usual pace. On the way
  the card says where you're going, and neither it nor Walk on does anything.
- A press is *spent* once that board shows another rate for your coin, even if the rate is better or
  comes back. You still hurry there, and can trade by hand. The card says that the rate changed on
  the way, until you trade, leave the stall or reopen the day. A later press starts afresh.
- Any pause calls it off, hurry and all, and so does a reload or leaving the day. A change of pace
  doesn't.
- Its button is never where Trade is, and Space presses it only if you tabbed to it at this stall,
  so a late press that was meant for Trade never sets it off.

### At the bell

- Nothing is converted, and a purse that isn't in Suns earns no stars. Any profit earns one star,
  and a third and two thirds of the old hand's profit earn the others.
- The choices do nothing for a second, so that a click that was meant for the last stall can't throw
  the receipt away, or start or drop a practice.
- Every line of a receipt gives its changer and lap, and has its Practice from here on the same line
  wherever there's room.
- A loop runs from Suns to the next return to Suns. A return to another currency on the way is drawn
  as a side loop. Loops may nest, but a stretch that begins inside a finished loop and ends outside
  it isn't another, since that would count most trades several times. No number in a loop's drawing
  hides another.
- The ledger keeps each day's most Suns and most stars. Only a finish in Suns is written down, and
  never the old hand's.

### Turning points

- A turning point is an offer where you chose otherwise than the old hand would have, with your
  purse and boards, and only the news that had landed. Go over my walk lists them in order, from par
  to your result. The old hand's receipt has none, and no practice.
- Each has two figures: the Suns that the old hand would have finished with, taking over after its
  own choice, and after yours. It meets later news as that lands. A finish in another currency
  counts as 0, and the line says so.
- The difference is the point's cost or gain, and is listed even if it's 0. The greatest cost, if
  there's any, is marked, and the earliest on a tie.
- Each shows the trades that the old hand would have made from that stall on, up to the first that
  gives Suns.

### Keeping a walk

- The browser keeps your latest walk of each day at every move, which is setting out, a trade, or a
  step to the next stall or open ground. Two tabs on one day each go on with their own walk, and the
  one that moved last is kept, whole.
- An unfinished walk comes back paused, at the start of the stall or open ground where you left it.
  A Walk on that hadn't left its stall has to be pressed again. A finished walk comes back as its
  receipt, even if you were going over it. Back and Forward close any dialog.
- A day opens at its welcome if it has no walk, or one that can't be read or couldn't have been
  played. Such damage harms nothing else.
- A walk comes back at its own pace. A day with no walk has the pace that was last in use, which is
  the last that you chose or opened a walk at.
- A reload stays on its day. An address with no day opens the day that you last walked, if its walk
  or practice is unfinished, and otherwise the first day without a star. Resuming and practicing
  count as walking, but looking and watching don't.
- Start over forgets the day's walk. It asks first, with the focus on declining, if that walk or one
  that another tab has kept has a trade in it. Try this day again and Play this day replace the walk
  without asking. None of these touches the ledger.
- Nothing that you do on another day, and no watching, changes or drops a kept walk. The old hand's
  walk is never kept, and Start over while you watch is the same as Stop watching.
- If the browser can't save, the game says so and plays on. Your walks then last until a reload,
  which brings back what was last saved. They outlast Back and Forward if the browser has kept the
  page, and no later walk of that day has been saved.

### Practice

- Practice from here, on a turning point or a trade, opens paused alongside that stall, before any
  deal there. It starts at Browse, and its pace never counts as the one that was last in use.
- A practice is marked as one, and follows the usual rules. Alongside an offer, it says whether the
  old hand would trade or pass, which a real walk never does.
- Its bell shows a receipt for the whole day, beside your real result, with no stars and no On to
  day. You can go over that and practice from it, which replaces the practice.
- Back to my walk takes the place of Start over, Try this day again and watching. It drops the day's
  practice without asking, and shows your real walk as it's now kept.
- Each day keeps one practice, as it does a walk, but only while the walk that it came from is the
  kept one. Another try is another walk, even with the same trades. If another tab has replaced the
  walk, the practice plays on in its own tab and is no longer kept.
- If a kept practice can't be read, or couldn't have been played, the real receipt shows. One that
  parts from the real walk before its first turning point or trade couldn't have been.

### The screen and the keys

- Whenever a walk or practice starts, opens or resumes, the purse, the offer, any advice and Trade
  all show, however you had scrolled. Trade then stays where it is unless you scroll or resize.
- The news has a fixed room, less what any warnings in the panel take, and has a scroll bar if
  that's too little.
- Every warning can be read, and none covers a button, the purse or the offer. Where there's no room
  under Trade they go over the harbor, and follow a scroll only as far as the square goes.
- The buttons show their keys, except on a device that has a touch screen.
- When Tab or Shift+Tab has put the focus on a button, Space presses that button and does nothing
  else, even after a dialog or another window has given the focus back. If a click, a tap or the
  page itself left the focus there, Space trades.
- The → key takes the focus off a button that was tabbed to, even in a pause.

## Known limits

- Stet's pages are experimental, and the game has been tried only in Chromium.
- The rules on what stays in view hold in windows from 320 by 568 or 640 by 360 up. In a smaller one
  you may have to scroll. The warning that the browser can't save is below the news, and may need a
  scroll in any window.
- Go and trade often makes no trade, because its press is spent on the way. The card says "will
  rechalk first" if a runner who's already out will get there before you, but the button still
  works, and it trades if the new rate is the same. News that hasn't landed gives no such warning.
- Try this day again in an old tab replaces even an unfinished walk that another tab has kept since.
  Likewise, Back to my walk in an old tab drops the practice of a newer walk.
- After you watch the old hand to the bell, no choice there leads back to your receipt, and Play
  this day replaces it. To get back, reload or open the day from the ledger.
- If even one line of the ledger is damaged, the whole ledger starts afresh without notice. The old
  text stays in the browser's storage as `ledger.unread`, but the game doesn't show it.
- G and P do nothing on a keyboard layout without those letters, such as Russian. Both have buttons.

## The code

The code is in site/src, where a file's tests and styles have the same name as it does.

- **The rules** have no vars or views, and hold nearly all the claims. Read them in this order:
  coins, stalls, news, market, replay, rewind, stroll, outing, receipt, outlook, old_hand,
  turning_points, days and ledger. A `Stroll` is a walk in real time, and its `Errand` is a press of
  Go and trade. An `Outing` adds the pace, and whether the walk is real, a practice or the old
  hand's.
- **The state** is in game.stet, with the moves that change it. opening.stet and address.stet open a
  day, frames.stet runs a walk to its bell and records the result, and kept.stet does the saving.
  The files scrolling, sound, keys and focus each do what they're named for.
- **The views** start at app.stet. The picture is put together in square.stet. The panel shows
  welcome, then purse_card, ahead, offer_card and news_list, and then outcome. The card's parts are
  offer_terms, walk_buttons and warnings. paper.stet has what receipt_paper and review_paper share.
- **The layout** is in site/page_layout.css, which says where each part goes in each size of window.
- **The tests** share their helpers in tabs.tests for the page, and helpers.tests for the rules. The
  tests of what stays in view are mostly in warnings.tests and scrolling.tests.

The page uses Stet's look, icons, dialog, shortcuts and tooltips, and extra/data_table for the
ledger. The receipt is numbered lists and not a data table, because its lines sit inside their loops
and only make sense in order. The turning points aren't a table either, since each leads on from the
one before and holds a list of its own. They aren't a tab beside the receipt, because Go over my
walk is one of the choices at the bell, and on a phone the paper is below those.
