# Before the Chalk Dries

A two-minute game about money changers. You walk four laps of a market square with 100 Suns, past
ten stalls that swap five currencies. Ships bring new prices, and runners carry them from stall to
stall at half your pace. Until a changer hears, the board is wrong, and one press trades your whole
purse at its rate. Finish in Suns with more than you brought, and the receipt draws every loop.

- **Space** or **Trade** takes the offer alongside, **→** walks on, **P** pauses and **?** explains.
- A green percentage is a bargain. It's solid if you'll get there before the news does.
- At the **Browse** pace you wait at every stall, and the game becomes a puzzle with no clock.
- Each numbered day has the same news for everyone, so you can send a link such as `?day=12`. Stars
  measure you against the old hand, a rival whom you can watch. The browser keeps your best results,
  but not a walk that's under way.

It's written in Stet, whose pages are experimental, and has been tried only in Chromium.

    stet run --watch    # serves the page
    stet test
    stet prove

## The rules

1. Trades use whole coins and the rate displayed at the press, with rounding shown in advance.
2. A changer revises rates only after a trade, or after news reaches that stall.
3. The receipt reproduces the final purse exactly.

The brief left these open:

- Rates have two decimals and nothing hidden. A trade rounds down, and is refused if it would give
  no coins.
- A changer makes one deal a visit, and then lowers that rate by about 5%. News of either of the
  stall's currencies has both rates chalked afresh.
- News arrives only while you're on the open ground between stalls, where a press does nothing. So
  an offer never changes while it can be taken.
- Nothing is converted at the closing bell. A purse that isn't in Suns earns no stars.
- A loop runs from Suns back to Suns. A return to another currency on the way is drawn as a side
  loop. Loops may nest, but a stretch that begins inside a finished loop and ends outside it isn't
  counted as another.

## What's proved

For any news and any presses:

- An offer is the whole purse times the rate on the board alongside, rounded down by less than one
  coin. A purse is never empty.
- A press trades exactly when you're alongside and the offer that it carries still stands. The purse
  then becomes what that offer said. Otherwise nothing changes, and a second press can't trade back.
- A trade lowers the rate that was used, and touches no other board. Walking changes a board only at
  the stop when news of one of its currencies is due there. It never changes the purse or skips a
  stall.
- Swapping there and back at one board's rates always loses.
- The receipt's total, which is worked out again from the opening purse and the rates, is the final
  purse. Every return to Suns ends a loop on it, each loop's figures are those of real trades, and
  if you finish in Suns, the loops' gains and losses add up to your profit.
- Recording a result never lowers or drops one that's in the ledger.

## What's only tested

- All that the page shows: that the boards, the offer card and the receipt print the right figures,
  that the arrows and runners are drawn in the right places, and that a button or a key sends the
  offer that's on the screen. The shapes of the chalk figures were checked by eye.
- When news is due at each stall, that it does arrive, and what the new rates are.
- That the side loops are all found, and that the bargain marks and the warnings are right.
- That a day can be won. Days are drawn at random until the old hand doubles the purse, and only a
  sample of the 9,999 is tested.
- Saving the ledger, the keys, and the layout on a phone. No test listens to the sound.

## The code

It's all in site/src. The rules have no vars or views: coins, stalls, news, market, stroll, receipt,
outlook, old_hand, days and ledger, which are best read in that order. game.stet has the game's
state, app.stet lays out the page, and square.stet puts the picture together.

The page uses Stet's look, icons, dialog and shortcuts, and extra/data_table for the ledger. The
receipt is numbered lists and not a data table, because its lines sit inside their loops and only
make sense in order.
