# Reviews

## 2027-01-09, after Go and trade

I played the built page in Chromium, by mouse, keys and touch. 94 random walks in five sizes of
window, with 446 presses of Go and trade among pauses, reloads and practices, all matched a separate
model's offers, final purses, pars and turning points. No practice changed the real walk or the
ledger. I also searched all 9,999 days for boards that change on the way, and tried keys under
dialogs, double taps, two tabs, blocked storage and a damaged ledger. I found no wrong sum.

### Bugs, worst first

**1. The card says that Go and trade won't trade, and then it trades the whole purse.**

- Input: on day 12 at Browse, trade at Nell 1, walk on to Marit 1, and press Go and trade. The card
  there reads "Tobit, 5 stalls on, will rechalk first", at −1%.
- Right answer: the card and the outcome agree. Either there's no trade, or the card doesn't promise
  that there'll be none. A player who believes it has no reason to pause and call it off.
- What it did: for three stalls the card read "Tobit has rechalked, so you'll get there without
  trading." Then Tobit's rate went back to 1.20, and 0.7 seconds later my 86 Embers were traded for
  103 Ferns, by then at −19%.
- On day 59, trade at Idris 1 and press G at Kofi 1. The promise stands until a sixth of a second
  before the trade, at −20%. By my model, about 350 days have a rate that changes and changes back
  on the way like this.

**2. At 320 by 568, Trade moves out from under the finger.** The last session noticed this too.

- Input: on day 1, on a touch screen of that size, scroll down to choose Brisk, and press Start.
  Alongside Nell 1, tap where Trade was at Orla 1.
- Right answer: 86 Embers. This is a timed game, and its buttons have to stay put.
- What it did: no trade. The page scrolls by itself as each of the first three ships comes in. The
  top of Trade, which is 48 pixels high, went from 420 to 382, 317 and 251, and the purse was
  partly off the top of the screen from Kofi 1. At 360 by 640 and larger it moved 15 pixels at most.

**3. On a small phone on its side, a warning hides the purse.**

- Input: at 640 by 360, on day 1, trade at Orla 1 and walk on to Petra 4.
- Right answer: "78 Moons" can be read. The ticket says that it fits on a phone.
- What it did: "Careful! There's no way back to Suns after that trade." covered all of the purse but
  "ns". It overlaps the purse at 667 by 375 too. The offer card still gives the amount.

### For the owner to decide

- **Go and trade often makes no trade.** The ticket says that it "takes the offer for me", but as
  README.md says, it takes nothing if the rate changes on the way. Over all days, stalls and coins,
  that's 27% of the places where the button shows, or 10% with a purse of Suns. In 38% of those the
  new rate is better. The card nearly always says "will rechalk first", but the button still works,
  and at Brisk there's then 1.3 seconds to trade by hand. About 1 in 100 of them has no warning at
  the press, as on day 2 at Petra 1 with 100 Suns. Should it take a better rate, or be grayed when
  the card knows that the rate will change?
- **An old tab can drop an unfinished walk without asking.** Leave day 1's receipt open in one tab.
  In another, try the day again, trade, and close that tab. Try this day again in the first tab then
  replaces that walk. It follows the rule that the last to move is kept, but Start over would ask.
- **One damaged line empties the ledger, with no notice.** I took a field out of one saved line and
  finished day 1. The ledger then had day 1 alone. The old text stays in storage as `ledger.unread`,
  where a player can't get at it. I found no way for the game itself to cause such damage.
