# Reviews

The six bugs below have been fixed. The owner has settled the six questions: all stay as they are.

## 2027-01-09, after Go and trade

I played the built page in Chromium, by mouse, keys and touch. 94 random walks in five sizes of
window, with 446 presses of Go and trade among pauses, reloads and practices, all matched a separate
model's offers, final purses, pars and turning points. No practice changed the real walk or the
ledger. I also searched all 9,999 days for boards that change on the way, and tried keys under
dialogs, double taps, two tabs, blocked storage and a damaged ledger. I found no wrong sum.

### Bugs, worst first

**1. The card says that Go and trade won't trade, and then it trades the whole purse.**

- Input: on day 12 at Browse, trade at Nell 1, walk on to Marit 1, and press Go and trade. The card
  there reads "Tobit, 5 stalls on, will rechalk first", at −1%.
- Right answer: the card and the outcome agree. Either there's no trade, or the card doesn't promise
  that there'll be none. A player who believes it has no reason to pause and call it off.
- What it did: for three stalls the card read "Tobit has rechalked, so you'll get there without
  trading." Then Tobit's rate went back to 1.20, and 0.7 seconds later my 86 Embers were traded for
  103 Ferns, by then at −19%.
- On day 59, trade at Idris 1 and press G at Kofi 1. The promise stands until a sixth of a second
  before the trade, at −20%. By my model, about 350 days have a rate that changes and changes back
  on the way like this.

**2. At 320 by 568, Trade moves out from under the finger.** The last session noticed this too.

- Input: on day 1, on a touch screen of that size, scroll down to choose Brisk, and press Start.
  Alongside Nell 1, tap where Trade was at Orla 1.
- Right answer: 86 Embers. This is a timed game, and its buttons have to stay put.
- What it did: no trade. The page scrolls by itself as each of the first three ships comes in. The
  top of Trade, which is 48 pixels high, went from 420 to 382, 317 and 251, and the purse was
  partly off the top of the screen from Kofi 1. At 360 by 640 and larger it moved 15 pixels at most.

**3. On a small phone on its side, a warning hides the purse.**

- Input: at 640 by 360, on day 1, trade at Orla 1 and walk on to Petra 4.
- Right answer: "78 Moons" can be read. The ticket says that it fits on a phone.
- What it did: "Careful! There's no way back to Suns after that trade." covered all of the purse but
  "ns". It overlaps the purse at 667 by 375 too. The offer card still gives the amount.

### For the owner to decide

- **Go and trade often makes no trade.** The ticket says that it "takes the offer for me", but as
  README.md says, it takes nothing if the rate changes on the way. Over all days, stalls and coins,
  that's 27% of the places where the button shows, or 10% with a purse of Suns. In 38% of those the
  new rate is better. The card nearly always says "will rechalk first", but the button still works,
  and at Brisk there's then 1.3 seconds to trade by hand. About 1 in 100 of them has no warning at
  the press, as on day 2 at Petra 1 with 100 Suns. Should it take a better rate, or be grayed when
  the card knows that the rate will change?
- **An old tab can drop an unfinished walk without asking.** Leave day 1's receipt open in one tab.
  In another, try the day again, trade, and close that tab. Try this day again in the first tab then
  replaces that walk. It follows the rule that the last to move is kept, but Start over would ask.
- **One damaged line empties the ledger, with no notice.** I took a field out of one saved line and
  finished day 1. The ledger then had day 1 alone. The old text stays in storage as `ledger.unread`,
  where a player can't get at it. I found no way for the game itself to cause such damage.

## 2027-01-09, a second look

The code hasn't changed, so the bugs above are still open. I played the built page in Chromium,
looking where that review didn't. On 12 days, at all 480 stops, every board's rates, percentages,
solid marks and countdown matched a separate model, as did the warnings and who has yet to hear. I
also tried Back and Forward, odd addresses and day numbers, sorting a ledger of 400 days, the sound's
notes, high contrast, double taps in 12 sizes of window, and hurrying the old hand on a processor
that was slowed 20 times. I found no wrong sum.

### Bugs, worst first

**1. The browser's Back button shows a day without its kept walk, and one press then erases it.**

- Input: in one tab, open the game, and then open its plain address again, as from a bookmark.
  Choose Browse, start day 1, and trade at Nell 1 and Nell 2, for 111 Suns. Press Back.
- Right answer: that walk, paused. README.md says that "opening a day in any way brings its walk
  back", and that only a day with no walk opens at its welcome.
- What it did: it showed day 1's welcome. Start replaced the walk without asking, and a reload then
  gave 100 Suns at Orla 1.
- A finished walk can be lost too. Trade at Nell 1, walk on to Idris 1, open the plain address, and
  finish there with 111 Suns. Back showed 86 Embers at Idris 1, and after Resume and walking on, the
  receipt was gone for good. The ledger kept its line.
- It's like the old tab above, but this player has only ever had one tab.

**2. On a small phone, two warnings hide Resume, and leave only Start over.**

- Input: on a touch screen of 320 by 568, on day 2 at Browse, trade at Orla 1 and walk on to Petra 4.
  Press Go and trade, and pause at Kofi 4.
- Right answer: Resume can be seen and tapped. A phone has no P key, and the ticket says that it
  fits on a phone.
- What it did: "No trade was made…" and "Careful!…" covered Resume, and a tap there did nothing. The
  only button left in the pause was Start over. A reload gets out of it, and so does scrolling Resume
  up past the warnings, but nothing says so.
- It's the same at 375 by 553, and 40% of Resume is covered at 360 by 640. By my model, about 8,600
  of the 9,999 days have a place where Go and trade leads to two warnings.

**3. On a phone on its side, a practice opens with its offer and its advice out of sight.**

- Input: on a touch screen of 667 by 375, finish day 1 with trades at Nell 1 and Nell 2. Go over my
  walk is below the screen, so swipe the panel to its end and tap it. Tap the first Practice from
  here, and Resume.
- Right answer: the purse, Idris's offer and "The old hand would trade" show. README.md says that
  the offer and a practice's advice show without scrolling, from 640 by 360 up.
- What it did: the panel stayed scrolled. It showed Trade, ready to press, above the news, but no
  purse, rate, rounding or advice until it was scrolled back by hand.
- It's the same at 640 by 360 and 844 by 390. With just enough scrolling to show Go over my walk,
  the offer shows, but the purse is still hidden at all three sizes.

### For the owner to decide

- **After watching the old hand to the bell, no button leads back to your receipt.** The choices are
  Play this day, which replaces your finished walk without asking, and Watch the old hand. So
  someone who watches to compare, and then wants to go over their own walk, has to reload or use the
  ledger. It follows README.md. Should Back to my walk be there too?
- **Back to my walk in an old tab drops a newer walk's practice.** Leave a practice of day 1 open. In
  another tab, try the day again, finish, and practice from that walk. Back to my walk in the first
  tab then erases the newer practice, which it never showed. README.md allows it.
- **G and P do nothing on a Russian keyboard layout.** I sent the key events that it gives, "п" and
  "з" from the G and P keys. Both have buttons, so nothing is out of reach.
