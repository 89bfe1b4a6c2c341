// Each numbered day has its own news, which is the same for everyone who plays it.
import random
import ./coins { Currency, Purse, opening_purse }
import ./headlines
import ./market { Market }
import ./news { News }
import ./old_hand
import ./receipt { Receipt }
import ./stalls { Worth, opening_worth }

pub type DayNumber = Int where 1 <= it <= 9999, "Days go from 1 to 9999."

// News that landed any later would be gone before anyone could use it.
const last_landing = 33

// `par` is how many Suns the old hand finishes with.
pub data Day { number: DayNumber, news: List<News>, par: Int }

// Draws news at random until it makes a good day.
pub fn Day.new(number: DayNumber) -> Day {
  claim result.number == number

  // Par can be reached by the rules, since the old hand reaches it, and it doubles the purse.
  claim old_hand.play(result.news).purse == Purse { currency: :sun, coins: result.par }
  claim result.par >= 200
  claim result.par == old_hand.ending(Market(result.news)).score()

  var rng = random.new(number)
  loop {
    news = draw_news(edit rng)

    // A fall is no use to someone who holds Suns, so a day opens with a rise.
    if not news[0].is_rise() { continue }
    receipt = Receipt(old_hand.play(news))
    if is_lively(receipt) { return Day { number, news, par: receipt.total.coins } }
  }
}

pub fn Day.next(self) -> DayNumber? { DayNumber.of(@number + 1) }

// On a good day the old hand starts early, goes around several loops and doubles the purse.
fn is_lively(receipt: Receipt) -> Bool {
  receipt.total.is_home()
    and receipt.total.coins >= 2 * opening_purse.coins
    and receipt.loops.size >= 3
    and receipt.trades.any(trade => trade.stop <= 5)
}

// Suns are what everything else is measured in, so there's never news of them.
fn draw_news(edit rng: random.Rng) -> List<News> {
  first_story = rng.below(3)
  var news = List<News>(), lands = 1
  while lands <= last_landing {
    fresh = Currency.all.filter(it => it != :sun and it != news.last()?.currency)
    currency = fresh[rng.below(fresh.size)]
    earlier = news.filter(item => item.currency == currency)
    was = earlier.last()?.worth else opening_worth(currency)
    worth = draw_worth(edit rng, was)
    alike = earlier.count(item => item.is_rise() == (worth > was))
    headline = headlines.about(currency, worth > was, first_story + alike)
    news.push(News { lands: u8(lands), currency, was, worth, headline })
    lands += 3 + rng.below(2)
  }

  news
}

fn draw_worth(edit rng: random.Rng, was: Worth) -> Worth {
  percent = 116 + rng.below(13)
  moves = [was * percent / 100, was * 100 / percent].filter_map(worth => Worth.of(worth))
  moves[rng.below(moves.size)]
}

// The Suns needed for one, two and three stars: any profit, then a third and two thirds of par's.
pub fn Day.star_goals(self) -> List<Int> {
  profit = @par - opening_purse.coins
  [1, profit / 3, profit * 2 / 3].map(gain => opening_purse.coins + gain)
}

pub fn Day.stars(self, purse: Purse) -> Int {
  claim 0 <= result <= 3
  claim if not purse.is_home() { result == 0 }

  // Any profit earns a star, nothing less does, and matching the old hand earns all three.
  claim if purse.is_home() and @par >= 200 {
    (result > 0) == (purse.coins > 100) and (purse.coins < @par or result == 3)
  }

  if purse.is_home() { @star_goals().count(goal => purse.coins >= goal) } else { 0 }
}
