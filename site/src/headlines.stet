// What the ships say.
import ./coins { Currency }

table stories(currency: Currency, is_rise: Bool) -> [Str; 3] {
  :moon  | true  => ["The Moon mint is flooded", "A royal wedding in the Night Isles", "The astronomers demand Moons"]
  :moon  | false => ["A new seam of silver is struck", "The Night Queen has abdicated", "Moons found to be partly tin"]
  :gull  | true  => ["The herring fleet comes home full", "The admiral wants paying in Gulls", "Pearls found off the Gull coast"]
  :gull  | false => ["The herring have moved north", "A wreck washes up full of Gulls", "Pirates take the Gull coast"]
  :fern  | true  => ["Fern tea is all the fashion", "The forest road is open again", "Shipwrights clamor for timber"]
  :fern  | false => ["Blight in the tea gardens", "The Forest Bank shuts its doors", "A forger of Ferns is at large"]
  :ember | true  => ["A hard winter is forecast", "Pepper fetches a fortune", "The Ember Duke pays his debts"]
  :ember | false => ["The volcano is grumbling", "The pepper crop has spoiled", "The Ember Duke has fled"]
  :sun   | _     => ["Word from the town mint", "Word from the mayor", "Word from the guild"]
}

pub fn about(currency: Currency, is_rise: Bool, turn: Size) -> Text {
  stories(currency, is_rise)[turn % 3]
}
