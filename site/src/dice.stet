// All of the day's luck comes through this port, so that a test can load the dice.
pub port Dice {
  roll() -> Int
}

pub data FairDice {}

pub FairDice is Dice {
  fn roll(self) -> Int { Random.below(1_000_000_000) }
}
