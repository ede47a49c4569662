// All of the day's luck comes through this port, so that a test can load the dice.
pub port Dice {
  roll() -> Int
}

pub const sides = 1_000_000_000

pub data FairDice {}

pub FairDice is Dice {
  fn roll(self) -> Int { Random.below(sides) }
}
