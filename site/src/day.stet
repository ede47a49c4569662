// The day that's being played, and everything that the player can do to it.
import ./game { Game, Visitor }

pub var game = opening_game()

// This seeds the look of the day's new floors.
pub var architect = roll()

var chosen_id: Int? = none

// The visitor whose form is on the desk: the one that was picked, or else the first in line.
pub live at_desk: Visitor? =
  @game.lobby.first_where(visitor => visitor.id == @chosen_id) else @game.lobby.first()

fn roll() -> Int { Random.below(1_000_000_000) }

fn opening_game() -> Game {
  var opening = Game()
  for _ in 0..3 { opening.admit(roll()) }
  opening
}

pub fn choose(id: Int) { @chosen_id = id }
