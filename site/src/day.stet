// The day that's being played, and everything that the player can do to it.
import ./game { Game, Mistake, Visitor }

pub data Trip { visitor: Visitor, office_id: Int, was_right: Bool }

pub var game = opening_game()

// This seeds the look of the day's new floors.
pub var architect = roll()

pub var last_trip: Trip? = none
pub var last_mistake: Mistake? = none
var chosen_id: Int? = none

// The visitor whose form is on the desk: the one that was picked, or else the first in line.
pub live at_desk: Visitor? =
  @game.lobby.first_where(visitor => visitor.id == @chosen_id) else @game.lobby.first()

fn roll() -> Int { Random.below(1_000_000_000) }

fn opening_game() -> Game {
  var opening = Game()
  for _ in 0..3 { opening.admit(roll()) }
  opening
}

pub fn choose(id: Int) { @chosen_id = id }

pub fn send(id: Int, floor: Int) {
  place = @game.place_of(id) else return
  if @game.ending is not none { return }

  visitor = @game.lobby[place]
  office_id = @game.directory.office_on(floor).id
  verdict = @game.send(place, floor, roll())
  @last_trip = Trip { visitor, office_id, was_right: verdict is :right }
  if verdict is :wrong(mistake) { @last_mistake = mistake }
  @chosen_id = none
}

// The pause keeps a double click from also sending the next visitor, whose form nobody has read.
pub action send_from_desk(floor: Int) {
  skip if running

  visitor = @at_desk else return
  send(visitor.id, floor)
  await sleep(300ms)
}
