// How far a day or a week has got: the game, its memorandum and its clock. This is all of a week
// that's saved.
import json { Json }
import time { Milliseconds }
import ./game { Game, Mistake }
import ./pace

// `seed` decides the look of the new floors, and the looks and any new forms of the callers who
// come back each morning. `memorandum` is the one on show, which is about today's latest mistake.
pub data Progress {
  game: Game,
  seed: Int,
  memorandum: Mistake?,
  has_clock: Bool,
  time_open: Milliseconds,
  until_next_visitor: Milliseconds,
  building_work_left: Milliseconds,
}

pub Progress is Json {
  is_saved = true
  seed as "architect"
}

// Every day opens like this. The fields have no defaults, since a save that lacks one is damaged.
pub fn Progress.at_opening(take game: Game, seed: Int, has_clock: Bool) -> Progress {
  Progress {
    game,
    seed,
    memorandum: none,
    has_clock,
    time_open: 0s,
    until_next_visitor: pace.first_gap,
    building_work_left: 0s,
  }
}

// Each day's clock waits for its first visitor to be sent, so that there's time to read the page.
pub fn Progress.is_on_the_clock(self) -> Bool {
  has_begun_today =
    @game.directed > (@game.weekday?.visitors_by_morning() else 0) or @memorandum is not none
  @has_clock and has_begun_today and not @game.is_night()
}

pub fn Progress.is_building(self) -> Bool { @building_work_left > 0s }

pub fn Progress.call_the_builders(edit self, mistake: Mistake) {
  @memorandum = mistake
  if @has_clock { @building_work_left = pace.building_work }
}

// Returns whether the next visitor is now due.
pub fn Progress.pass_time(edit self, tick: Duration) -> Bool {
  @time_open += tick
  if @is_building() {
    @building_work_left -= tick
    return false
  }

  if not @game.expects_more() { return false }

  if @game.lobby.is_empty() {
    @until_next_visitor = min(@until_next_visitor, pace.longest_lull)
  }

  @until_next_visitor -= tick
  @until_next_visitor <= 0s
}

pub fn Progress.admit_due_visitor(edit self, luck: Int) {
  @game.admit(luck)
  @until_next_visitor = pace.gap_between_visitors(@time_open, @game.streak)
}
