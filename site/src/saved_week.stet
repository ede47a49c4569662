// All that's kept of a week, as one text, so that a save is never part one tab's and part
// another's.
import json { Json }
import time { Milliseconds }
import ./dice
import ./game { Game, Mistake, callers_a_night, early_birds, lobby_capacity }
import ./pace

pub data SavedWeek {
  game: Game,
  architect: Int,
  memorandum: Mistake?,
  has_clock: Bool,
  time_open: Milliseconds,
  until_next_visitor: Milliseconds,
  building_work_left: Milliseconds,
}

SavedWeek is Json { is_saved = true }

pub fn SavedWeek.written(self) -> Text { json.encode(self) }

// Reading a Game or a Directory tests the claims on its type, and `is_sound` tests the rest.
pub fn read_week(text: Str) -> SavedWeek? {
  claim if result is some(week) { week.is_sound() }

  week = json.decode_strict<SavedWeek>(text) catch _ { return none }
  if week.is_sound() { week } else { none }
}

// A reload never undoes a mistake, repeats a night, or changes a sign or a waiting form.
pub proof fn comes_back_as_saved(week: SavedWeek) {
  require week.is_sound()
  claim read_week(week.written()) == week
}

// Whether play could have left a week like this.
pub fn SavedWeek.is_sound(self) -> Bool {
  @game.has_begun()
    and @game.directory.grew_by_the_rules()
    and has_sound_nights(@game)
    and @has_sound_lobby()
    and @has_sound_memorandum()
    and 0 <= @architect < dice.sides
    and @time_open >= 0s
    and 0s < @until_next_visitor <= pace.longest_gap
    and 0s <= @building_work_left <= (if @has_clock { pace.building_work } else { 0s })
}

fn has_sound_nights(game: Game) -> Bool {
  for at, caller in game.late_callers {
    if not game.directory.could_have_opened_for(caller.office_id, caller.form) { return false }
    if at == 0 { continue }

    // The player builds nothing between the callers of one night.
    gap = caller.office_id - game.late_callers[at - 1].office_id
    if gap < 1 or (gap > 1 and at % callers_a_night != 0) { return false }
  }

  not game.awaits_porter()
}

fn SavedWeek.has_sound_lobby(self) -> Bool {
  today = @game.weekday else return false
  to_go = @game.to_go() else return false
  directed_today = today.visitors - to_go

  // While no clock runs, nobody would come to a lobby that was left short.
  is_clock_running = @has_clock and (directed_today > 0 or @memorandum is not none)
  (is_clock_running or @game.lobby.size >= min(early_birds, to_go))
    and 0 <= @game.streak <= directed_today
    and @game.lobby.all(visitor => {
      visitor.id >= today.visitors_by_morning() and 0 <= visitor.times_misdirected <= @game.mistakes
    })
}

// The memorandum is about the newest office, unless the porter built that.
fn SavedWeek.has_sound_memorandum(self) -> Bool {
  directory = @game.directory
  is_porters = @game.late_callers.last()?.office_id == directory.floors() - 1
  mistake = @memorandum else return is_porters or @game.mistakes == 0
  floor = directory.floor_of(mistake.form)
  not is_porters
    and not @game.is_night()
    and mistake.opened.id == directory.floors() - 1
    and mistake.opened == directory.office_on(floor)
    and (mistake.belonged_on, mistake.opened_on) == (floor - 1, floor)
    and 0 <= mistake.reissued <= lobby_capacity
}
