// A week is saved as one text, so that a save is never part one tab's and part another's.
import json
import ./dice
import ./game { Game, callers_a_night, early_birds, lobby_capacity }
import ./pace
import ./progress { Progress }

pub fn write_week(week: Progress) -> Text { json.encode(week) }

// Reading a Game or a Directory tests the claims on its type, and `is_sound` tests the rest.
pub fn read_week(text: Str) -> Progress? {
  claim if result is some(week) { is_sound(week) }

  week = json.decode_strict<Progress>(text) catch _ { return none }
  if is_sound(week) { week } else { none }
}

// A reload never undoes a mistake, repeats a night, or changes a sign or a waiting form.
pub proof fn comes_back_as_saved(week: Progress) {
  require is_sound(week)
  claim read_week(write_week(week)) == week
}

// Whether play could have left a week like this.
pub fn is_sound(week: Progress) -> Bool {
  week.game.has_begun()
    and week.game.directory.grew_by_the_rules()
    and has_sound_nights(week.game)
    and has_sound_lobby(week)
    and has_sound_memorandum(week)
    and 0 <= week.seed < dice.sides
    and week.time_open >= 0s
    and 0s < week.until_next_visitor <= pace.longest_gap
    and 0s <= week.building_work_left <= (if week.has_clock { pace.building_work } else { 0s })
}

fn has_sound_nights(game: Game) -> Bool {
  for at, caller in game.late_callers {
    if not game.directory.could_have_opened_for(caller.office_id, caller.form) { return false }
    if at == 0 { continue }

    // The player builds nothing between the callers of one night.
    gap = caller.office_id - game.late_callers[at - 1].office_id
    if gap < 1 or (gap > 1 and at % callers_a_night != 0) { return false }
  }

  not game.awaits_porter()
}

fn has_sound_lobby(week: Progress) -> Bool {
  today = week.game.weekday else return false
  to_go = week.game.to_go() else return false
  directed_today = today.visitors - to_go

  // While no clock runs, nobody would come to a lobby that was left short.
  is_clock_running = week.has_clock and (directed_today > 0 or week.memorandum is not none)
  (is_clock_running or week.game.lobby.size >= min(early_birds, to_go))
    and 0 <= week.game.streak <= directed_today
    and week.game.lobby.all(visitor => {
      visitor.id >= today.visitors_by_morning()
        and 0 <= visitor.times_misdirected <= week.game.mistakes
    })
}

// The memorandum is about the newest office, unless the porter built that.
fn has_sound_memorandum(week: Progress) -> Bool {
  directory = week.game.directory
  is_porters = week.game.late_callers.last()?.office_id == directory.floors() - 1
  mistake = week.memorandum else return is_porters or week.game.mistakes == 0
  floor = directory.floor_of(mistake.form)
  not is_porters
    and not week.game.is_night()
    and mistake.opened.id == directory.floors() - 1
    and mistake.opened == directory.office_on(floor)
    and (mistake.belonged_on, mistake.opened_on) == (floor - 1, floor)
    and 0 <= mistake.reissued <= lobby_capacity
}
