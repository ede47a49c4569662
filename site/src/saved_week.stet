// All that's kept of a week, as one text, so that a save is never part one tab's and part another's.
import json { Json }
import time { Milliseconds }
import ./game { Game, Mistake }

pub data SavedWeek {
  game: Game,
  architect: Int,
  memorandum: Mistake?,
  has_clock: Bool,
  time_open: Milliseconds,
  until_next_visitor: Milliseconds,
  building_work_left: Milliseconds,
}

SavedWeek is Json { is_saved = true }

pub fn SavedWeek.written(self) -> Text { json.encode(self) }

// Reading a Game or a Directory tests the claims on its type.
pub fn read_week(text: Str) -> SavedWeek? { json.try_decode<SavedWeek>(text) }

// A reload never undoes a mistake, repeats a night, or changes a sign or a waiting form.
pub proof fn comes_back_as_saved(week: SavedWeek) {
  claim read_week(week.written()) == week
}
