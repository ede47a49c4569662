// The clerk's personnel file, which outlasts any day or week.
import json { Json }
import storage

pub data WeekScore { directed: Int, mistakes: Int }

data Record { most_directed: Int = 0, is_muted: Bool = false, best_week: WeekScore? = none }
Record is Json

live record = storage.slot("personnel", Record {})

pub live most_directed = @record.value.most_directed
pub live best_week = @record.value.best_week
pub live is_muted = @record.value.is_muted

pub fn note_score(directed: Int) {
  if directed <= @most_directed { return }
  @record.change(it => it.most_directed = max(it.most_directed, directed))
}

pub fn note_week(week: WeekScore) {
  @record.change(it => it.best_week = better_of(it.best_week else week, week))
}

fn better_of(best: WeekScore, week: WeekScore) -> WeekScore {
  claim result == best or result == week
  claim every other in [best, week] {
    result.directed >= other.directed
      and (result.directed > other.directed or result.mistakes <= other.mistakes)
  }

  if week.directed == best.directed {
    if week.mistakes < best.mistakes { week } else { best }
  } else {
    if week.directed > best.directed { week } else { best }
  }
}

pub fn toggle_sound() { @record.change(it => it.is_muted = not it.is_muted) }
