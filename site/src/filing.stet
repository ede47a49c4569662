// Keeps the week in the browser. It isn't in a storage.slot, since a tab plays its own week and
// has no use for another's saves.
import ./saved_week { SavedWeek, read_week }

const drawer = "week"

table Trouble | words: Str {
  damaged     | "Your saved week couldn't be brought back."
  unsaved     | "Your week couldn't be saved, so don't reload."
}

var text_on_opening = Storage.get(:local, drawer)

// The week that was there when the page opened.
pub var reopened: SavedWeek? = if @text_on_opening is some(text) { read_week(text) } else { none }

// The week that this tab last read or tried to save, which a claim in day.stet watches.
pub var latest: SavedWeek? = @reopened

var trouble: Trouble? = if @text_on_opening is not none and @reopened is none {
  :damaged
} else {
  none
}

// Otherwise the page would apologize for it at every visit.
task discard_if_damaged {
  if @trouble == :damaged { discard() }
}

pub fn save(week: SavedWeek) {
  // No week that was really played is refused when it's read back.
  tested claim week.is_sound()

  @latest = week
  @trouble = if Storage.set(:local, drawer, week.written()) { none } else { :unsaved }
}

pub fn discard() { _ = Storage.set(:local, drawer, none) }

pub fn withdraw_notice() { @trouble = none }

pub view Notice() {
  if @trouble is some(trouble) { <p class="notice" role="alert">{trouble.words}</p> }
}
