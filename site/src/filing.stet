// Keeps the week in the browser. It isn't in a storage.slot, since a tab plays its own week and
// has no use for another's saves.
import ./progress { Progress }
import ./saved_week { is_sound, read_week, write_week }

const drawer = "week"

table Trouble | words: Str {
  damaged     | "Your saved week couldn't be brought back."
  unsaved     | "Your week couldn't be saved, so don't reload."
  taken       | "Another tab has saved a week, so this one isn't being saved. Reload to go on with that one."
}

// The save that this tab last read or wrote, which is the only one that it may replace or discard.
var seen = Storage.get(:local, drawer)

// The week that was there when the page opened.
pub var reopened: Progress? = if @seen is some(text) { read_week(text) } else { none }

// The week that this tab last read or tried to save, which a claim in day.stet watches.
pub var latest: Progress? = @reopened

var trouble: Trouble? = if @seen is not none and @reopened is none { :damaged } else { none }

// Otherwise the page would apologize for it at every visit.
task discard_if_damaged {
  if @trouble == :damaged { discard() }
}

pub fn save(week: Progress) {
  // No week that was really played is refused when it's read back.
  tested claim is_sound(week)

  @latest = week
  @trouble = file(write_week(week))
}

pub fn discard() { _ = file(none) }

fn file(text: Text?) -> Trouble? {
  refusal = replace_save(@seen, text)
  if refusal is none { @seen = text }
  refusal
}

fn replace_save(seen: Text?, text: Text?) -> Trouble? {
  // No tab replaces or discards a week that it hasn't seen.
  claim before Storage.set(area, key, _) {
    last Storage.get(area, key) returned found and (found is none or found == seen)
  }

  claim (result is none) == (Storage.set returned true)
  claim every Storage.get returned found {
    (result == :taken) == (found is not none and found != seen)
  }

  if Storage.get(:local, drawer) is some(there) and there != seen { return :taken }
  if Storage.set(:local, drawer, text) { none } else { :unsaved }
}

pub fn withdraw_notice() { @trouble = none }

pub view Notice() {
  if @trouble is some(trouble) { <p class="notice" role="alert">{trouble.words}</p> }
}
