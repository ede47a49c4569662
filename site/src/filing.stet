// Keeps the week in the browser. It isn't in a storage.slot, since a tab plays its own week and
// has no use for another's saves.
import ./saved_week { SavedWeek, read_week }

const drawer = "week"

// The week that was there when the page opened.
pub var reopened: SavedWeek? = fetch()

fn fetch() -> SavedWeek? { read_week(try Storage.get(:local, drawer)) }

pub fn save(week: SavedWeek) { _ = Storage.set(:local, drawer, week.written()) }

pub fn discard() { _ = Storage.set(:local, drawer, none) }
