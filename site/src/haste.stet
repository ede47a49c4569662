// Presses that come too quickly to be meant. They're timed by when they were made, and never by a
// timer, since a slow phone may get to them much later, or to several at once.
//
// The four rules come first, and then the ways of finding when a press was made. Only this file can
// make or compare a PageTime, so no other has a rule or a clock of its own.
import browser

pub type PageTime { since_opening: Duration }

const reaction_time = 300ms
pub const drying_time = 1s

var mistake_made_at: PageTime? = none
var break_ended_at: PageTime? = none

pub fn note_mistake(at: PageTime) { @mistake_made_at = at }

pub fn note_end_of_break(at: PageTime) { @break_ended_at = at }

// A mistake renumbers the floors, so any order hard on its heels was meant for the old directory.
pub fn follows_mistake(at: PageTime) -> Bool { at.is_too_soon(@mistake_made_at) }

// A break hands the focus back to a floor, where the Enter or space bar that ended it may land
// again.
pub fn follows_break(at: PageTime) -> Bool { at.is_too_soon(@break_ended_at) }

// A second click on one floor would send the next visitor, whose form nobody has read.
pub fn repeats_click(at: PageTime, clicked_at: PageTime?) -> Bool { at.is_too_soon(clicked_at) }

// The presses that sent the day's last visitor may go on, and mustn't put the porter's report away.
pub fn follows_report(at: PageTime, shown_at: PageTime) -> Bool {
  at.is_too_soon(shown_at, gap: drying_time)
}

// A press that was made before the other, but is handled after it, is too soon as well.
fn PageTime.is_too_soon(self, after: PageTime?, gap: Duration = reaction_time) -> Bool {
  earlier = after else return false
  @since_opening - earlier.since_opening < gap
}

fn time_of(time_stamp: F64) -> PageTime {
  since_opening = Duration.from_float_seconds(time_stamp / 1000.0) else panic("that isn't a time")
  PageTime { since_opening }
}

expect not time_of(0.0).is_too_soon(none)
expect time_of(1300.0).is_too_soon(time_of(1000.1)) and time_of(0.0).is_too_soon(time_of(1000.1))
expect not time_of(1300.1).is_too_soon(time_of(1000.1))

// This is for what happens with no press, such as a report appearing.
pub fn now() -> PageTime { time_of(window.performance.now()) }

pub fn time_of_pointer(event: PointerEvent) -> PageTime { time_of(event.time_stamp) }

// When nothing has the focus, Stet hands <main> a copy of a key's event, which is stamped with when
// it was copied. The window hears both.
var key_pressed_at = time_of(0.0)
var key_copied_at: PageTime? = none

task note_keys {
  window.on_keydown(key => {
    is_copy = not key.is_trusted and key.target?.as<Element>()?.local_name == "main"
    at = time_of(key.time_stamp)
    if is_copy { @key_copied_at = at } else { @key_pressed_at = at }
  }, capture: true)
}

pub fn time_of_key(key: KeyEvent) -> PageTime {
  stamped = time_of(key.time_stamp)
  if stamped == @key_copied_at { @key_pressed_at } else { stamped }
}

// dialog.confirm doesn't say when it was answered, but the window hears the click, even a key's.
var latest_click_at = time_of(0.0)
var window_keeps_page_time = true

task note_clicks {
  window.on_click(click => @latest_click_at = time_of(click.time_stamp), capture: true)
}

// In a page test the window has another clock. The click that asks a question shows whether it
// does, since both a handler and the window have timed that.
pub fn note_question(asked_at: PageTime) { @window_keeps_page_time = asked_at == @latest_click_at }

// No press is late in a page test, so there the answer was given just now.
pub fn time_of_answer() -> PageTime {
  if @window_keeps_page_time { @latest_click_at } else { now() }
}

// Nor does a dialog say when it was dismissed. Escape or a click outside does that, and so does a
// phone's Back button, with no press.
pub helper dismissal() {
  var pressed_at: PageTime? = none

  pub fn note_key(key: KeyEvent) {
    if key.key == "Escape" { @pressed_at = time_of_key(key) }
  }

  pub fn note_release(release: PointerEvent) {
    if release.target_is_self { @pressed_at = time_of_pointer(release) }
  }

  pub fn time() -> PageTime { @pressed_at else now() }
}
