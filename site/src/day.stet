// The day or the week that's being played, and the only code that changes it.
import ./dice { Dice }
import ./filing
import ./game { Game, Mistake, Visitor, early_birds }
import ./haste { PageTime }
import ./keypad
import ./personnel { WeekScore }
import ./picking
import ./progress { Progress }
import ./sounds

pub data Trip { visitor: Visitor, office_id: Int, was_right: Bool }

var progress = progress_on_loading()
pub var last_trip: Trip? = none

pub var is_paused =
  filing.reopened is some(week) and week.game.ending is none and not week.game.is_night()

// Views read `progress` through these, so that a tick of the clock redraws nothing, and the floors'
// cases are worked out again only when the directory changes.
pub live game = @progress.game
pub live directory = @game.directory
pub live seed = @progress.seed
pub live memorandum = @progress.memorandum
pub live has_clock = @progress.has_clock

pub live at_desk: Visitor? = picking.visitor_at_desk(@game.lobby)
pub live has_begun = @game.has_begun()
pub live is_week = @game.weekday is not none
pub live is_night = @game.is_night()
pub live is_over = @game.ending is not none
pub live is_building = @progress.is_building()
pub live is_on_the_clock = @progress.is_on_the_clock()

// No proof follows a var, so this watches for an old game being put back, or a change that the
// player isn't told of: the memorandum is always about the newest office, where it now stands,
// unless the porter built that.
tested claim match @memorandum {
  some(mistake) => mistake.opened.id == @directory.floors() - 1
    and @directory.offices.get(mistake.opened_on - 1) == mistake.opened
  none => @game.mistakes == 0 or @game.late_callers.last()?.office_id == @directory.floors() - 1
}

// From a week's first send, nothing happens in it that isn't handed over to be saved.
tested claim if @is_week and @has_begun {
  filing.latest?.game == @game and filing.latest?.memorandum == @memorandum
}

// A claim can't name a var's first value, so the one in app.stet names this.
fn progress_on_loading() -> Progress { filing.reopened else fresh_progress(true) }

fn fresh_progress(has_clock: Bool) -> Progress {
  var opening = Game()
  for _ in 0..early_birds { opening.admit(Dice.roll()) }
  Progress.at_opening(opening, Dice.roll(), has_clock)
}

pub fn set_clock(is_on: Bool) { @progress.has_clock = is_on }

pub fn set_week(is_on: Bool) { @progress.game.choose_week(is_on) }

pub fn send(id: Int, floor: Int, at: PageTime) {
  place = @game.place_of(id) else return
  if @is_over or @is_paused or haste.follows_mistake(at) { return }

  visitor = @game.lobby[place]
  office_id = @directory.office_on(floor).id
  verdict = @progress.game.send(place, floor, Dice.roll())
  @last_trip = Trip { visitor, office_id, was_right: verdict is :right }
  picking.clear_desk()
  match verdict {
    :right => commend()
    :wrong(mistake) => reprimand(mistake, at)
  }

  // Without the clock, one comes in for each that's sent, so only mistakes fill the lobby.
  if not @has_clock { @progress.game.admit(Dice.roll()) }
  if @is_night { hand_over_to_porter() }

  // The news of a damaged save goes at the first send.
  if @is_week { record_week() } else { filing.withdraw_notice() }
}

fn record_week() {
  if @is_over and @has_clock {
    personnel.note_week(WeekScore { directed: @game.directed, mistakes: @game.mistakes })
  }

  filing.save(@progress)
}

fn hand_over_to_porter() {
  @progress.game.work_night(Dice.roll())

  // The memorandum goes with the day's clock, since his offices renumber the floors that it names.
  @progress = Progress.at_opening(@game, @seed, @has_clock)
}

pub fn open_next_day() {
  // The morning's luck is saved with the report, so a reload can't change who is waiting.
  claim never uses Dice

  if not @is_night { return }

  @progress.game.open_next_day(@seed)
  record_week()
}

fn commend() {
  sounds.ring_bell(@game.streak)
  if @has_clock and not @is_week { personnel.note_score(@game.directed) }
}

fn reprimand(mistake: Mistake, at: PageTime) {
  sounds.groan_and_hammer()
  @progress.call_the_builders(mistake)
  haste.note_mistake(at)
}

pub fn send_from_desk(floor: Int, at: PageTime) {
  visitor = @at_desk else return
  send(visitor.id, floor, at)
}

pub fn send_by_enter_or_space(floor: Int, at: PageTime) {
  if not haste.follows_break(at) { send_from_desk(floor, at) }
}

pub fn pass_time(time: Duration) {
  is_visitor_due = @progress.pass_time(time)
  if not is_visitor_due { return }

  sounds.open_door()
  @progress.admit_due_visitor(Dice.roll())
  if @is_over { keypad.forget_digit() }
  if @is_week { record_week() }
}

pub fn pause() {
  @is_paused = not @is_over
  keypad.forget_digit()
}

pub fn resume(at: PageTime) {
  @is_paused = false
  haste.note_end_of_break(at)
}

pub fn start_over() {
  filing.discard()
  filing.withdraw_notice()

  was_week = @is_week
  @progress = fresh_progress(@has_clock)
  set_week(was_week)
  @last_trip = none
  picking.clear_desk()
}
