// The day or the week that's being played, and everything that the player can do to it.
import ./dice { Dice }
import ./filing
import ./game { Game, Mistake, Visitor, early_birds }
import ./haste { PageTime }
import ./pace
import ./personnel { WeekScore }
import ./saved_week { SavedWeek }
import ./sounds
import ./typing { Digit, read_digit }

pub data Trip { visitor: Visitor, office_id: Int, was_right: Bool }

// A digit that waits for another, and who was at the desk when it was typed.
data HalfTyped { digit: Digit, visitor_id: Int }

const tick = 100ms

pub var game = game_on_loading()

// This seeds the look of the day's new floors, and the callers who come back each morning.
pub var architect = filing.reopened?.architect else Dice.roll()

pub var last_trip: Trip? = none
pub var last_mistake: Mistake? = filing.reopened?.memorandum

pub var is_paused =
  filing.reopened is some(week) and week.game.ending is none and not week.game.is_night()

var chosen_id: Int? = none
var half_typed: HalfTyped? = none

// A mistake renumbers the floors, so an order hard on its heels was meant for the old directory.
var mistake_made_at: PageTime? = none

// A break hands the focus back to a floor, where the key that ended it may land again.
var break_ended_at: PageTime? = none

// Without the clock, a visitor comes in each time that one is sent, so only mistakes fill the
// lobby.
pub var has_clock = filing.reopened?.has_clock else true

var time_open: Duration = filing.reopened?.time_open else 0s
var until_next_visitor: Duration = filing.reopened?.until_next_visitor else pace.first_gap
var building_work_left: Duration = filing.reopened?.building_work_left else 0s

// The visitor whose form is on the desk: the one that was picked, or else the first in line.
pub live at_desk: Visitor? =
  @game.lobby.first_where(visitor => visitor.id == @chosen_id) else @game.lobby.first()

pub live has_begun = @game.has_begun()
pub live is_week = @game.weekday is not none
pub live is_night = @game.is_night()
pub live is_over = @game.ending is not none
pub live is_building = @building_work_left > 0s
pub live waiting_digit: Digit? = @half_typed?.digit

// Each day's clock waits for its first visitor to be sent, so that there's time to read the page.
live has_begun_today =
  @game.directed > (@game.weekday?.visitors_by_morning() else 0) or @last_mistake is not none

live is_on_the_clock = @has_clock and @has_begun_today and not @is_night

// No proof follows a var, so this watches for an old game being put back, or a change that the
// player isn't told of: the memorandum is always about the newest office, where it now stands,
// unless the porter built that.
tested claim match @last_mistake {
  some(mistake) => mistake.opened.id == @game.directory.floors() - 1
    and @game.directory.offices.get(mistake.opened_on - 1) == mistake.opened
  none =>
    @game.mistakes == 0 or @game.late_callers.last()?.office_id == @game.directory.floors() - 1
}

// A digit waits only during play, and only while the visitor that it was typed for is at the desk.
tested claim if @half_typed is some(typed) {
  @at_desk?.id == typed.visitor_id and not @is_paused and not @is_over
}

// From a week's first send, nothing happens in it that isn't handed over to be saved.
tested claim if @is_week and @has_begun {
  filing.latest?.game == @game and filing.latest?.memorandum == @last_mistake
}

// A claim can't name a var's first value, so the one in app.stet names this.
fn game_on_loading() -> Game { filing.reopened?.game else opening_game() }

fn opening_game() -> Game {
  var opening = Game()
  for _ in 0..early_birds { opening.admit(Dice.roll()) }
  opening
}

pub fn set_clock(is_on: Bool) { @has_clock = is_on }

pub fn set_week(is_on: Bool) { @game.choose_week(is_on) }

pub fn choose(id: Int) {
  if id != @half_typed?.visitor_id { forget_digit() }
  @chosen_id = id
}

pub fn send(id: Int, floor: Int, at: PageTime) {
  place = @game.place_of(id) else return
  if @is_over or @is_paused or at.is_too_soon(@mistake_made_at) { return }

  visitor = @game.lobby[place]
  office_id = @game.directory.office_on(floor).id
  verdict = @game.send(place, floor, Dice.roll())
  @last_trip = Trip { visitor, office_id, was_right: verdict is :right }
  @chosen_id = none
  forget_digit()
  match verdict {
    :right => commend()
    :wrong(mistake) => call_the_builders(mistake, at)
  }

  if not @has_clock { @game.admit(Dice.roll()) }
  if @is_night { hand_over_to_porter() }
  keep_records()
}

fn keep_records() {
  if not @is_week { return filing.withdraw_notice() }

  if @is_over and @has_clock {
    personnel.note_week(WeekScore { directed: @game.directed, mistakes: @game.mistakes })
  }

  filing.save(SavedWeek {
    game: @game,
    architect: @architect,
    memorandum: @last_mistake,
    has_clock: @has_clock,
    time_open: @time_open,
    until_next_visitor: @until_next_visitor,
    building_work_left: @building_work_left,
  })
}

fn hand_over_to_porter() {
  @game.work_night(Dice.roll())

  // His offices renumber the floors that the memorandum names.
  @last_mistake = none
  rewind_clock()
}

pub fn open_next_day() {
  // The morning's luck is saved with the report, so a reload can't change who is waiting.
  claim never uses Dice

  if not @is_night { return }

  @game.open_next_day(@architect)
  keep_records()
}

fn commend() {
  sounds.ring_bell(@game.streak)
  if @has_clock and not @is_week { personnel.note_score(@game.directed) }
}

fn call_the_builders(mistake: Mistake, at: PageTime) {
  sounds.groan_and_hammer()
  @last_mistake = mistake
  if @has_clock { @building_work_left = pace.building_work }
  @mistake_made_at = at
}

pub fn send_from_desk(floor: Int, at: PageTime) {
  visitor = @at_desk else return
  send(visitor.id, floor, at)
}

pub fn send_by_enter_or_space(floor: Int, at: PageTime) {
  if not at.is_too_soon(@break_ended_at) { send_from_desk(floor, at) }
}

pub fn type_digit(digit: Digit, at: PageTime) {
  visitor = @at_desk else return
  if @is_over or @is_paused { return }

  reading = read_digit(@waiting_digit, digit, @game.directory.floors())
  forget_digit()
  match reading {
    :waits => @half_typed = HalfTyped { digit, visitor_id: visitor.id }
    :floor(floor) => send_from_desk(floor, at)
    :no_such_floor => {}
  }
}

pub fn forget_digit() { @half_typed = none }

task run_clock {
  run while @is_on_the_clock and not @is_paused and not @is_over

  // Time alone never sends anyone, or takes the tower down.
  claim never uses Game.send
  claim never uses start_over

  loop {
    await sleep(tick)
    @time_open += tick
    if @is_building { @building_work_left -= tick } else { mind_the_door() }
  }
}

fn mind_the_door() {
  if not @game.expects_more() { return }

  if @game.lobby.is_empty() {
    @until_next_visitor = min(@until_next_visitor, pace.longest_lull)
  }

  @until_next_visitor -= tick
  if @until_next_visitor > 0s { return }

  sounds.open_door()
  @game.admit(Dice.roll())
  if @is_over { forget_digit() }
  @until_next_visitor = pace.gap_between_visitors(@time_open, @game.streak)
  keep_records()
}

pub fn pause() {
  @is_paused = not @is_over
  forget_digit()
}

pub fn resume(at: PageTime) {
  @is_paused = false
  @break_ended_at = at
}

task pause_on_leaving {
  run while @is_on_the_clock

  loop {
    await Window.wait_for(["blur", "visibilitychange"])
    pause()
  }
}

pub fn start_over() {
  filing.discard()
  filing.withdraw_notice()

  was_week = @is_week
  @game = opening_game()
  set_week(was_week)
  @architect = Dice.roll()
  @last_trip = none
  @last_mistake = none
  @chosen_id = none
  rewind_clock()
}

fn rewind_clock() {
  @time_open = 0s
  @until_next_visitor = pace.first_gap
  @building_work_left = 0s
}
