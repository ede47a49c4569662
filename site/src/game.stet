// A day or a week at the desk: who is waiting, and what comes of sending them somewhere.
import json { Json }
import random
import ./calendar { Weekday }
import ./dice { sides }
import ./directory { Directory, Office }
import ./forms { Form, all_forms }
import ./planning

pub const lobby_capacity = 10
pub const early_birds = 3
pub const callers_a_night = 3

// `looks` is a seed for how the visitor is drawn and what they say.
pub data Visitor { key id: Int, form: Form, looks: Int, times_misdirected: Int = 0 }

// The ministry is complete once every form has an office to itself.
pub type Ending = overflowed | complete | weekend

// `belonged_on` is a floor of the old directory, and `opened_on` of the new one. `reissued` counts
// the visitors whose forms now go by mail, who were given fresh ones if any were left.
pub data Mistake { form: Form, belonged_on: Int, opened: Office, opened_on: Int, reissued: Int }

pub type Verdict = right | wrong(Mistake)

// Someone whom the night porter misdirected, and the office that was built for their form.
pub data LateCaller { form: Form, key office_id: Size }

// `weekday` is none in a single day. `mistakes` are the player's own, and like `arrived` and
// `directed` they count the whole week.
pub type Game {
  pub readonly directory: Directory,
  pub readonly lobby: List<Visitor> = [],
  pub readonly arrived: Int = 0,
  pub readonly directed: Int = 0,
  pub readonly mistakes: Int = 0,
  pub readonly streak: Int = 0,
  pub readonly ending: Ending? = none,
  pub readonly weekday: Weekday? = none,
  pub readonly late_callers: List<LateCaller> = [],
}
  // Every mistake, the player's or the porter's, has built an office, and nothing else has.
  claim @mistakes >= 0 and @directory.floors() == 3 + @mistakes + @late_callers.size
  // Whoever is sent wrong next, there's a proper share for the new office to take.
  claim @ending == :complete or every visitor in @lobby { @directory.can_divide(visitor.form) }
  // The only way out of the lobby is to be sent to the right floor.
  claim @arrived == @directed + @lobby.size
  claim (@ending == :overflowed) == (@lobby.size > lobby_capacity)
  claim @lobby.size <= lobby_capacity + 1
  claim (@ending == :complete) == @directory.is_complete()
  // No two visitors share an id, and the next one's is free.
  // allow(slow-guard): a claim above, which is tested first, limits the lobby to eleven.
  claim every behind in 0..@lobby.size {
    every ahead in 0..behind { @lobby[ahead].id != @lobby[behind].id }
  }
  claim every visitor in @lobby { visitor.id < @arrived }
  // All of the earlier days' visitors have been directed, and no more than today's have come.
  claim (@weekday?.visitors_by_morning() else 0) <= @directed
  claim if @weekday is some(today) { @arrived <= today.visitors_by_evening() }
  claim (@ending == :weekend)
    == (@weekday == :friday and @directed == Weekday.friday.visitors_by_evening())
  // Each night that's past has had its three callers, and no more come until a day is finished.
  claim match @weekday {
    some(today) => if today != :friday and @directed == today.visitors_by_evening() {
      0 <= @late_callers.size - callers_a_night * Int(today) <= callers_a_night
    } else {
      @late_callers.size == callers_a_night * Int(today)
    }
    none => @late_callers.is_empty()
  }
  // Only sending a visitor or a late caller changes the directory.
  claim every method except [send, work_night, misdirect_late_caller] {
    @directory == old @directory
  }
  // Only sending a visitor disturbs anyone who is waiting, or counts for or against the player.
  claim every method except [send] {
    @lobby.size >= old @lobby.size
      and @lobby[..old @lobby.size] == old @lobby
      and @directed == old @directed
      and @mistakes == old @mistakes
  }
  // Whatever happens, no office is lost or has its sign changed.
  claim every method {
    every office in (old @directory).offices { @directory.offices.has(office) }
  }

pub Game is Json

// The first visitors are one for each floor, and then one who fits two signs.
const first_forms = [
  Form { color: :blue, stamp: :approved, subject: :hats },
  Form { color: :yellow, stamp: :urgent, subject: :geese },
  Form { color: :pink, stamp: :secret, subject: :cheese },
  Form { color: :blue, stamp: :void, subject: :geese },
]

pub fn Game.new() -> Game {
  claim result.directory == Directory() and result.arrived == 0 and result.lobby.is_empty()

  directory = Directory()

  // Two of the first forms are about geese, so the ministry doesn't begin complete.
  prove directory.floor_of(first_forms[1]) == directory.floor_of(first_forms[3])
  Game { directory }
}

// Whether anyone has been sent, on any day.
pub fn Game.has_begun(self) -> Bool { @directed > 0 or @mistakes > 0 }

pub fn Game.choose_week(edit self, is_week: Bool) {
  require not @has_begun()
  claim if is_week { @weekday == :monday } else { @weekday is none }

  @weekday = if is_week { :monday } else { none }
}

// How many of a weekday's visitors are still to be directed.
pub fn Game.to_go(self) -> Int? {
  claim (result is none) == (@weekday is none)
  claim if result is some(left) and @weekday is some(today) {
    @lobby.size <= left <= today.visitors
  }

  // A day is finished exactly when all of its visitors have come, and none is still waiting.
  claim (result == 0) == (@weekday?.visitors_by_evening() == @arrived and @lobby.is_empty())

  (try @weekday).visitors_by_evening() - @directed
}

pub fn Game.is_night(self) -> Bool {
  claim if result {
    @lobby.is_empty() and @weekday != :friday and not @expects_more()
  }

  @ending is none and @to_go() == 0
}

pub fn Game.expects_more(self) -> Bool {
  // A day that isn't finished is never left with nobody to send and nobody to come.
  claim result or @ending is not none or @to_go() == 0 or not @lobby.is_empty()
  claim if @weekday is none { result == (@ending is none) }

  @ending is none and @weekday?.visitors_by_evening() != @arrived
}

pub fn Game.place_of(self, id: Int) -> Size? {
  // An id finds its own visitor, and nobody else.
  claim every place in 0..@lobby.size { (result == place) == (@lobby[place].id == id) }
  claim if result is some(place) { place < @lobby.size }

  @lobby.find_where(visitor => visitor.id == id)
}

// Lets in one more visitor, who may be one too many.
pub fn Game.admit(edit self, luck: Int) {
  // The newcomer joins the back of the line, and those who were waiting stay as they were.
  claim if old @expects_more() {
    @lobby.size == old @lobby.size + 1
      and @lobby[..old @lobby.size] == old @lobby
      and @lobby[old @lobby.size].id == old @arrived
      and @ending != :complete
  } else {
    identical(self, old self)
  }

  claim @directory == old @directory and @directed == old @directed and @streak == old @streak
  claim @weekday == old @weekday

  if not @expects_more() { return }

  @lobby.push(Visitor { id: @arrived, form: @next_form(luck), looks: luck })
  @arrived += 1
  if @lobby.size > lobby_capacity { @ending = :overflowed }
}

fn Game.next_form(self, luck: Int) -> Form {
  if first_forms.get(@arrived) is some(form) and not @directory.goes_by_mail(form) { return form }
  draw_form(@directory, luck) else panic("the ministry isn't complete")
}

// Sends the visitor at a place in the line to a floor.
pub fn Game.send(edit self, place: Size, floor: Int, luck: Int) -> Verdict {
  require @ending is none and place < @lobby.size

  // The visitor is judged by the directory as it is now, whatever it said when they came in.
  spec sent = (old @lobby)[place]
  claim (result is :right) == (floor == (old @directory).floor_of(sent.form))
  claim if result is :right {
    @directory == old @directory and @ending is none | some(:weekend) and @streak == old @streak + 1
  } else {
    @directory.grew_from(old @directory, sent.form) and @streak == 0
  }

  // The others keep their order. Someone who is sent wrong rejoins the line behind them.
  spec others = (old @lobby)[..place] + (old @lobby)[place + 1..]
  claim if result is :right { @lobby == others }
  claim if result is :wrong(_) {
    sent_back = Visitor { ..sent, times_misdirected: sent.times_misdirected + 1 }
    is_same_line(others + [sent_back], @lobby, @directory)
  }

  // The memorandum is written from the Mistake, so that has to say what really happened.
  claim if result is :wrong(mistake) {
    mistake.form == sent.form
      and mistake.belonged_on == (old @directory).floor_of(sent.form)
      and mistake.opened_on == @directory.floor_of(sent.form)
      and mistake.opened == @directory.offices[mistake.opened_on - 1]
      and (every office in (old @directory).offices { office.id != mistake.opened.id })
      and mistake.reissued == (old @lobby).count(it => not @directory.can_divide(it.form))
  }

  claim @arrived == old @arrived and @weekday == old @weekday and @late_callers == old @late_callers

  visitor = @lobby[place]
  belonged_on = @directory.floor_of(visitor.form)
  _ = @lobby.remove(place)
  if floor == belonged_on {
    @directed += 1
    @streak += 1
    if @weekday == :friday and @directed == Weekday.friday.visitors_by_evening() {
      @ending = :weekend
    }

    return :right
  }

  proposed = planning.propose_sign(@directory, visitor.form, luck)
  opened_on = @directory.open_office(visitor.form, proposed)
  @mistakes += 1
  @streak = 0
  @lobby.push(Visitor { ..visitor, times_misdirected: visitor.times_misdirected + 1 })
  reissued = @lobby.count(it => @directory.goes_by_mail(it.form))
  prove (old @lobby) == (old @lobby)[..place] + [sent] + (old @lobby)[place + 1..]
  prove reissued == (old @lobby).count(it => not @directory.can_divide(it.form))
  if not reissue_forms(edit @lobby, @directory, luck) { @ending = :complete }

  :wrong(Mistake {
    form: visitor.form,
    belonged_on,
    opened: @directory.office_on(opened_on),
    opened_on,
    reissued,
  })
}

// Whether it's night, and the porter hasn't yet seen all of its callers.
pub fn Game.awaits_porter(self) -> Bool {
  today = @weekday else return false
  @is_night() and @late_callers.size < callers_a_night * (Int(today) + 1)
}

pub fn Game.work_night(edit self, luck: Int) {
  // A night is worked to its end, and never twice.
  claim not @awaits_porter() and @weekday == old @weekday
  claim if not old @awaits_porter() { identical(self, old self) }
  claim if old @is_night() and @weekday is some(today) {
    @ending == :complete or @late_callers.size == 3 * (Int(today) + 1)
  }

  var dice = random.new(luck)
  while @awaits_porter() { @misdirect_late_caller(dice.below(sides), dice.below(sides)) }
}

fn Game.misdirect_late_caller(edit self, form_luck: Int, sign_luck: Int) {
  proved require @awaits_porter()

  // The form didn't go by mail, and its office is built as one of the player's would be.
  claim @late_callers.last() is some(caller)
    and @late_callers == old @late_callers + [caller]
    and (old @directory).can_divide(caller.form)
    and @directory.grew_from(old @directory, caller.form)
    and @directory.offices[@directory.floor_of(caller.form) - 1].id == caller.office_id
  claim @lobby.is_empty() and @weekday == old @weekday

  form = draw_form(@directory, form_luck) else panic("the ministry isn't complete")
  opened_on = @directory.open_office(form, planning.propose_sign(@directory, form, sign_luck))
  @late_callers.push(LateCaller { form, office_id: @directory.office_on(opened_on).id })
  if @directory.is_complete() { @ending = :complete }
}

// The callers of the latest night, in the order that they came.
pub fn Game.latest_callers(self) -> List<LateCaller> {
  if @late_callers.is_empty() { return [] }

  earlier_nights = (@late_callers.size - 1) / callers_a_night
  @late_callers[earlier_nights * callers_a_night..]
}

// Last night's callers are waiting when the day opens, as the first of its visitors.
pub fn Game.open_next_day(edit self, luck: Int) {
  require @is_night() and not @awaits_porter()
  claim @weekday is some(today) and (old @weekday)?.next() == today and @to_go() == today.visitors
  claim @streak == 0 and @ending is none and @late_callers == old @late_callers

  // They stand in the report's order, with the forms that it gave unless those now go by mail.
  spec reported = (old self).latest_callers()
  claim @lobby.size == 3 and reported.size == 3
  claim every place, caller in reported {
    @lobby[place].times_misdirected == 0
      and (@lobby[place].form == caller.form) == @directory.can_divide(caller.form)
  }

  // Each morning has its own three of the week's callers, so none comes back twice.
  claim if @weekday is some(today) {
    reported == @late_callers[3 * (Int(today) - 1)..3 * Int(today)]
  }

  @lobby = List.filled_by(callers_a_night, place => {
    id = @arrived + place
    Visitor { id, form: @latest_callers()[place].form, looks: luck +% id }
  })

  @arrived += callers_a_night
  @weekday = @weekday?.next() else panic("no night follows Friday")
  @streak = 0
  if not reissue_forms(edit @lobby, @directory, luck) { panic("the ministry isn't complete") }
}

// Nobody is replaced or moved, or has a form taken away that they could still use.
spec fn is_same_line(earlier: [Visitor], now: [Visitor], directory: Directory) -> Bool {
  now.size == earlier.size and every place, was in earlier {
    now[place] == Visitor { ..was, form: now[place].form }
      and (now[place].form == was.form or not directory.can_divide(was.form))
  }
}

// Gives another form to whoever holds one that goes by mail. Returns false if none is left to give.
fn reissue_forms(edit lobby: List<Visitor>, directory: Directory, luck: Int) -> Bool {
  claim is_same_line(old lobby, lobby, directory)
  claim if result {
    every visitor in lobby { directory.can_divide(visitor.form) }
  } else {
    every form: Form { not directory.can_divide(form) }
  }

  for edit visitor in lobby {
    if not directory.goes_by_mail(visitor.form) { continue }
    visitor.form = draw_form(directory, luck +% visitor.id) else return false
  }

  true
}

// Each office that takes visitors is equally likely, so that a small exception comes up as often
// as a broad rule.
fn draw_form(directory: Directory, luck: Int) -> Form? {
  claim if result is some(form) { directory.can_divide(form) }
  claim if result is none {
    every form: Form { not directory.can_divide(form) }
  }

  var dice = random.new(luck)
  in_person = all_forms().filter(form => not directory.goes_by_mail(form))
  if in_person.is_empty() { return none }
  weights = in_person.map(form => 1.0 / F64(directory.cases(directory.floor_of(form)).size))
  in_person[dice.weighted(weights) else panic("every form has some weight")]
}
