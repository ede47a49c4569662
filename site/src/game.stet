// One day at the desk: who is waiting, and what comes of sending them somewhere.
import random
import ./directory { Directory, Office }
import ./forms { Form, all_forms }
import ./planning

pub const lobby_capacity = 10

// `looks` is a seed for how the visitor is drawn and what they say.
pub data Visitor { key id: Int, form: Form, looks: Int, times_misdirected: Int = 0 }

// The ministry is complete once every form has an office to itself.
pub type Ending = overflowed | complete

// `belonged_on` is a floor of the old directory, and `opened_on` of the new one. `reissued` counts
// the visitors whose forms now go by mail, who were given fresh ones if any were left.
pub data Mistake { form: Form, belonged_on: Int, opened: Office, opened_on: Int, reissued: Int }

pub type Verdict = right | wrong(Mistake)

pub type Game {
  pub readonly directory: Directory,
  pub readonly lobby: List<Visitor> = [],
  pub readonly arrived: Int = 0,
  pub readonly directed: Int = 0,
  pub readonly mistakes: Int = 0,
  pub readonly streak: Int = 0,
  pub readonly ending: Ending? = none,
}
  // Every mistake has built an office, and nothing else has.
  claim @directory.floors() == 3 + @mistakes
  // Whoever is sent wrong next, there's a proper share for the new office to take.
  claim @ending == :complete or every visitor in @lobby { @directory.can_divide(visitor.form) }
  // The only way out of the lobby is to be sent to the right floor.
  claim @arrived == @directed + @lobby.size
  claim (@ending == :overflowed) == (@lobby.size > lobby_capacity)
  claim (@ending == :complete) == every form: Form { not @directory.can_divide(form) }
  // No two visitors share an id, and the next one's is free.
  claim every behind in 0..@lobby.size {
    every ahead in 0..behind { @lobby[ahead].id != @lobby[behind].id }
  }
  claim every visitor in @lobby { visitor.id < @arrived }
  // Only sending a visitor changes the directory, or disturbs anyone who is waiting.
  claim every method except [send] {
    @directory == old @directory
      and @lobby.size >= old @lobby.size
      and @lobby[..old @lobby.size] == old @lobby
  }

// The first visitors are one for each floor, and then one who fits two signs.
const first_forms = [
  Form { color: :blue, stamp: :approved, subject: :hats },
  Form { color: :yellow, stamp: :urgent, subject: :geese },
  Form { color: :pink, stamp: :secret, subject: :cheese },
  Form { color: :blue, stamp: :void, subject: :geese },
]

pub fn Game.new() -> Game {
  claim result.directory == Directory() and result.arrived == 0 and result.lobby.is_empty()

  directory = Directory()

  // Two of the first forms are about geese, so the ministry doesn't begin complete.
  prove directory.floor_of(first_forms[1]) == directory.floor_of(first_forms[3])
  Game { directory }
}

pub fn Game.place_of(self, id: Int) -> Size? {
  // An id finds its own visitor, and nobody else.
  claim every place in 0..@lobby.size { (result == place) == (@lobby[place].id == id) }
  claim if result is some(place) { place < @lobby.size }

  @lobby.find_where(visitor => visitor.id == id)
}

// Lets in one more visitor, who may be one too many.
pub fn Game.admit(edit self, luck: Int) {
  // The newcomer joins the back of the line, and those who were waiting stay as they were.
  claim if old @ending is none {
    @lobby.size == old @lobby.size + 1
      and @lobby[..old @lobby.size] == old @lobby
      and @lobby[old @lobby.size].id == old @arrived
      and @ending != :complete
  } else {
    identical(self, old self)
  }

  claim @directory == old @directory and @directed == old @directed and @streak == old @streak

  if @ending is not none { return }

  @lobby.push(Visitor { id: @arrived, form: @next_form(luck), looks: luck })
  @arrived += 1
  if @lobby.size > lobby_capacity { @ending = :overflowed }
}

fn Game.next_form(self, luck: Int) -> Form {
  if first_forms.get(@arrived) is some(form) and @directory.can_divide(form) { return form }
  draw_form(@directory, luck) else panic("the ministry isn't complete")
}

// Sends the visitor at a place in the line to a floor.
pub fn Game.send(edit self, place: Size, floor: Int, luck: Int) -> Verdict {
  require @ending is none and place < @lobby.size

  // The visitor is judged by the directory as it is now, whatever it said when they came in.
  spec sent = (old @lobby)[place]
  claim (result is :right) == (floor == (old @directory).floor_of(sent.form))
  claim if result is :right {
    @directory == old @directory and @ending is none and @streak == old @streak + 1
  } else {
    @directory.grew_from(old @directory, sent.form) and @streak == 0
  }

  // The others keep their order. Someone who is sent wrong rejoins the line behind them.
  spec others = (old @lobby)[..place] + (old @lobby)[place + 1..]
  claim if result is :right { @lobby == others }
  claim if result is :wrong(_) {
    sent_back = Visitor { ..sent, times_misdirected: sent.times_misdirected + 1 }
    is_same_line(others + [sent_back], @lobby, @directory)
  }

  // The memorandum is written from the Mistake, so that has to say what really happened.
  claim if result is :wrong(mistake) {
    mistake.form == sent.form
      and mistake.belonged_on == (old @directory).floor_of(sent.form)
      and mistake.opened_on == @directory.floor_of(sent.form)
      and mistake.opened == @directory.offices[mistake.opened_on - 1]
      and (every office in (old @directory).offices { office.id != mistake.opened.id })
      and mistake.reissued == (old @lobby).count(it => not @directory.can_divide(it.form))
  }

  claim @arrived == old @arrived

  visitor = @lobby[place]
  belonged_on = @directory.floor_of(visitor.form)
  _ = @lobby.remove(place)
  if floor == belonged_on {
    @directed += 1
    @streak += 1
    return :right
  }

  proposed = planning.propose_sign(@directory, visitor.form, luck)
  opened_on = @directory.open_office(visitor.form, proposed)
  @mistakes += 1
  @streak = 0
  @lobby.push(Visitor { ..visitor, times_misdirected: visitor.times_misdirected + 1 })
  reissued = @lobby.count(it => not @directory.can_divide(it.form))
  prove (old @lobby) == (old @lobby)[..place] + [sent] + (old @lobby)[place + 1..]
  prove reissued == (old @lobby).count(it => not @directory.can_divide(it.form))
  if not reissue_forms(edit @lobby, @directory, luck) { @ending = :complete }

  :wrong(Mistake {
    form: visitor.form,
    belonged_on,
    opened: @directory.office_on(opened_on),
    opened_on,
    reissued,
  })
}

// Nobody is replaced or moved, or has a form taken away that they could still use.
spec fn is_same_line(earlier: [Visitor], now: [Visitor], directory: Directory) -> Bool {
  now.size == earlier.size and every place, was in earlier {
    now[place] == Visitor { ..was, form: now[place].form }
      and (now[place].form == was.form or not directory.can_divide(was.form))
  }
}

// A form with an office to itself couldn't be mishandled without breaking a rule, so it goes by
// mail, and its holder is given another. Returns false if there are none left to give.
fn reissue_forms(edit lobby: List<Visitor>, directory: Directory, luck: Int) -> Bool {
  claim is_same_line(old lobby, lobby, directory)
  claim if result {
    every visitor in lobby { directory.can_divide(visitor.form) }
  } else {
    every form: Form { not directory.can_divide(form) }
  }

  for edit visitor in lobby {
    if directory.can_divide(visitor.form) { continue }
    visitor.form = draw_form(directory, luck +% visitor.id) else return false
  }

  true
}

// Each office that takes visitors is equally likely, so that a small exception comes up as often
// as a broad rule.
fn draw_form(directory: Directory, luck: Int) -> Form? {
  claim if result is some(form) { directory.can_divide(form) }
  claim if result is none {
    every form: Form { not directory.can_divide(form) }
  }

  var dice = random.new(luck)
  in_person = all_forms().filter(form => directory.can_divide(form))
  if in_person.is_empty() { return none }
  weights = in_person.map(form => 1.0 / F64(directory.cases(directory.floor_of(form)).size))
  in_person[dice.weighted(weights) else panic("every form has some weight")]
}
