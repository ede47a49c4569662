fn game_with(visitors: Int) -> Game {
  var game = Game()
  for luck in 0..visitors { game.admit(luck) }
  game
}

fn Game.misdirect(edit self, place: Size, luck: Int) -> Mistake {
  floor = @directory.floor_of(@lobby[place].form) % @directory.floors() + 1
  :wrong(mistake) = @send(place, floor, luck) else panic("that was the wrong floor")
  mistake
}

test "a visitor who is sent right leaves, and nothing is built" {
  var game = game_with(4)
  for floor in [2, 3, 1, 3] { expect game.send(0, floor, 0) == :right }
  expect (game.lobby.size, game.directed, game.streak, game.directory.floors()) == (0, 4, 4, 3)
}

test "a visitor who is sent wrong rejoins the line, and now belongs to the new office" {
  var game = game_with(3)
  _ = game.send(2, 1, 0)
  mistake = game.misdirect(0, 0)
  expect (mistake.form, mistake.belonged_on, mistake.opened.id) == (first_forms[0], 2, 3)
  expect game.lobby.map(visitor => (visitor.id, visitor.times_misdirected)) == [(1, 0), (0, 1)]
  expect game.streak == 0
  expect game.send(1, 3, 0) == :right
}

test "a waiting visitor is judged by the directory in force when they're sent" {
  var game = game_with(2)
  _ = game.misdirect(0, 0)

  // Geese were on three when this visitor came in.
  floor = each(3, 4)
  expect (game.send(0, floor, 0) == :right) == (floor == 4)
}

test "the eleventh visitor overflows the lobby, and then the doors are shut" {
  expect game_with(10).ending is none
  expect game_with(11).ending == :overflowed
  expect game_with(15).lobby.size == 11
}

test "whoever holds a form that gets an office to itself is given another" {
  var game = game_with(2)
  goose = game.lobby[1].form
  expect List.filled_by(3, luck => game.misdirect(1, luck).reissued) == [0, 0, 1]
  expect game.lobby[0].form == first_forms[0] and game.lobby[1].form != goose
}

test "the ministry is complete after 93 mistakes" {
  var game = game_with(1)
  while game.ending is none { _ = game.misdirect(0, game.mistakes) }
  expect game.ending == :complete and game.mistakes == 93
}

test "each office gets about as many visitors, whatever its size" {
  directory = Directory()
  floors =
    List.filled_by(300, luck => draw_form(directory, luck).map(form => directory.floor_of(form)))
  for floor in 1..=3 { expect 75 <= floors.count(it => it == floor) <= 125 }
}

type Place = Size where it < lobby_capacity
type Turn = admit | send_right(Place) | send_wrong(Place)

// The claims say nothing of a call that panics, so this plays days of every shape.
test "any day can be played, and its figures add up" (turns: List<(Turn, Int)>) {
  var game = game_with(3), waiting = 3, directed = 0, mistakes = 0
  for (turn, luck) in turns {
    if game.ending is not none { break }
    match turn {
      :send_right(place) if waiting > 0 => {
        floor = game.directory.floor_of(game.lobby[place % waiting].form)
        expect game.send(place % waiting, floor, luck) == :right
        waiting -= 1
        directed += 1
      }
      :send_wrong(place) if waiting > 0 => {
        _ = game.misdirect(place % waiting, luck)
        mistakes += 1
      }
      else => {
        game.admit(luck)
        waiting += 1
      }
    }

    expect (game.lobby.size, game.directed, game.mistakes) == (waiting, directed, mistakes)
    expect (game.ending == :overflowed) == (waiting == 11)
  }
}

fn game_on_monday() -> Game {
  var game = game_with(3)
  game.choose_week(true)
  game
}

// Sends the rest of the day's visitors right, and returns how many that was.
fn Game.finish_day(edit self) -> Int {
  var sent = 0
  loop {
    @admit(@arrived)
    visitor = @lobby.first() else return sent
    expect @send(0, @directory.floor_of(visitor.form), 0) == :right
    sent += 1
  }
}

test "a faultless week has five days, four nights and a weekend" {
  var game = game_on_monday(), days = List<(Int, Int)>()
  loop {
    days.push((game.directory.floors(), game.finish_day()))
    game.work_night(days.size)
    if not game.is_night() { break }
    game.open_next_day(0)
  }

  expect days == [(3, 15), (6, 20), (9, 25), (12, 30), (15, 35)]
  expect (game.ending, game.directed, game.mistakes) == (:weekend, 125, 0)
  expect game.late_callers.size == 12
  expect game.latest_callers().map(caller => caller.office_id) == [12, 13, 14]
}

test "a day isn't finished while someone who was sent wrong is still waiting" {
  var game = game_on_monday()
  for luck in 0..14 {
    game.admit(luck)
    _ = game.send(0, game.directory.floor_of(game.lobby[0].form), 0)
  }

  _ = game.misdirect(0, 0)
  game.admit(0)
  game.work_night(0)
  expect (game.to_go(), game.lobby.size, game.directory.floors()) == (1, 1, 4)
  expect game.finish_day() == 1 and game.is_night()
}

test "the porter stops at 96 floors, whichever of his callers reaches that" {
  floors = each(92, 93, 94, 95)
  var game = game_on_monday()
  while game.directory.floors() < floors { _ = game.misdirect(0, game.mistakes) }
  _ = game.finish_day()
  game.work_night(0)
  expect game.directory.floors() == min(floors + 3, 96) and game.weekday == :monday
  expect (game.ending == :complete) == (floors > 92) and game.is_night() == (floors == 92)
}

test "with only two forms left, three callers still come back, and a mistake builds the last office" {
  var game = game_on_monday()
  while game.directory.floors() < 92 { _ = game.misdirect(0, game.mistakes) }
  _ = game.finish_day()
  game.work_night(0)
  game.open_next_day(0)
  expect (game.lobby.size, game.to_go(), game.directory.floors()) == (3, 20, 95)
  _ = game.misdirect(0, 0)
  expect game.ending == :complete
}

test "a late caller's office is found where it stands, even once the next has moved it" {
  var evening = game_on_monday(), moved = 0, relieved = 0
  _ = evening.finish_day()
  for luck in 0..30 {
    var game = copy evening
    game.misdirect_late_caller(luck, luck)
    caller = game.late_callers[0]
    opened_on = game.directory.floor_of(caller.form)
    office = game.directory.office_on(opened_on)
    game.work_night(luck)

    floor = game.directory.floor_with_id(caller.office_id) else panic("the office is gone")
    expect game.directory.office_on(floor) == office
    if floor != opened_on { moved += 1 }
    if floor != game.directory.floor_of(caller.form) { relieved += 1 }
  }

  expect moved > 0 and relieved > 0
}
