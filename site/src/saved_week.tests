import ./saves { Move, monday_morning, play, tuesday }

test "any week can be played, and is read back at every step" (moves: List<(Move, Int)>) {
  set_time_limit(240s)
  var week = monday_morning()
  for (move, luck) in moves {
    if week.game.ending is not none { break }
    play(edit week, move, luck)
    expect read_week(write_week(week)) == (if week.game.has_begun() { some(week) } else { none })
  }
}

test "a save is refused wherever it's cut short" {
  expect read_week(tuesday) is not none
  for size in 0..tuesday.size { expect read_week(tuesday[..size]) is none }
}

test "a save that breaks any one rule is refused" {
  (was, now) = each(
    // An office has no cases, poaches another's, isn't as it began, or shares an id.
    (`"blue"},"subject":{"only":"hats"}`, `"blue"}`),
    (`{"color":{"only":"blue"},"subject"`, `{"subject"`),
    (
      `"id":1,"sign":{"color":{"only":"blue"}`,
      `"id":1,"sign":{"color":{"either":["blue","green"]}`,
    ),
    (`"id":0,"sign":{}`, `"id":0,"sign":{"color":{"only":"green"}}`),
    (`"id":4`, `"id":5`),
    // The figures don't fit the tower, the line or the day.
    (`"mistakes":1`, `"mistakes":0`),
    (`"directed":16`, `"directed":17`),
    (`"arrived":18,"directed":16`, `"arrived":36,"directed":34`),
    (`"streak":0`, `"streak":2`),
    (`"streak":0`, `"streak":-9`),
    (`"streak":0`, `"streek":0`),
    (`"tuesday"`, `"monday"`),
    (`"tuesday"`, `"wednesday"`),
    (`"weekday":"tuesday"`, `"weekday":null`),
    (`"streak":0`, `"streak":0,"ending":"weekend"`),
    (`"streak":0`, `"streak":0,"ending":"complete"`),
    (`"streak":0`, `"streak":0,"ending":"overflowed"`),
    // A visitor is there twice, is left from Monday, or was sent wrong too often.
    (`"id":17`, `"id":16`),
    (`"id":17`, `"id":14`),
    (`"times_misdirected":1`, `"times_misdirected":2`),
    // The porter's office isn't there, or isn't for his caller's form.
    (`"office_id":5`, `"office_id":9`),
    (`"office_id":5`, `"office_id":2`),
    (`"ghosts"`, `"geese"`),
    // The memorandum is about something else.
    (`"opened_on":3`, `"opened_on":2`),
    (`"cheese"},"belonged_on"`, `"geese"},"belonged_on"`),
    // Nobody would ever come, or the tower couldn't be drawn.
    (`"has_clock":true`, `"has_clock":false`),
    (`1100`, `9999999`),
    (`6000`, `9999999`),
    (`900`, `-150000`),
    (`"architect":7`, `"architect":-7`),
  )
  expect tuesday.contains(was) and read_week(tuesday.replace(was, now)) is none
}

test "a save is refused if its night wasn't worked, or nobody would come in the morning" {
  var week = monday_morning()
  for _ in 0..14 { play(edit week, :send_right, 0) }
  week.game.admit(0)
  _ = week.game.send(0, week.game.directory.floor_of(week.game.lobby[0].form), 0)
  expect read_week(write_week(week)) is none
  week.game.work_night(0)
  expect read_week(write_week(week)) == week

  // A day opens with its callers waiting, so a morning without them has to be written by hand.
  deserted =
    write_week(week).replace(`"streak":15,"weekday":"monday"`, `"streak":0,"weekday":"tuesday"`)
  expect json.decode_strict<Progress>(deserted).game.to_go() == 20 and read_week(deserted) is none
}
