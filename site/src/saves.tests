// Saved weeks for tests to open. Those that are written out also stand for the saves of earlier
// versions of the page, so they have to stay as text, and never be made by today's code.
import ./game { Game }
import ./progress { Progress }
import ./saved_week { write_week }

// A faultless Monday's report, from before the callers came back.
pub const monday_night = `
  {"game":{"directory":{"offices":[
    {"id":0,"sign":{}},
    {"id":3,"sign":{"color":{"only":"pink"}}},
    {"id":1,"sign":{"color":{"only":"blue"}}},
    {"id":4,"sign":{"color":{"only":"blue"},"stamp":{"only":"urgent"}}},
    {"id":2,"sign":{"subject":{"only":"geese"}}},
    {"id":5,"sign":{"color":{"only":"green"},"subject":{"only":"geese"}}}]},
  "lobby":[],"arrived":15,"directed":15,"mistakes":0,"streak":15,"weekday":"monday",
  "late_callers":[
    {"form":{"color":"pink","stamp":"void","subject":"hats"},"office_id":3},
    {"form":{"color":"blue","stamp":"urgent","subject":"cheese"},"office_id":4},
    {"form":{"color":"green","stamp":"secret","subject":"geese"},"office_id":5}]},
  "architect":7,"has_clock":true,"time_open":0,"until_next_visitor":2000,"building_work_left":0}
  `

// A Monday's report, where two callers had the same form.
pub const night_of_twins = `
  {"game":{"directory":{"offices":[
    {"id":0,"sign":{}},
    {"id":5,"sign":{"color":{"only":"yellow"}}},
    {"id":1,"sign":{"color":{"only":"blue"}}},
    {"id":3,"sign":{"color":{"only":"blue"},"stamp":{"only":"secret"}}},
    {"id":4,"sign":{"color":{"only":"blue"},"stamp":{"only":"secret"},"subject":{"either":["hats","moon"]}}},
    {"id":2,"sign":{"subject":{"only":"geese"}}}]},
  "lobby":[],"arrived":15,"directed":15,"mistakes":0,"streak":15,"weekday":"monday",
  "late_callers":[
    {"form":{"color":"blue","stamp":"secret","subject":"hats"},"office_id":3},
    {"form":{"color":"blue","stamp":"secret","subject":"hats"},"office_id":4},
    {"form":{"color":"yellow","stamp":"void","subject":"ghosts"},"office_id":5}]},
  "architect":7,"has_clock":true,"time_open":0,"until_next_visitor":2000,"building_work_left":0}
  `

// The second twin's office takes nothing but their form.
pub const night_of_mail = night_of_twins.replace(`{"either":["hats","moon"]}`, `{"only":"hats"}`)

const strangers = `
  "lobby":[
    {"id":15,"form":{"color":"yellow","stamp":"urgent","subject":"moon"},"looks":275283505,"times_misdirected":0},
    {"id":16,"form":{"color":"blue","stamp":"secret","subject":"hats"},"looks":231061484,"times_misdirected":0},
    {"id":17,"form":{"color":"yellow","stamp":"void","subject":"ghosts"},"looks":889875969,"times_misdirected":0}],
  "arrived":18
  `

// A Tuesday morning from before the callers came back.
pub const morning_of_strangers = monday_night
  .replace(`"lobby":[],"arrived":15`, strangers)
  .replace(`"streak":15,"weekday":"monday"`, `"streak":0,"weekday":"tuesday"`)

// A Tuesday with two visitors waiting.
pub const tuesday = `
  {"game":{"directory":{"offices":[
    {"id":0,"sign":{}},
    {"id":3,"sign":{"color":{"only":"pink"}}},
    {"id":6,"sign":{"color":{"only":"pink"},"stamp":{"only":"void"}}},
    {"id":1,"sign":{"color":{"only":"blue"}}},
    {"id":4,"sign":{"color":{"only":"blue"},"subject":{"only":"hats"}}},
    {"id":2,"sign":{"subject":{"only":"geese"}}},
    {"id":5,"sign":{"stamp":{"only":"secret"},"subject":{"only":"geese"}}}]},
  "lobby":[
    {"id":17,"form":{"color":"green","stamp":"urgent","subject":"moon"},"looks":1,"times_misdirected":0},
    {"id":16,"form":{"color":"pink","stamp":"void","subject":"cheese"},"looks":2,"times_misdirected":1}],
  "arrived":18,"directed":16,"mistakes":1,"streak":0,"weekday":"tuesday",
  "late_callers":[
    {"form":{"color":"pink","stamp":"void","subject":"ghosts"},"office_id":3},
    {"form":{"color":"blue","stamp":"approved","subject":"hats"},"office_id":4},
    {"form":{"color":"yellow","stamp":"secret","subject":"geese"},"office_id":5}]},
  "architect":7,
  "memorandum":{"form":{"color":"pink","stamp":"void","subject":"cheese"},"belonged_on":2,
    "opened":{"id":6,"sign":{"color":{"only":"pink"},"stamp":{"only":"void"}}},"opened_on":3,"reissued":0},
  "has_clock":true,"time_open":900,"until_next_visitor":1100,"building_work_left":6000}
  `

// A faultless Tuesday's report.
pub const tuesday_night = `
  {"game":{"directory":{"offices":[
    {"id":0,"sign":{}},
    {"id":6,"sign":{"color":{"only":"yellow"}}},
    {"id":3,"sign":{"color":{"only":"pink"}}},
    {"id":1,"sign":{"color":{"only":"blue"}}},
    {"id":7,"sign":{"color":{"only":"blue"},"stamp":{"only":"void"}}},
    {"id":4,"sign":{"color":{"only":"blue"},"stamp":{"only":"urgent"}}},
    {"id":2,"sign":{"subject":{"only":"geese"}}},
    {"id":8,"sign":{"color":{"only":"pink"},"subject":{"only":"geese"}}},
    {"id":5,"sign":{"color":{"only":"green"},"subject":{"only":"geese"}}}]},
  "lobby":[],"arrived":35,"directed":35,"mistakes":0,"streak":20,"weekday":"tuesday",
  "late_callers":[
    {"form":{"color":"pink","stamp":"void","subject":"hats"},"office_id":3},
    {"form":{"color":"blue","stamp":"urgent","subject":"cheese"},"office_id":4},
    {"form":{"color":"green","stamp":"secret","subject":"geese"},"office_id":5},
    {"form":{"color":"yellow","stamp":"approved","subject":"umbrellas"},"office_id":6},
    {"form":{"color":"blue","stamp":"void","subject":"moon"},"office_id":7},
    {"form":{"color":"pink","stamp":"urgent","subject":"geese"},"office_id":8}]},
  "architect":7,"has_clock":true,"time_open":0,"until_next_visitor":2000,"building_work_left":0}
  `

// The rest are made by playing, and this is where they begin.
pub fn monday_morning() -> Progress {
  var game = Game()
  game.choose_week(true)
  for luck in 0..3 { game.admit(luck) }
  Progress {
    game,
    seed: 7,
    memorandum: none,
    has_clock: true,
    time_open: 0s,
    until_next_visitor: 2s,
    building_work_left: 0s,
  }
}

pub type Move = admit | send_right | send_wrong | finish_day

// At night, any move opens the next day.
pub fn play(edit week: Progress, move: Move, luck: Int) {
  if week.game.ending is not none { return }
  if week.game.is_night() { return week.game.open_next_day(luck) }

  if move == :admit or week.game.lobby.is_empty() { week.game.admit(luck) }
  floor = week.game.directory.floor_of(week.game.lobby[0].form)
  match move {
    :admit => {}
    :send_right => _ = week.game.send(0, floor, luck)
    :send_wrong => if week.game.send(0, floor + 1, luck) is :wrong(mistake) {
      week.memorandum = mistake
    }
    :finish_day => while week.game.to_go() != 0 {
      play(edit week, :send_right, luck +% week.game.directed)
    }
  }

  if week.game.is_night() {
    week.game.work_night(luck)
    week.memorandum = none
  }
}

// The save of a week at the night after this many days, whose porter has just built an office with
// one case.
pub fn night_with_new_mail_office(days: Int) -> Text {
  for luck in 0..1000 {
    var week = monday_morning()
    for mistake in 0..6 { play(edit week, :send_wrong, luck + mistake) }
    for turn in 0..2 * days - 1 { play(edit week, :finish_day, luck + turn) }
    directory = week.game.directory
    if week.game.latest_callers().any(caller => {
      directory.cases(directory.floor_with_id(caller.office_id) else 0).size == 1
    }) {
      return write_week(week)
    }
  }

  panic("the porter never builds an office with one case")
}
