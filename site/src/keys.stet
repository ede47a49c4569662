// Playing by the keyboard.
import page
import widgets/shortcuts { Command }
import ./day
import ./haste { PageTime, time_of_key }
import ./keypad
import ./picking
import ./typing { Digit }

pub type Order = aim(floors_up: Int) | pick(places_back: Int) | tea_break

pub const commands: List<Command<Order>> = [
  Command { id: :aim(1), label: "Aim a floor higher", keys: "up" },
  Command { id: :aim(-1), label: "Aim a floor lower", keys: "down" },
  Command { id: :pick(-1), label: "Pick the visitor in front", keys: "left" },
  Command { id: :pick(1), label: "Pick the visitor behind", keys: "right" },
  Command { id: :tea_break, label: "Take a tea break", keys: "p" },
]

var listener = shortcuts.Listener()

// A digit waits only during play, and only while the visitor that it was typed for is at the desk.
tested claim if keypad.half_typed is some(typed) {
  day.at_desk?.id == typed.visitor_id and not day.is_paused and not day.is_over
}

pub fn press(event: KeyEvent) {
  if day.is_over or day.is_night { return }

  match @listener.press(event, commands) {
    some(:aim(floors_up)) => aim(floors_up)
    some(:pick(places_back)) => pick(places_back)
    some(:tea_break) => day.pause()
    none => send_by_number(event)
  }
}

// Floors are buttons, so aiming only has to move the focus, and Enter does the rest.
fn aim(floors_up: Int) {
  floors = day.directory.floors()
  from = focused_floor() else (if floors_up > 0 { floors } else { 1 })
  Window.focus("floor-{(from - 1 + floors_up).floor_mod(floors) + 1}")
}

fn focused_floor() -> Int? {
  for floor in 1..=day.directory.floors() {
    if page.exists("#floor-{floor}:focus") { return floor }
  }

  none
}

fn pick(places_back: Int) {
  visitor = day.at_desk else return
  place = day.game.place_of(visitor.id) else panic("whoever is at the desk is in the lobby")
  picking.pick(day.game.lobby[(place + places_back).floor_mod(day.game.lobby.size)].id)
}

fn send_by_number(event: KeyEvent) {
  if event.repeat { return }

  match event.key {
    "Enter" => send_to_waiting_digit(event)
    "Backspace" | "Escape" => keypad.forget_digit()
    else => if digit_of(event) is some(digit) { type_digit(digit, time_of_key(event)) }
  }
}

fn type_digit(digit: Digit, at: PageTime) {
  visitor = day.at_desk else return
  if day.is_paused { return }

  floor = keypad.type_digit(digit, visitor.id, day.directory.floors()) else return
  day.send_from_desk(floor, at)
}

fn send_to_waiting_digit(enter: KeyEvent) {
  floor = keypad.waiting_digit else return

  // Otherwise it would also press whatever has the focus.
  enter.prevent_default()
  keypad.forget_digit()
  day.send_by_enter_or_space(floor, time_of_key(enter))
}

fn digit_of(event: KeyEvent) -> Digit? {
  if event.ctrl or event.alt or event.meta { return none }
  Digit.of(try event.key.to_int())
}
