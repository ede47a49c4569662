// Which visitor the player has picked from the line.
import ./game { Visitor }
import ./keypad

var picked_id: Int? = none

// The visitor whose form is on the desk is the one that was picked, or else the first in line.
pub fn visitor_at_desk(lobby: [Visitor]) -> Visitor? {
  lobby.first_where(visitor => visitor.id == @picked_id) else lobby.first()
}

pub fn pick(id: Int) {
  if id != keypad.half_typed?.visitor_id { keypad.forget_digit() }
  @picked_id = id
}

// Leaves the desk to the first in line, with no digit waiting.
pub fn clear_desk() {
  @picked_id = none
  keypad.forget_digit()
}
