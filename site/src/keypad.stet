// The first digit of a floor's number, while it waits for the second.
import ./typing { Digit, read_digit }

// `visitor_id` is whoever was at the desk when the digit was typed.
pub data HalfTyped { digit: Digit, visitor_id: Int }

pub var half_typed: HalfTyped? = none
pub live waiting_digit: Digit? = @half_typed?.digit

// Returns the floor, if this digit finishes the number of one.
pub fn type_digit(digit: Digit, visitor_id: Int, floors: Size) -> Int? {
  reading = read_digit(@waiting_digit, digit, floors)
  forget_digit()
  match reading {
    :waits => @half_typed = HalfTyped { digit, visitor_id }
    :floor(floor) => return floor
    :no_such_floor => {}
  }

  none
}

pub fn forget_digit() { @half_typed = none }
