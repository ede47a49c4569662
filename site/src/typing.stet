// Reading a floor's number as it's typed, a digit at a time.

pub type Digit = Int where 0 <= it <= 9

pub type Reading = waits | floor(Int) | no_such_floor

// `waiting` is the digit before this one, if that was told to wait.
pub fn read_digit(waiting: Digit?, digit: Digit, floors: Size) -> Reading {
  claim (result is :waits)
    == (waiting is none and any floor in 1..=floors { begins_with(floor, digit) })

  // Nobody is sent to a floor that wasn't typed, or that isn't there.
  claim if result is :floor(floor) {
    1 <= floor <= floors and floor / 10 == (waiting else 0) and floor % 10 == digit
  }

  if waiting is none and 10 <= digit * 10 <= floors {
    prove begins_with(digit * 10, digit)
    return :waits
  }

  number = (waiting else 0) * 10 + digit
  if 1 <= number <= floors { :floor(number) } else { :no_such_floor }
}

spec fn begins_with(floor: Int, digit: Digit) -> Bool { 10 <= floor <= 99 and floor / 10 == digit }

// A floor with one digit is reached at once, or else that digit waits for Enter.
pub proof fn every_floor_can_be_typed(tens: Digit, units: Digit, floors: Size) {
  require 1 <= tens * 10 + units <= floors

  spec wanted = tens * 10 + units
  claim if tens == 0 {
    match read_digit(none, units, floors) {
      :floor(floor) => floor == wanted
      :waits => floors >= 10
      :no_such_floor => false
    }
  } else {
    read_digit(none, tens, floors) is :waits
      and read_digit(tens, units, floors) is :floor(floor)
      and floor == wanted
  }
}

expect read_digit(none, 1, 9) == :floor(1) and read_digit(none, 1, 10) == :waits
expect read_digit(none, 2, 20) == :waits and read_digit(none, 3, 20) == :floor(3)
expect read_digit(none, 0, 96) == :no_such_floor and read_digit(1, 5, 12) == :no_such_floor
