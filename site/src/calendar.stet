// The days of a working week, and how many visitors each one brings.

pub table Weekday | label: Str  | visitors: Int {
  monday          | "Monday"    | 15
  tuesday         | "Tuesday"   | 20
  wednesday       | "Wednesday" | 25
  thursday        | "Thursday"  | 30
  friday          | "Friday"    | 35
}

// A week's figures run on from day to day, so these two count from Monday morning.
pub fn Weekday.visitors_by_morning(self) -> Int {
  Weekday.all[..Int(self)].sum(earlier => earlier.visitors)
}

pub fn Weekday.visitors_by_evening(self) -> Int { @visitors_by_morning() + @visitors }

pub fn Weekday.next(self) -> Weekday? { Weekday.all.get(Int(self) + 1) }

expect Weekday.all.map(day => day.visitors_by_evening()) == [15, 35, 60, 90, 125]
expect Weekday.monday.next() == :tuesday and Weekday.friday.next() is none
