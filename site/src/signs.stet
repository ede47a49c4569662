// An office's sign, which says what forms it will take.
import ./forms { Color, Form, Stamp, Subject }

// What a sign asks of one part of a form.
pub type Wanted<T> = whatever | only(T) | either(T, T)

pub fn Wanted.allows<T: Equal>(self, value: T) -> Bool {
  match self {
    :whatever => true
    :only(one) => value == one
    :either(one, other) => value == one or value == other
  }
}

// The values that the sign has to spell out.
pub fn Wanted.named<T: Copy>(self) -> List<T> {
  match self {
    :whatever => []
    :only(one) => [one]
    :either(one, other) => [one, other]
  }
}

pub data Sign {
  color: Wanted<Color> = :whatever,
  stamp: Wanted<Stamp> = :whatever,
  subject: Wanted<Subject> = :whatever,
}

pub fn Sign.fits(self, form: Form) -> Bool {
  @color.allows(form.color) and @stamp.allows(form.stamp) and @subject.allows(form.subject)
}

pub fn Sign.words(self) -> Text {
  if self == Sign {} { return "Everything else" }

  colors = @color.named().map(color => color.name).join(" or ")
  stamps = @stamp.named().map(stamp => stamp.label).join(" or ")
  subjects = @subject.named().map(subject => subject.label).join(" or ")

  var words = if colors.is_empty() { "Anything" } else { "{capitalized(colors)} forms" }
  if not stamps.is_empty() { words += " stamped {stamps}" }
  if not subjects.is_empty() { words += " about {subjects}" }
  words
}

fn capitalized(words: Str) -> Text { words[..1].upper_ascii() + words[1..] }
