// An office's sign, which says what forms it will take.
import ./forms { Color, Form, Stamp, Subject, all_forms }

// What a sign asks of one part of a form.
pub type Wanted<T> = whatever | only(T) | either(T, T)

pub fn Wanted.allows<T: Equal>(self, value: T) -> Bool {
  match self {
    :whatever => true
    :only(one) => value == one
    :either(one, other) => value == one or value == other
  }
}

// The values that the sign has to spell out.
pub fn Wanted.named<T: Copy>(self) -> List<T> {
  match self {
    :whatever => []
    :only(one) => [one]
    :either(one, other) => [one, other]
  }
}

pub data Sign {
  color: Wanted<Color> = :whatever,
  stamp: Wanted<Stamp> = :whatever,
  subject: Wanted<Subject> = :whatever,
}

// A reader takes a part of a form to fit if the sign names it, or names nothing of its kind.
spec fn reads_as_fitting<T: Equal>(named: [T], value: T) -> Bool {
  named.is_empty() or named.has(value)
}

pub fn Sign.fits(self, form: Form) -> Bool {
  // Nothing decides a form's floor but the values that the signs spell out.
  claim result
    == (reads_as_fitting(@color.named(), form.color)
      and reads_as_fitting(@stamp.named(), form.stamp)
      and reads_as_fitting(@subject.named(), form.subject))

  @color.allows(form.color) and @stamp.allows(form.stamp) and @subject.allows(form.subject)
}

pub fn Sign.is_within(self, wider: Sign) -> Bool {
  claim result == every form: Form {
    if @fits(form) { wider.fits(form) }
  }

  all_forms().all(form => wider.fits(form) or not @fits(form))
}

// Narrows one part of the sign, so that it still fits one form and no longer fits another.
pub fn Sign.telling_apart(self, taken: Form, left: Form) -> Sign {
  proved require @fits(taken) and taken != left
  claim result.fits(taken) and not result.fits(left) and result.is_within(self)

  if taken.color != left.color { return Sign { ..self, color: :only(taken.color) } }
  if taken.stamp != left.stamp { return Sign { ..self, stamp: :only(taken.stamp) } }
  Sign { ..self, subject: :only(taken.subject) }
}

pub fn Sign.words(self) -> Text {
  if self == Sign {} { return "Everything else" }

  colors = @color.named().map(color => color.name).join(" or ")
  stamps = @stamp.named().map(stamp => stamp.label).join(" or ")
  subjects = @subject.named().map(subject => subject.label).join(" or ")

  var words = if colors.is_empty() { "Anything" } else { "{capitalized(colors)} forms" }
  if not stamps.is_empty() { words += " stamped {stamps}" }
  if not subjects.is_empty() { words += " about {subjects}" }
  words
}

fn capitalized(words: Str) -> Text { words[..1].upper_ascii() + words[1..] }
