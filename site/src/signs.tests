test "a sign is put into words" {
  expect Sign {}.words() == "Everything else"
  expect Sign { color: :only(:blue) }.words() == "Blue forms"
  expect Sign { subject: :only(:geese) }.words() == "Anything about geese"
  expect Sign { stamp: :only(:void) }.words() == "Anything stamped Void"

  fussy = Sign { color: :either(:pink, :green), stamp: :only(:secret), subject: :only(:moon) }
  expect fussy.words() == "Pink or green forms stamped Secret about the moon"
  expect all_forms().count(form => fussy.fits(form)) == 2
}

fn every_way_to_ask<T: Copy>(values: [T]) -> List<Wanted<T>> {
  var ways: List<Wanted<T>> = [:whatever]
  for one in values {
    ways.push(:only(one))
    for other in values { ways.push(:either(one, other)) }
  }

  ways
}

// These include signs that the planners wouldn't propose today.
pub fn all_signs() -> List<Sign> {
  every_way_to_ask(Color.all).flat_map(color => {
    every_way_to_ask(Stamp.all).flat_map(stamp => {
      every_way_to_ask(Subject.all).map(subject => Sign { color, stamp, subject })
    })
  })
}

expect Set.of(all_signs()).size == 21 * 21 * 43

// The words of one kind that a reader takes a sign to allow: one that it names, two that it joins
// with "or", or all of them if it names none.
fn read_as_allowed(words: Str, kind: [Text]) -> List<Text> {
  named = kind.filter(word => words.contains(word))
  if named is [one, other] {
    expect words.contains("{one} or {other}") or words.contains("{other} or {one}")
  }

  if named.is_empty() { kind } else { named }
}

test "every possible sign's words are enough to tell which forms it fits" {
  set_time_limit(120s)

  // These are the words that are printed on the form.
  all_colors = Color.all.map(color => color.name.lower_ascii())
  all_stamps = Stamp.all.map(stamp => stamp.label.lower_ascii())
  all_subjects = Subject.all.map(subject => subject.label.lower_ascii())
  forms = all_forms()
  for sign in all_signs() {
    words = sign.words().lower_ascii()
    colors = read_as_allowed(words, all_colors)
    stamps = read_as_allowed(words, all_stamps)
    subjects = read_as_allowed(words, all_subjects)
    for form in forms {
      seems_to_fit = colors.has(all_colors[Int(form.color)])
        and stamps.has(all_stamps[Int(form.stamp)])
        and subjects.has(all_subjects[Int(form.subject)])
      expect sign.fits(form) == seems_to_fit
    }
  }
}
