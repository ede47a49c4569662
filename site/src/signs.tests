test "a sign is put into words" {
  expect Sign {}.words() == "Everything else"
  expect Sign { color: :only(:blue) }.words() == "Blue forms"
  expect Sign { subject: :only(:geese) }.words() == "Anything about geese"
  expect Sign { stamp: :only(:void) }.words() == "Anything stamped Void"

  fussy = Sign { color: :either(:pink, :green), stamp: :only(:secret), subject: :only(:moon) }
  expect fussy.words() == "Pink or green forms stamped Secret about the moon"
  expect all_forms().count(form => fussy.fits(form)) == 2
}

// A reader takes a part of a form to fit if the sign names it, or names nothing of its kind.
fn reads_as_allowed(words: Str, word: Str, kind: [Str]) -> Bool {
  words.contains(word) or not kind.any(other => words.contains(other))
}

test "a sign's words are enough to tell which forms it fits" (sign: Sign) {
  words = sign.words().lower_ascii()
  for form in all_forms() {
    seems_to_fit = reads_as_allowed(words, form.color.name, Color.all.map(it => it.name))
      and reads_as_allowed(words, form.stamp.name, Stamp.all.map(it => it.name))
      and reads_as_allowed(words, form.subject.name, Subject.all.map(it => it.name))
    expect sign.fits(form) == seems_to_fit
  }
}
