// The forms that visitors carry.

pub type Color = blue | pink | yellow | green

pub table Stamp | label: Str {
  urgent        | "Urgent"
  approved      | "Approved"
  void          | "Void"
  secret        | "Secret"
}

pub table Subject | label: Str {
  geese           | "geese"
  hats            | "hats"
  cheese          | "cheese"
  ghosts          | "ghosts"
  umbrellas       | "umbrellas"
  moon            | "the moon"
}

pub data Form { color: Color, stamp: Stamp, subject: Subject }

pub fn all_forms() -> List<Form> {
  claim every form: Form { result.has(form) }

  Color.all.flat_map(color => {
    Stamp.all.flat_map(stamp => Subject.all.map(subject => Form { color, stamp, subject }))
  })
}

pub fn Form.words(self) -> Text {
  "a {@color.name} form stamped {@stamp.label} about {@subject.label}"
}

expect all_forms().size == 96 and Set.of(all_forms()).size == 96

expect Form { color: :pink, stamp: :void, subject: :moon }.words()
  == "a pink form stamped Void about the moon"
