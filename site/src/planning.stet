// Chooses a new office's sign and name. The directory has the last word on whether a sign is
// permitted, so this only has to make it a good one to play with.
import random
import ./directory { Directory, Office }
import ./forms { Color, Form, Stamp, Subject }
import ./signs { Sign, Wanted }

// The sign is that of the office being relieved, with one part narrowed. An office with a single
// case gets no visitors, so that's avoided where it can be. After that, shorter signs come first.
pub fn propose_sign(directory: Directory, mishandled: Form, luck: Int) -> Sign {
  floor = directory.floor_of(mishandled)
  cases = directory.cases(floor)
  wider = directory.office_on(floor).sign

  var signs = narrower_signs(wider, mishandled).filter(sign => directory.permits(sign, mishandled))
  var dice = random.new(luck)
  dice.shuffle(edit signs)
  signs.min_by(sign => (single_case_offices(sign, cases), length(sign))) else wider
}

fn narrower_signs(sign: Sign, form: Form) -> List<Sign> {
  ways_to_ask_for(form.color, Color.all).map(color => Sign { ..sign, color })
    + ways_to_ask_for(form.stamp, Stamp.all).map(stamp => Sign { ..sign, stamp })
    + ways_to_ask_for(form.subject, Subject.all).map(subject => Sign { ..sign, subject })
}

fn ways_to_ask_for<T: Equal + Copy>(value: T, all: [T]) -> List<Wanted<T>> {
  all.map(other => if other == value { :only(value) } else { :either(value, other) })
}

fn single_case_offices(sign: Sign, cases: [Form]) -> Int {
  taken = cases.count(form => sign.fits(form))
  [taken, cases.size - taken].count(share => share == 1)
}

fn length(sign: Sign) -> Int {
  sign.color.named().size + sign.stamp.named().size + sign.subject.named().size
}

const bodies: List<Text> = [
  "Office", "Department", "Bureau", "Board", "Council", "Tribunal", "Registry", "Panel", "Annex",
  "Agency", "Chamber", "Division", "Task Force", "Archive", "Sub-Office", "Cupboard",
]

table color_word(color: Color) -> Str {
  :blue   => "Glum"
  :pink   => "Bashful"
  :yellow => "Timid"
  :green  => "Envious"
}

table stamp_word(stamp: Stamp) -> Str {
  :urgent   => "Sudden"
  :approved => "Lawful"
  :void     => "Former"
  :secret   => "Alleged"
}

table subject_word(subject: Subject) -> Str {
  :geese     => "Geese"
  :hats      => "Hats"
  :cheese    => "Cheese"
  :ghosts    => "Ghosts"
  :umbrellas => "Umbrellas"
  :moon      => "Moons"
}

// A name such as "Bureau of Alleged Geese" has a word for each part of the office's sign.
pub fn name_of(office: Office) -> Text {
  if office.id == 0 { return "General Inquiries" }

  sign = office.sign
  words = [
    sign.stamp.named().first().map(stamp_word),
    sign.color.named().first().map(color_word),
    some(sign.subject.named().first().map(subject_word) else "Affairs"),
  ]
  "{bodies[(office.id - 1) % bodies.size]} of {words.filter_map(word => word).join(" ")}"
}
