// The directory says which floor each form belongs to: the highest one whose sign fits it.
//
// A new office is wedged in just above the one that it relieves, and has a narrower sign. So it
// can't take anything from the floors above it, which come first, or from those below, whose forms
// never fitted the wider sign.
import json { Json }
import ./forms { Form, all_forms }
import ./signs { Sign }

// Floors are renumbered as the tower grows. An office keeps its id, which is its place in the order
// that they were built.
pub data Office { key id: Size, sign: Sign }

// The offices are in order from the ground up, and the first is on floor 1.
pub type Directory { pub readonly offices: List<Office> }
  claim @offices.size >= 1 and @offices[0].sign == Sign {}
  // No two offices share an id, and the next one's is free.
  // allow(slow-guard): a tower has at most 96 floors, and is read only from the player's own save.
  claim every upper in 0..@offices.size {
    every lower in 0..upper { @offices[lower].id != @offices[upper].id }
  }
  claim every office in @offices { office.id < @offices.size }

pub Directory is Json

const first_offices: List<Office> = [
  Office { id: 0, sign: Sign {} },
  Office { id: 1, sign: Sign { color: :only(:blue) } },
  Office { id: 2, sign: Sign { subject: :only(:geese) } },
]

pub fn Office.is_original(self) -> Bool { @id < first_offices.size }

pub fn Directory.new() -> Directory {
  claim every form: Form {
    result.floor_of(form)
      == (if form.subject == :geese { 3 } else if form.color == :blue { 2 } else { 1 })
  }

  Directory { offices: first_offices }
}

pub fn Directory.floors(self) -> Size { @offices.size }

pub fn Directory.office_on(self, floor: Int) -> Office { @offices[floor - 1] }

pub fn Directory.floor_with_id(self, id: Size) -> Int? {
  claim every at, office in @offices { (result == at + 1) == (office.id == id) }

  (try @offices.find_where(office => office.id == id)) + 1
}

// This is the rule that the player is given.
spec fn Directory.belongs(self, form: Form, floor: Int) -> Bool {
  1 <= floor <= @offices.size
    and @offices[floor - 1].sign.fits(form)
    and every above in floor..@offices.size { not @offices[above].sign.fits(form) }
}

pub fn Directory.floor_of(self, form: Form) -> Int {
  // Every possible form belongs to exactly one floor.
  claim never panics
  claim @belongs(form, result)
  claim every floor: Int {
    if @belongs(form, floor) { floor == result }
  }

  highest = @offices.find_last_where(office => office.sign.fits(form))
    else panic("floor 1 takes everything")
  highest + 1
}

pub fn Directory.cases(self, floor: Int) -> List<Form> {
  claim every form: Form { result.has(form) == (@floor_of(form) == floor) }

  all_forms().filter(form => @floor_of(form) == floor)
}

// Another form that goes to the same office, if there is one.
fn Directory.neighbor_of(self, form: Form) -> Form? {
  @cases(@floor_of(form)).first_where(other => other != form)
}

// An office with a single case has no proper share to give away.
pub fn Directory.can_divide(self, form: Form) -> Bool {
  claim result == any other: Form { other != form and @floor_of(other) == @floor_of(form) }

  @neighbor_of(form) is not none
}

// A form with an office to itself couldn't be mishandled without breaking the rule about proper
// shares. So it goes by mail, and nobody brings it to the desk.
pub fn Directory.goes_by_mail(self, form: Form) -> Bool { not @can_divide(form) }

// The same rule, asked of an office.
pub fn Directory.works_by_mail(self, floor: Int) -> Bool {
  claim every form: Form {
    if @floor_of(form) == floor { result == @goes_by_mail(form) }
  }

  cases = @cases(floor)
  cases.all(form => form == cases[0])
}

pub fn Directory.is_complete(self) -> Bool {
  claim result == every form: Form { not @can_divide(form) }

  all_forms().all(form => @goes_by_mail(form))
}

// Whether an office with this sign would take the form and leave something of its old office's.
pub fn Directory.permits(self, sign: Sign, form: Form) -> Bool {
  floor = @floor_of(form)
  sign.fits(form)
    and sign.is_within(@office_on(floor).sign)
    and @cases(floor).any(other => not sign.fits(other))
}

// Opens an office for a form that was mishandled, and returns its floor. It gets the sign that was
// proposed if that's permitted, and otherwise one that is.
pub fn Directory.open_office(edit self, mishandled: Form, proposed: Sign) -> Int {
  proved require @can_divide(mishandled)
  claim @grew_from(old self, mishandled)
  claim result == @floor_of(mishandled)

  floor = @floor_of(mishandled)
  sign = if @permits(proposed, mishandled) { proposed } else { @plain_sign_for(mishandled) }
  spec kept = @cases(floor).first_where(form => not sign.fits(form)) else mishandled
  prove @floor_of(kept) == floor and not sign.fits(kept)
  @offices.insert(floor, Office { id: @offices.size, sign })
  prove @floor_of(kept) == floor
  floor + 1
}

// What must come of a mistake.
pub spec fn Directory.grew_from(self, earlier: Directory, mishandled: Form) -> Bool {
  relieved = earlier.floor_of(mishandled)

  @floors() == earlier.floors() + 1
    // The old offices are all still there, and those above the new one have moved up a floor.
    and (every at in 0..relieved { @offices[at] == earlier.offices[at] })
    and (every at in relieved..earlier.floors() { @offices[at + 1] == earlier.offices[at] })
    // The new office takes the mishandled form, and the old one keeps at least one of its cases.
    and @floor_of(mishandled) == relieved + 1
    and (any kept: Form {
      earlier.floor_of(kept) == relieved and @floor_of(kept) == relieved
    })
    // No other office gains or loses a case.
    and (every form: Form {
      follows_its_office(earlier.floor_of(form), @floor_of(form), relieved)
    })
}

spec fn follows_its_office(was: Int, now: Int, relieved: Int) -> Bool {
  if was < relieved {
    now == was
  } else if was > relieved {
    now == was + 1
  } else {
    now == was or now == was + 1
  }
}

fn Directory.plain_sign_for(self, form: Form) -> Sign {
  proved require @can_divide(form)
  claim @permits(result, form)

  neighbor = @neighbor_of(form) else panic("the office can be divided")
  @office_on(@floor_of(form)).sign.telling_apart(form, neighbor)
}

// Whether a directory that was read from a save could have grown from the first one. An office
// never gains a case, so if none is idle now, each took a proper share when it opened.
pub fn Directory.grew_by_the_rules(self) -> Bool {
  for at, office in @offices {
    if office.id < first_offices.size { continue }
    relieved = @offices[..at].last_where(below => below.id < office.id) else return false
    if not office.sign.is_within(relieved.sign) { return false }
  }

  @offices.filter(office => office.id < first_offices.size) == first_offices
    and Set.of(all_forms().map(form => @floor_of(form))).size == @floors()
}

// Whether this office was added to the first three, and took the form when it opened.
pub fn Directory.could_have_opened_for(self, id: Size, form: Form) -> Bool {
  id >= first_offices.size
    and @offices.last_where(office => office.id <= id and office.sign.fits(form))?.id == id
}
