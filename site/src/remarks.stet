// What visitors say at the desk.
import ./forms { Subject }
import ./game { Visitor }

table openers(subject: Subject) -> List<Text> {
  :geese     => ["It's about the geese. Again.", "They have formed a committee.", "I was told one goose. One.", "I'm here on behalf of a goose."]
  :hats      => ["I wish to appeal against my hat.", "My brim is over the property line.", "Is a tea cozy legally a hat?", "I've inherited nine hundred fezzes."]
  :cheese    => ["My cheddar is old enough to vote.", "I'd like a refund for the holes.", "The brie has left the premises.", "It's a zoning matter. It's a big cheese."]
  :ghosts    => ["My late uncle won't pay rent.", "I need a permit to be haunted.", "Do I count him as a dependent?", "We'd like to move the wailing to Tuesdays."]
  :umbrellas => ["I opened one indoors. I'm here to confess.", "It only rains on the inside.", "Mine was last seen over Belgium.", "I'm renewing my license to furl."]
  :moon      => ["It keeps following my car.", "Half of it is missing. Who do I tell?", "Could it be dimmed after ten?", "I believe I was promised it."]
}

const complaints: List<Text> = [
  "They sent me back down. There were builders.",
  "That was a great many stairs.",
  "They'd never heard of me up there.",
  "We meet again.",
]

pub fn remark_of(visitor: Visitor) -> Text {
  lines = if visitor.times_misdirected > 0 { complaints } else { openers(visitor.form.subject) }
  lines[visitor.looks.floor_mod(lines.size)]
}
