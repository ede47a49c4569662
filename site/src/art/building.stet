// Draws the tower a floor at a time, both for play and for its portrait.
import random
import ../directory { Office }
import ./facades { Facade, Style }
import ./symbols { ink, subject_outline }

pub const story_height = 60

// No part of a story is further than this from the middle of the tower.
pub const reach = 145

type Ornament = goose | laundry | stovepipe | slide | tree | outhouse | telescope

// `side` is 1 if the ornament is on the right, and -1 if it's on the left.
data Design {
  style: Style = :stone,
  ornament: Ornament? = none,
  stretch: F64,
  shift: F64 = 0.0,
  tilt: F64 = 0.0,
  side: F64 = 1.0,
}

// The three original floors are sober. The rest take the styles and ornaments in turn, starting
// from wherever `architect` likes, which is the day's seed.
fn design_of(office: Office, architect: Int) -> Design {
  if office.is_original() { return Design { stretch: 1.3 - 0.12 * F64(office.id) } }

  var dice = random.stream(architect, office.id)
  turn = architect + office.id
  styles = Style.all.filter(style => style != :stone)
  Design {
    style: styles[turn % styles.size],
    ornament: Ornament.all[turn % Ornament.all.size],
    stretch: 0.8 + 0.25 * dice.float(),
    shift: 60.0 * dice.float() - 30.0,
    tilt: 5.0 * dice.float() - 2.5,
    side: if dice.chance(0.5) { 1.0 } else { -1.0 },
  }
}

pub view Story(office: Office, architect: Int) {
  live design = design_of(office, architect)

  <g
    class="story"
    transform="translate({@design.shift}) rotate({@design.tilt})"
    stroke={ink}
    stroke-width="1.5"
    stroke-linejoin="round"
  >
    <g transform="scale({@design.stretch * @design.side} 1)">
      if @design.ornament is some(ornament) {
        <g transform="translate(70)"><Attachment ornament={ornament}/></g>
      }
      <Facade style={@design.style}/>
      <rect x="-76" y="55" width="152" height="6" fill="#8d8272"/>
    </g>
  </g>
}

view Attachment(ornament: Ornament) {
  match ornament {
    :goose => {
      <path d="M-6 46h42v4H-6z" fill="#b98a56"/>
      <path
        d={subject_outline(:geese)}
        transform="translate(38 13) scale(-1.4 1.4)"
        fill="white"
        stroke-width="1"
      />
    }
    :laundry => {
      <path d="M-6 14h44L-2 54" fill="none"/>
      <path d="M4 14h14v22h-5l-2-13-2 13H4z" fill="#f9a8c6"/>
      <path d="M23 14h7v11l5 3-3 5-9-5z" fill="white"/>
    }
    :stovepipe => {
      <path d="M-6 46h28V24h4l-8-7-8 7h4v14H-6z" fill="#77717f"/>
      <path d="M20 12a5 5 0 0 1 2-9 7 7 0 0 1 13 0 5 5 0 0 1 0 9z" fill="white"/>
    }
    :slide => <path d="M-6 8C24 8 10 48 38 48v8C2 56 16 17-6 17z" fill="#d8483f"/>
    :tree => {
      <path d="M-6 46q28 2 28-20" fill="none" stroke="#5b3f2e" stroke-width="5"/>
      <path d="M12 30a9 9 0 0 1-1-16 11 11 0 0 1 21 0 9 9 0 0 1-1 16z" fill="#4f9d5d"/>
    }
    :outhouse => {
      <path d="M-6 44h34L2 56" fill="none"/>
      <path d="M4 44V12H0L17 2l17 10h-4v32z" fill="#b98a56"/>
      <path d={subject_outline(:moon)} transform="translate(12 16) scale(0.45)" fill={ink}/>
    }
    :telescope => <path d="M-6 36 31 10l7 12L-3 42zm20-14 5 9" fill="#e3b955"/>
  }
}

pub const roof_height = 78

// The roof sits on the top office, and its signpost points every way at once.
pub view Roof(top: Office, architect: Int) {
  <g
    transform="translate({design_of(top, architect).shift})"
    stroke={ink}
    stroke-width="1.5"
    stroke-linejoin="round"
  >
    <path d="M0 2v40" stroke-width="2.5"/>
    <path d="M-8 4h24l6 4.5-6 4.5H-8z" fill="#d8483f"/>
    <path d="M8 16l-24-2-7 4 6 5 24 2z" fill="#8ec3f5"/>
    <path d="M-6 28l20-4 7 3-5 5-21 4z" fill="#fbe272"/>
    <path d="M-42 73a42 35 0 0 1 84 0z" fill="#63ab98"/>
    <rect x="-62" y="72" width="124" height="7" fill="#8d8272"/>
    <circle cy="57" r="11" fill="#fbf5e4"/>
    <path d="M0 49v8h-6" fill="none"/>
  </g>
}
