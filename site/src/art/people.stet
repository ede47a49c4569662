// Draws the visitors. Each stands on the origin, and is about 60 wide and 120 tall.
import random
import ../forms { Form }
import ../game { Visitor }
import ./symbols { ink, paper_of, stamp_outline, subject_outline }

// The coats are drab, so that nobody mistakes one for the color of a form.
const coats: List<Literal> = ["#5c5470", "#7a5c48", "#48606b", "#77717f", "#6e4450", "#5d6348"]
const skins: List<Literal> = ["#f6d3b3", "#e8b48a", "#c98e62", "#a56c45", "#855436"]
const hairs: List<Literal> = ["#3a3038", "#6b432c", "#b5592f", "#d9d5d0", "#c9a04e"]

table Headwear | outline: Literal {
  bowler       | "M-21-8h42v-4h-7a14 15 0 0 0-28 0h-7z"
  top_hat      | "M-20-8h40v-4h-8l2-20h-28l2 20h-8z"
  bun          | "M-16-2a16 16 0 0 1 11-14 8 8 0 1 1 10 0A16 16 0 0 1 16-2Q4-4 0-10-4-4-16-2"
  bob          | "M-19 12C-24-28 24-28 19 12h-6V-7h-26v19z"
  cap          | "M-25-6h41c2-18-28-18-31-5z"
  curls        | "M-15 2a7 7 0 0 1-3-12 8 8 0 0 1 10-9 10 10 0 0 1 16 0 8 8 0 0 1 10 9 7 7 0 0 1-3 12C12-12-12-12-15 2"
}

data Looks {
  coat: Literal,
  skin: Literal,
  hair: Literal,
  headwear: Headwear,
  height: Int,
  girth: Int,
  has_glasses: Bool,
}

fn looks_of(seed: Int) -> Looks {
  var dice = random.new(seed)
  Looks {
    coat: coats[dice.below(coats.size)],
    skin: skins[dice.below(skins.size)],
    hair: hairs[dice.below(hairs.size)],
    headwear: Headwear.all[dice.below(Headwear.all.size)],
    height: 62 + dice.below(13),
    girth: 17 + dice.below(8),
    has_glasses: dice.chance(0.3),
  }
}

pub view Person(visitor: Visitor) {
  live looks = looks_of(visitor.looks)

  <g class="person" stroke={ink} stroke-width="1.5" stroke-linejoin="round" stroke-linecap="round">
    <path d="M-7-18v15h-6M8-18v15H2" fill="none" stroke-width="5"/>
    <path
      d="M{-@looks.girth} -16V{20 - @looks.height}a{@looks.girth} 20 0 0 1 {2 * @looks.girth} 0V-16z"
      fill={@looks.coat}
    />
    <g transform="translate(0 {-@looks.height - 12})">
      <Head looks={@looks} is_cross={visitor.times_misdirected > 0}/>
    </g>
    <g transform="translate(-22 -56) rotate(-5)">
      <HeldForm form={visitor.form}/>
      <circle cx="33" cy="26" r="4.5" fill={@looks.skin}/>
    </g>
  </g>
}

// A visitor as a picture by itself, for use in HTML.
pub view Figure(visitor: Visitor) {
  <svg
    viewBox="-30 -120 60 120"
    width="100%"
    height="100%"
    preserveAspectRatio="xMidYMax meet"
    aria-hidden="true"
  >
    <Person visitor={visitor}/>
  </svg>
}

view Head(looks: Looks, is_cross: Bool) {
  <circle r="16" fill={looks.skin}/>
  <path d={looks.headwear.outline} fill={looks.hair}/>
  <path d="M-8 0v1M4 0v1" stroke-width="3"/>
  if looks.has_glasses {
    for x in [-8, 4] { <circle cx={x} r="5" fill="#ffffff55" stroke-width="1"/> }
  }
  if is_cross {
    <path d="M-12-5l7 3M8-5 1-2M-7 11q5-6 10 0" fill="none"/>
    <path d="M19-17l5-6m-2 12 6-2m-13-8 1-7" stroke="#d8483f" stroke-width="2.5"/>
  } else {
    <path d="M-6 8q4 3 8 0" fill="none"/>
  }
}

view HeldForm(form: Form) {
  <rect width="32" height="42" fill={paper_of(form.color)}/>
  <g stroke="none" fill-rule="evenodd">
    <path d={stamp_outline(form.stamp)} transform="translate(9 3) scale(0.58)" fill="#a31f17"/>
    <path d={subject_outline(form.subject)} transform="translate(5 19) scale(0.85)" fill={ink}/>
  </g>
}
