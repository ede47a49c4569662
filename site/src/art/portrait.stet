// The framed picture of a finished tower. It uses no style sheet, so that it can be saved by
// itself. The origin is on the pavement, below the middle of the tower.
import ../directory { Office }
import ../game { Game, Visitor }
import ../planning
import ./building { Roof, Story, reach, roof_height, story_height }
import ./people { Person }
import ./skyline { Cloud }
import ./symbols { ink, subject_outline }

const width = 900
const left = -width / 2
const lobby_height = 100
const foreground = 170
const midnight: Literal = "#35407f"
const typeface: Literal = "Georgia, 'Liberation Serif', 'Times New Roman', serif"

fn ceiling_of(floor: Int) -> Int { -lobby_height - floor * story_height }

pub view Portrait(game: Game, architect: Int) {
  live floors = game.directory.floors()
  live top = min(ceiling_of(@floors) - roof_height - 70, -560)
  live height = foreground - @top
  live last_day = game.weekday.map(today => "{today.label} · ") else ""

  <svg
    id="portrait"
    viewBox="{left} {@top} {width} {@height}"
    role="img"
    aria-label="A portrait of your tower, which has {@floors} floors"
    font-family={typeface}
  >
    <Evening top={@top}/>
    for at, office in game.directory.offices {
      <g transform="translate(0 {ceiling_of(at + 1)})">
        <Caption office={office} floor={at + 1}/>
        if game.late_callers.any(caller => caller.office_id == office.id) {
          <PortersMark floor={at + 1}/>
        }
        <Story office={office} architect={architect}/>
      </g>
    }
    <g transform="translate(0 {ceiling_of(@floors) - roof_height})">
      <Roof top={game.directory.office_on(@floors)} architect={architect}/>
    </g>
    <Entrance/>
    <Crowd visitors={game.lobby}/>
    <g fill="none">
      <rect
        x={left + 14}
        y={@top + 14}
        width={width - 28}
        height={@height - 28}
        stroke="#8a6420"
        stroke-width="28"
      />
      <rect
        x={left + 14}
        y={@top + 14}
        width={width - 28}
        height={@height - 28}
        stroke="#e3b955"
        stroke-width="18"
      />
    </g>
    <Plaque
      breadth={if game.weekday is none { 460 } else { 560 }}
      words="{@last_day}{@floors} floors · {game.directed.with_noun("visitor", "visitors")} directed"
    />
  </svg>
}

view Evening(top: Int) {
  <linearGradient id="evening" x2="0" y2="1">
    <stop offset="0" stop-color="#a9c4e4"/>
    <stop offset="0.6" stop-color="#f5dcd0"/>
    <stop offset="1" stop-color="#fbd08e"/>
  </linearGradient>
  <rect x={left} y={top} width={width} height={-top} fill="url(#evening)"/>
  <circle cx="-290" cy="-90" r="70" fill="#fff3c9"/>
  for row in 0..(-top - 160) / 170 {
    x = if row % 2 == 0 { 170 + row * 37 % 90 } else { -400 + row * 53 % 90 }
    <Cloud x={x} y={top + 120 + row * 170}/>
  }
  for block in 0..15 {
    rise = 36 + block * 47 % 60
    <rect x={left + block * 60} y={-rise} width="54" height={rise} fill="#dcae96"/>
  }
  <rect x={left} width={width} height={foreground} fill="#a99f92"/>
}

// The captions take turns on the two sides, which leaves each one room for two lines.
fn side_of(floor: Int) -> Int {
  if floor % 2 == 0 { -1 } else { 1 }
}

view Caption(office: Office, floor: Int) {
  side = side_of(floor)
  x = side * (reach + 12)
  name = planning.name_of(office)

  <path d="M0 30H{side * reach}" stroke={ink} stroke-dasharray="2 4"/>
  <text
    class="caption"
    text-anchor={if side < 0 { "end" } else { "start" }}
    font-size="20"
    fill={ink}
  >
    if name.cut_text(" of ") is (body, some(business)) {
      <tspan x={x} y="24" font-style="italic">"{floor}. {body} of "</tspan>
      <tspan x={x} y="47">{business}</tspan>
    } else {
      <tspan x={x} y="36">"{floor}. {name}"</tspan>
    }
  </text>
}

// This hangs below a caption, in the room that the floor below leaves on that side.
view PortersMark(floor: Int) {
  <g class="porters" transform="translate({side_of(floor) * (reach + 82) - 70} 54)">
    <rect width="140" height="24" rx="12" fill={midnight}/>
    <path d={subject_outline(:moon)} transform="translate(8 4) scale(0.66)" fill="#ffe9a3"/>
    <text x="30" y="18" font-size="18" fill="#fbf5e4">"Night porter"</text>
  </g>
}

view Entrance() {
  <g stroke={ink} stroke-width="1.5" stroke-linejoin="round">
    <rect x="-140" y={-lobby_height} width="280" height={lobby_height} fill="#dccfb4"/>
    <rect x="-150" y={-lobby_height} width="300" height="12" fill="#8d8272"/>
    for x in [-124, -80, 64, 108] {
      <rect x={x} y="-88" width="16" height="88" fill="#fbf5e4"/>
    }
    <path d="M-36 0v-44a36 36 0 0 1 72 0V0z" fill="#ffe9a3"/>
  </g>
}

// Those who were still waiting spill out to both sides of the door.
view Crowd(visitors: [Visitor]) {
  for place, visitor in visitors {
    steps = (place + 1) / 2
    x = steps * (if place % 2 == 0 { 46 } else { -46 })
    <g transform="translate({x} {20 + steps * 6 + place % 3 * 5}) rotate({x / 24}) scale(0.75)">
      <Person visitor={visitor}/>
    </g>
  }
}

view Plaque(breadth: Int, words: Str) {
  <rect
    x={-breadth / 2}
    y="82"
    width={breadth}
    height="78"
    rx="6"
    fill="#e3b955"
    stroke="#8a6420"
    stroke-width="4"
  />
  <g text-anchor="middle" fill={ink}>
    <text y="116" font-size="28" font-weight="bold">"The Ministry of Directions"</text>
    <text class="inscription" y="145" font-size="21">{words}</text>
  </g>
}
