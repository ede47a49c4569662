// The fronts of the tower's floors. Each runs from -70 to 70 across, and from 0 down to 56.
import ./symbols { ink }

pub type Style =
  | stone
  | brick
  | temple
  | submarine
  | cottage
  | greenhouse
  | circus
  | castle
  | tram
  | shed
  | fish_tank

const lamplight: Literal = "#ffe9a3"
const glass: Literal = "#bfe6ea"
const whitewash: Literal = "#fbf5e4"

pub view Facade(style: Style) {
  match style {
    :stone => {
      <rect x="-70" width="140" height="56" fill="#dccfb4"/>
      <path d="M-70 6H70M-70 18h9m-9 12h6m-6 12h9M70 18h-9m9 12h-6m6 12h-9" opacity="0.5"/>
      for x in [-42, -14, 14, 42] {
        <path d="M{x - 8} 46V22a8 8 0 0 1 16 0v24zm8 0V14m-8 16h16" fill={lamplight}/>
      }
    }
    :brick => {
      <rect x="-70" width="140" height="56" fill="#c0614b"/>
      <path d="M-68 8H68M-60 20H68M-68 32H68M-60 44H68" stroke="#e9a48f" stroke-dasharray="11 6"/>
      for x in [-42, 0, 42] {
        <path d="M{x - 11} 13h22v30h-22zm11 0v30m-11-15h22" fill={lamplight}/>
      }
    }
    :temple => {
      <rect x="-62" width="124" height="56" fill="#6b5a78"/>
      for x in [-60, -30, 0, 30, 60] {
        <path d="M{x - 10} 9h20l-4 6v35l4 6h-20l4-6V15zm10 8v31" fill={whitewash}/>
      }
      <rect x="-72" width="144" height="9" fill={whitewash}/>
    }
    :submarine => {
      <path d="M-72 28l-13-16v32z" fill="#c0614b"/>
      <rect x="-76" width="150" height="56" rx="28" fill="#f4c542"/>
      for x in [-38, 0, 38] {
        <circle cx={x} cy="28" r="14" fill="#c98f2b"/>
        <circle cx={x} cy="28" r="9" fill={glass}/>
      }
    }
    :cottage => {
      <rect x="-70" width="140" height="56" fill={whitewash}/>
      <path
        d="M-67 3v50L-30 3v50M67 3v50L30 3v50M-67 3H67"
        fill="none"
        stroke="#5b3f2e"
        stroke-width="5"
      />
      <path d="M-16 14h32v26h-32zm16 0v26" fill={lamplight}/>
      <rect x="-20" y="39" width="40" height="8" rx="3" fill="#e0607e"/>
    }
    :greenhouse => {
      <rect x="-70" width="140" height="56" fill="#d5f0e4"/>
      for x in [-44, 2, 46] {
        <path
          d="M{x} 56q-26-14-20-30 16 6 20 22-8-28 2-40 10 14 0 40 6-18 19-19 2 16-21 27"
          fill="#4f9d5d"
        />
      }
      <path d="M-70 18H70M-24 0v56M24 0v56"/>
    }
    :circus => {
      <rect x="-70" width="140" height="56" fill={whitewash}/>
      for x in [-70, -30, 10, 50] { <rect x={x} width="20" height="56" fill="#d8483f"/> }
      <path d="M-18 56Q-2 40 0 18 2 40 18 56z" fill={ink}/>
      for x in -70..70 by 20 { <path d="M{x} 0v4a10 10 0 0 0 20 0V0z" fill="#f4c542"/> }
    }
    :castle => {
      <rect x="-62" width="124" height="56" fill="#a5a9b4"/>
      for x in [-74, 44] {
        <path d="M{x} 0h7v6h5V0h6v6h5V0h7v14l-4 5v37h-22V19l-4-5zm15 26v14" fill="#c2c5cd"/>
      }
      <path
        d="M-18 56V30a18 18 0 0 1 36 0v26zM-6 13v43M6 13v43M-18 30h36m-36 13h36"
        fill={lamplight}
      />
    }
    :tram => {
      <rect x="-72" width="144" height="46" rx="9" fill="#3f8f7a"/>
      for x in -62..62 by 26 {
        <rect x={x} y="8" width="20" height="18" rx="3" fill={lamplight}/>
      }
      <path d="M-70 33H70" stroke={whitewash} stroke-width="3"/>
      for x in [-48, -28, 28, 48] { <circle cx={x} cy="48" r="8" fill="#77717f"/> }
    }
    :shed => {
      <path d="M-68 0v56L-40 0v56L-68 0M-40 0l28 56M-40 56-12 0" fill="none" stroke-width="2.5"/>
      <path d="M-12 0h82v56h-82zm0 14h82m-82 14h82m-82 14h82" fill="#b98a56"/>
      <rect x="0" y="14" width="22" height="42" fill="#4b7fb5"/>
      <circle cx="46" cy="26" r="11" fill={lamplight}/>
    }
    :fish_tank => {
      <rect x="-70" width="140" height="56" rx="5" fill={glass}/>
      <path d="M-70 12q17-8 35 0t35 0 35 0 35 0v44H-70z" fill="#5fb0d6"/>
      <path d="M-54 34q14-14 30 0l9-8v16l-9-8q-16 14-30 0" fill="#f08a3c"/>
      <path d="M12 40h46v16h-6V45H18v11h-6zm10 0v-9h16v9" fill="#b98a56"/>
    }
  }
}
