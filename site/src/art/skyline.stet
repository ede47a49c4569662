// The town and the weather behind the tower.

pub view Skyline() {
  <svg viewBox="0 0 1600 700" preserveAspectRatio="xMidYMax slice" aria-hidden="true">
    for cloud in 0..5 {
      <g class="cloud" style.animation-delay="{-48 * cloud - 10}s">
        <Cloud x={0} y={90 + cloud * 130 % 290}/>
      </g>
    }
    for block in 0..20 {
      rise = 40 + block * 47 % 110
      <rect x={block * 80} y={700 - rise} width="74" height={rise} fill="#d9d6b9"/>
    }
  </svg>
}

pub view Cloud(x: Int, y: Int) {
  <path
    d="M{x} {y}a20 20 0 0 1 22-26 34 34 0 0 1 62-8 26 26 0 0 1 44 34z"
    fill="white"
    opacity="0.55"
  />
}
