// The tower is its own directory: each floor has its sign beside it.
import ./art/building { Roof, Story, reach, roof_height, story_height }
import ./art/symbols { ColorSymbol, StampSymbol, SubjectSymbol }
import ./directory { Directory, Office }
import ./planning
import ./signs { Sign }

pub view Tower(directory: Directory, architect: Int) {
  <section id="tower" aria-label="Directory">
    <div class="floors" style.--floors="{directory.floors()}">
      <div class="top">
        <hgroup>
          <h2>"Directory"</h2>
          <p>"Read down. The first sign that fits wins."</p>
        </hgroup>
        <Drawing height={roof_height}>
          <Roof top={directory.office_on(directory.floors())} architect={architect}/>
        </Drawing>
      </div>
      for at, office in directory.offices.reversed() {
        <Floor office={office} floor={directory.floors() - at} architect={architect}/>
      }
    </div>
  </section>
}

view Floor(office: Office, floor: Int, architect: Int) {
  <button id="floor-{floor}" class="plain floor" aria-label="Floor {floor}: {office.sign.words()}">
    <span class="plate">
      <span class="floor-number">"{floor}"</span>
      <Symbols sign={office.sign}/>
      <span class="lettering">
        <span class="sign">{office.sign.words()}</span>
        <span class="name">{planning.name_of(office)}</span>
      </span>
    </span>
    <Drawing height={story_height}><Story office={office} architect={architect}/></Drawing>
  </button>
}

view Drawing(height: Int, children: view()) {
  <svg
    class="drawing"
    viewBox="{-reach} 0 {2 * reach} {height}"
    preserveAspectRatio="none"
    aria-hidden="true"
  >
    children()
  </svg>
}

view Symbols(sign: Sign) {
  <span class="symbols">
    <span>
      for color in sign.color.named() { <ColorSymbol color={color}/> }
    </span>
    <span class="stamps">
      for stamp in sign.stamp.named() { <StampSymbol stamp={stamp}/> }
    </span>
    <span>
      for subject in sign.subject.named() { <SubjectSymbol subject={subject}/> }
    </span>
  </span>
}
