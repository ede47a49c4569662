// The tower is its own directory: each floor has its sign beside it.
import ./art/building { Roof, Story, reach, roof_height, story_height }
import ./art/people { Figure }
import ./art/symbols { ColorSymbol, StampSymbol, SubjectSymbol }
import ./carrying
import ./day { Trip }
import ./directory { Office }
import ./haste { PageTime, time_of_pointer }
import ./planning
import ./signs { Sign }

pub view Tower() {
  var hides_top_sign = false
  live floors = day.directory.floors()

  <section id="tower" aria-label="Directory" on.scroll={@hides_top_sign = event.top > 50.0}>
    if @hides_top_sign { <p class="more"><span>"▲ More above"</span></p> }
    <div class="floors" style.--floors="{@floors}">
      <div class="top">
        <hgroup>
          <h2>"Directory"</h2>
          <p>"Read down. The first sign that fits wins."</p>
        </hgroup>
        <Drawing height={roof_height}>
          <Roof top={day.directory.office_on(@floors)} architect={day.seed}/>
        </Drawing>
      </div>
      for at, office in day.directory.offices.reversed() {
        <Floor office={office} floor={@floors - at}/>
      }
    </div>
  </section>
}

view Floor(office: Office, floor: Int) {
  var clicked_at: PageTime? = none
  live is_by_mail = day.directory.works_by_mail(floor)
  live is_new = day.game.latest_callers().any(caller => caller.office_id == office.id)

  fn press(click: PointerEvent) {
    at = time_of_pointer(click)

    // Enter and Space come as clicks too, with a count of 0.
    if click.click_count == 0 { return day.send_by_enter_or_space(floor, at) }

    if haste.repeats_click(at, @clicked_at) { return }
    @clicked_at = at
    day.send_from_desk(floor, at)
  }

  <button
    id="floor-{floor}"
    class="plain floor"
    aria-label="Floor {floor}: {office.sign.words()}"
    aria-description={spoken_marks(@is_new, @is_by_mail)}
    class.target={carrying.target == floor}
    class.newest={day.memorandum?.opened.id == office.id}
    on.click={press(event)}
    on.keydown.enter={if event.repeat { event.prevent_default() }}
  >
    <span class="plate">
      <span class="floor-number">"{floor}"</span>
      <Symbols sign={office.sign}/>
      <span class="lettering">
        <span class="sign">{office.sign.words()}</span>
        if @is_new { <span class="mark new">"New"</span> }
        if @is_by_mail { <span class="mark by-mail">"By mail only"</span> }
        <span class="name">
          {planning.name_of(office)}
          if @is_by_mail { " (by mail only)" }
        </span>
      </span>
    </span>
    <Drawing height={story_height}><Story office={office} architect={day.seed}/></Drawing>
    if day.last_trip is some(trip) and trip.office_id == office.id {
      <Arrival key={day.game.directed + day.game.mistakes} trip={trip}/>
    }
  </button>
}

// A floor's label stands in for all that's on its plate, so a screen reader is told these apart.
table spoken_marks(is_new: Bool, is_by_mail: Bool) -> Str? {
  true  | true  => "New, by mail only"
  true  | false => "New"
  false | true  => "By mail only"
  false | false => none
}

// A timer removes this, and not its animation, so that it also shows when motion is reduced.
view Arrival(trip: Trip) {
  var has_gone_in = false

  task go_in {
    await sleep(1.2s)
    @has_gone_in = true
  }

  if @has_gone_in { return }
  <span class="trip">
    <Figure visitor={trip.visitor}/>
    <span class="answer" class.refused={not trip.was_right}>
      if trip.was_right { "Received" } else { "Not here" }
    </span>
  </span>
}

view Drawing(height: Int, children: view()) {
  <svg
    class="drawing"
    viewBox="{-reach} 0 {2 * reach} {height}"
    preserveAspectRatio="none"
    aria-hidden="true"
  >
    children()
  </svg>
}

view Symbols(sign: Sign) {
  <span class="symbols">
    <span>
      for color in sign.color.named() { <ColorSymbol color={color}/> }
    </span>
    <span class="stamps">
      for stamp in sign.stamp.named() { <StampSymbol stamp={stamp}/> }
    </span>
    <span>
      for subject in sign.subject.named() { <SubjectSymbol subject={subject}/> }
    </span>
  </span>
}
