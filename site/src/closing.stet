// The end of the day or the week: the tower's portrait, and the clerk's review.
import browser
import icons { Icon }
import extra/zoomable { Zoomable }
import ./art/portrait { Portrait }
import ./day
import ./filing
import ./game { Ending }
import ./personnel

pub table headline(ending: Ending) -> Str {
  :overflowed => "The lobby has overflowed"
  :complete   => "Every form has its own office"
  :weekend    => "You made it to the weekend!"
}

table rank(directed: Int) -> Str {
  0..=9     => "Decorative Obstacle"
  10..=29   => "Junior Pointer"
  30..=59   => "Deputy Gesturer"
  60..=99   => "Principal Signpost"
  100..=149 => "Undersecretary for Upstairs"
  else      => "Minister of Directions"
}

table critique(mistakes: Int) -> Str {
  0       => "Not one mistake, so everybody came. A little building work would have put them off."
  1..=3   => "A tasteful extension. The neighbors have hardly noticed."
  4..=8   => "The architect has asked for her name to be taken off it."
  9..=15  => "It sways a little, but so does government policy."
  16..=29 => "Migrating geese now have to apply to go around."
  else    => "Inquiries about the moon can now be made in person."
}

fn save_portrait() {
  portrait = document.query_selector("#portrait") else panic("the portrait is beside this button")
  Files.download(
    File([XMLSerializer().serialize_to_string(portrait)], "ministry-of-directions.svg")
  )
}

pub view Closing(ending: Ending) {
  <div class="gallery">
    <div class="wall">
      <Zoomable label="Your tower" fills={true}>
        <Portrait game={day.game} architect={day.seed}/>
      </Zoomable>
    </div>
    <article class="review">
      <filing.Notice/>
      // The focus isn't put on a button, where a late Enter would throw the portrait away.
      <h2 tabindex="-1" autofocus>{headline(ending)}</h2>
      <p class="critique">
        if ending == :weekend and day.game.mistakes == 0 {
          "Not one mistake all week. The night porter has had to do everything himself."
        } else {
          {critique(day.game.mistakes)}
        }
      </p>
      <dl>
        <div><dt>"Visitors directed"</dt><dd>"{day.game.directed}"</dd></div>
        <div><dt>"Offices caused"</dt><dd>"{day.game.mistakes}"</dd></div>
        if day.is_week {
          <div><dt>"The night porter's offices"</dt><dd>"{day.game.late_callers.size}"</dd></div>
        }
        <div><dt>"Your rank"</dt><dd>{rank(day.game.directed)}</dd></div>
      </dl>
      if day.is_week and personnel.best_week is some(best) {
        <p class="best">
          "Your best week against the clock: {best.directed} directed, {best.mistakes.with_noun("mistake", "mistakes")}"
        </p>
      }
      if personnel.most_directed > 0 {
        <p class="best">"Your best day against the clock: {personnel.most_directed} directed"</p>
      }
      <button class="primary" on.click={day.start_over()}>
        if day.is_week { "Start a new week" } else { "Start a new day" }
      </button>
      <button on.click={save_portrait()}><Icon name={icons.download}/>"Save the portrait"</button>
    </article>
  </div>
}
