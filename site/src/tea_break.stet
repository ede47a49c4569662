// The pause screen, which also has the rules.
import browser
import widgets/dialog
import widgets/shortcuts
import ./day
import ./game { lobby_capacity }
import ./haste { time_of }
import ./keys

// These two are functions so that the claims in app.stet can name them.
fn has_anything_to_lose() -> Bool { day.has_begun }

fn demolish() { day.start_over() }

// dialog.confirm doesn't say when it was answered, but the window hears the click, even a key's.
var latest_click = 0.0

task time_clicks {
  window.on_click(click => @latest_click = click.time_stamp, capture: true)
}

action ask_to_start_over(asked_at: F64) {
  skip if running

  // Only in a page test does the window have another clock, and there no press is late.
  shares_clock = asked_at == @latest_click

  if has_anything_to_lose() {
    directed = day.game.directed.with_noun("visitor", "visitors")
    is_sure = await dialog.confirm(
      "Start over?",
      detail: "You would lose {day.directory.floors()} floors and {directed} directed.",
      accept: "Demolish it",
      decline: "Keep my tower",
      is_destructive: true,
    )
    if not is_sure { return }
  }

  demolish()
  day.resume(time_of(if shares_clock { @latest_click } else { window.performance.now() }))
}

pub view TeaBreak() {
  // Escape or a click outside closes the dialog. So does a phone's Back button, with no press.
  var closed_at: F64? = none

  <dialog.Dialog
    class="tea-break"
    aria-label="Tea break"
    on.keydown={if event.key == "Escape" { @closed_at = event.time_stamp }}
    on.pointerup={if event.target_is_self { @closed_at = event.time_stamp }}
    on.close={day.resume(time_of(@closed_at else window.performance.now()))}
  >
    <h2>"Tea break"</h2>
    <ul>
      <li>"A form belongs on the " <strong>"highest floor whose sign fits it."</strong></li>
      <li>
        "Send someone wrong and they rejoin the line, while a new office is wedged in for cases like theirs."
      </li>
      <li>
        "Word gets around about a helpful clerk, so a streak draws a crowd. Building work puts them off."
      </li>
      if day.is_week {
        <li>
          "A day is finished once all of its visitors have been sent right. The week ends on Friday, or when more than {lobby_capacity} people are waiting."
        </li>
      } else {
        <li>"The day ends when more than {lobby_capacity} people are waiting."</li>
      }
    </ul>
    <KeysHelp/>
    <footer class="row">
      <button on.click={ask_to_start_over(event.time_stamp)}>"Start over"</button>
      <button class="primary" autofocus on.click={day.resume(time_of(event.time_stamp))}>
        "Back to work"
      </button>
    </footer>
  </dialog.Dialog>
}

view KeysHelp() {
  <details>
    <summary>"Keys"</summary>
    <p>
      "Type a floor's number to send the visitor there. A digit waits if it begins the number of "
      "a two-digit floor that the tower has. Then type the second digit, or press Enter for the "
      "waiting digit's own floor. If the two make no floor, nobody is sent."
    </p>
    <p>
      "Backspace or Escape forgets a waiting digit. So does a tea break, picking another "
      "visitor, or sending anyone in another way."
    </p>
    <p>"When no digit waits, Enter sends the visitor to the floor that you've aimed at."</p>
    <shortcuts.Sheet commands={keys.commands}/>
  </details>
}
