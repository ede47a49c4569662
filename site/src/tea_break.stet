// The pause screen, which also has the rules.
import widgets/dialog
import widgets/shortcuts
import ./day
import ./game { lobby_capacity }
import ./haste { PageTime, time_of_pointer }
import ./keys

// These two are functions so that the claims in app.stet can name them.
fn has_anything_to_lose() -> Bool { day.has_begun }

fn demolish() { day.start_over() }

action ask_to_start_over(asked_at: PageTime) {
  skip if running

  haste.note_question(asked_at)
  if has_anything_to_lose() {
    directed = day.game.directed.with_noun("visitor", "visitors")
    is_sure = await dialog.confirm(
      "Start over?",
      detail: "You would lose {day.directory.floors()} floors and {directed} directed.",
      accept: "Demolish it",
      decline: "Keep my tower",
      is_destructive: true,
    )
    if not is_sure { return }
  }

  demolish()
  day.resume(haste.time_of_answer())
}

pub view TeaBreak() {
  live dismissal = haste.dismissal()

  <dialog.Dialog
    class="tea-break"
    aria-label="Tea break"
    on.keydown={@dismissal.note_key(event)}
    on.pointerup={@dismissal.note_release(event)}
    on.close={day.resume(@dismissal.time())}
  >
    <h2>"Tea break"</h2>
    <ul>
      <li>"A form belongs on the " <strong>"highest floor whose sign fits it."</strong></li>
      <li>
        "Send someone wrong and they rejoin the line, while a new office is wedged in for cases like theirs."
      </li>
      <li>
        "Word gets around about a helpful clerk, so a streak draws a crowd. Building work puts them off."
      </li>
      if day.is_week {
        <li>
          "A day is finished once all of its visitors have been sent right. The week ends on Friday, or when more than {lobby_capacity} people are waiting."
        </li>
      } else {
        <li>"The day ends when more than {lobby_capacity} people are waiting."</li>
      }
    </ul>
    <KeysHelp/>
    <footer class="row">
      <button on.click={ask_to_start_over(time_of_pointer(event))}>"Start over"</button>
      <button class="primary" autofocus on.click={day.resume(time_of_pointer(event))}>
        "Back to work"
      </button>
    </footer>
  </dialog.Dialog>
}

view KeysHelp() {
  <details>
    <summary>"Keys"</summary>
    <p>
      "Type a floor's number to send the visitor there. A digit waits if it begins the number of "
      "a two-digit floor that the tower has. Then type the second digit, or press Enter for the "
      "waiting digit's own floor. If the two make no floor, nobody is sent."
    </p>
    <p>
      "Backspace or Escape forgets a waiting digit. So does a tea break, picking another "
      "visitor, or sending anyone in another way."
    </p>
    <p>"When no digit waits, Enter sends the visitor to the floor that you've aimed at."</p>
    <shortcuts.Sheet commands={keys.commands}/>
  </details>
}
