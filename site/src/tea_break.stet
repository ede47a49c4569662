// The pause screen, which also has the rules.
import widgets/dialog
import widgets/shortcuts
import ./day
import ./game { lobby_capacity }
import ./keys

pub view TeaBreak() {
  <dialog.Dialog class="tea-break" aria-label="Tea break" on.close={day.resume()}>
    <h2>"Tea break"</h2>
    <ul>
      <li>"A form belongs on the " <strong>"highest floor whose sign fits it."</strong></li>
      <li>
        "Send someone wrong and they rejoin the line, while a new office is wedged in for cases like theirs."
      </li>
      <li>
        "Word gets around about a helpful clerk, so a streak draws a crowd. Building work puts them off."
      </li>
      <li>"The day ends when more than {lobby_capacity} people are waiting."</li>
    </ul>
    <details>
      <summary>"Keys"</summary>
      <p>
        "Type a floor's number to send the visitor there. A digit waits if it begins the number of "
        "a two-digit floor that the tower has. Then type the second digit, or press Enter for the "
        "waiting digit's own floor. If the two make no floor, nobody is sent."
      </p>
      <p>
        "Backspace or Escape forgets a waiting digit. So does a tea break, picking another "
        "visitor, or sending anyone in another way."
      </p>
      <p>"When no digit waits, Enter sends the visitor to the floor that you've aimed at."</p>
      <shortcuts.Sheet commands={keys.commands}/>
    </details>
    <footer class="row">
      <button on.click={day.start_over()}>"Start over"</button>
      <button class="primary" autofocus on.click={day.resume()}>"Back to work"</button>
    </footer>
  </dialog.Dialog>
}
