import icons { Icon }
import ./carrying { Carried }
import ./day
import ./desk { Desk }
import ./game { lobby_capacity }
import ./lobby { Lobby }
import ./tea_break { TeaBreak }
import ./tower { Tower }

view Page() {
  <main class="light" on.pointerup={carrying.drop(event)} on.pointercancel={carrying.put_back()}>
    <header>
      <h1>"The Ministry of Directions"</h1>
      <Tallies/>
      <button class="icon" aria-label="Tea break" on.click={day.pause()}>
        <Icon name={icons.pause}/>
      </button>
    </header>
    <Desk/>
    <Tower/>
    <Lobby/>
    <Carried/>
    if day.is_paused { <TeaBreak/> }
  </main>
}

view Tallies() {
  <dl class="tallies">
    <div><dt>"Directed"</dt><dd>"{day.game.directed}"</dd></div>
    <div><dt>"Floors"</dt><dd>"{day.game.directory.floors()}"</dd></div>
    <div><dt>"Waiting"</dt><dd>"{day.game.lobby.size}/{lobby_capacity}"</dd></div>
  </dl>
}
