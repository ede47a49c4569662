import ./day
import ./desk { Desk }
import ./game { lobby_capacity }
import ./lobby { Lobby }
import ./tower { Tower }

view Page() {
  <main class="light">
    <header><h1>"The Ministry of Directions"</h1><Tallies/></header>
    <Desk/>
    <Tower/>
    <Lobby/>
  </main>
}

view Tallies() {
  <dl class="tallies">
    <div><dt>"Directed"</dt><dd>"{day.game.directed}"</dd></div>
    <div><dt>"Floors"</dt><dd>"{day.game.directory.floors()}"</dd></div>
    <div><dt>"Waiting"</dt><dd>"{day.game.lobby.size}/{lobby_capacity}"</dd></div>
  </dl>
}
