import ./day
import ./desk { Desk }
import ./lobby { Lobby }
import ./tower { Tower }

view Page() {
  <main class="light">
    <header><h1>"The Ministry of Directions"</h1></header>
    <Desk/>
    <Tower directory={day.game.directory} architect={day.architect}/>
    <Lobby/>
  </main>
}
