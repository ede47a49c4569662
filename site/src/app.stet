import ./directory { Directory }
import ./tower { Tower }

view Page() {
  <main class="light">
    <header><h1>"The Ministry of Directions"</h1></header>
    <Tower directory={Directory()} architect={0}/>
  </main>
}
