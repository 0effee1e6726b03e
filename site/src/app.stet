import ./game
import ./views/portrait { Portrait }
import ./views/stage { Stage }

view Page() {
  <div class="dark">
    <header><h1>"The Tumbling Silhouette"</h1></header>
    <main>
      <div class="wall"><div class="room"><Stage/><Portrait/></div></div>
      <button class="primary" on.click={game.launch()}>"Throw"</button>
    </main>
  </div>
}
