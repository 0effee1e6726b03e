import ./game
import ./views/controls { Controls }
import ./views/cutter { Cutter }
import ./views/portrait { Portrait }
import ./views/stage { Stage }

view Page() {
  <div class="parlor dark">
    <header><h1>"The Tumbling Silhouette"</h1></header>
    <main>
      <div class="wall"><div class="room"><Stage/><Portrait/></div></div>
      <div class="bench">
        <Controls/>
        <Cutter/>
      </div>
    </main>
  </div>
}
