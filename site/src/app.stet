import ./bag { Bag }
import ./grip
import ./masthead { Masthead }
import ./stage { Stage }
import ./wall { Wall }

view Page() {
  <div class="game dark" on.keydown.escape={grip.cancel()}>
    <Masthead/>
    <main>
      <Stage/>
      <Bag/>
      <Wall/>
    </main>
  </div>
}
