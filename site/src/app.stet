import ./bag { Bag }
import ./grip
import ./stage { Stage }
import ./wall { Wall }

view Page() {
  <div class="game dark" on.keydown.escape={grip.cancel()}>
    <header class="masthead">
      <h1>"Three Strokes " <em>"for"</em> " Nine Holes"</h1>
    </header>
    <main>
      <Stage/>
      <Bag/>
      <Wall/>
    </main>
  </div>
}
