import ./bag { Bag }
import ./stage { Stage }
import ./wall { Wall }

view Page() {
  <div class="game dark">
    <header class="masthead">
      <h1>"Three Strokes " <em>"for"</em> " Nine Holes"</h1>
    </header>
    <main>
      <Stage/>
      <Bag/>
      <Wall/>
    </main>
  </div>
}
