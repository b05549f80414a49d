import ./bag { Bag }
import ./keys
import ./masthead { Masthead }
import ./stage { Stage }
import ./wall { Wall }

view Page() {
  <div class="game dark" on.keydown={keys.press(event)} on.keyup={keys.release(event)}>
    <Masthead/>
    <main>
      <Stage/>
      <Bag/>
      <Wall/>
    </main>
  </div>
}
