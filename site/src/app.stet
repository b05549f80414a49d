import widgets/tooltips { Tooltips }
import ./bag { Bag }
import ./game
import ./keys
import ./locker
import ./masthead { Masthead }
import ./stage { Stage }
import ./wall { Wall }

// Nothing is saved but a round, and that only by the two functions that keep Undo's history.
claim never uses Storage.set except [locker.save]
claim never uses locker.save except [game.save]
claim never uses game.save except [game.keep, game.return_to]

view Page() {
  <div class="game dark" on.keydown={keys.press(event)} on.keyup={keys.release(event)}>
    <Masthead/>
    <main>
      <Stage/>
      <Bag/>
      <Wall/>
    </main>
    <Tooltips/>
  </div>
}
