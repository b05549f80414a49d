import widgets/dialog
import widgets/tooltips { Tooltips }
import ./bag { Bag }
import ./game
import ./keys
import ./locker
import ./masthead { Masthead }
import ./notice { DamageNotice }
import ./stage { Stage }
import ./starting_over
import ./wall { Wall }

// Nothing is saved but rounds and bests, and those only by the two functions that keep Undo's
// history.
claim never uses Storage.set except [locker.save]
claim never uses locker.save except [game.save]
claim never uses game.save except [game.make_change, game.return_to]

// A round is started over, cleared or replaced by the best only once the player has said so, and
// nothing else gets a way round that.
claim before game.start_over() { starting_over.Question.wait_for_answer returned :start_over }
claim before game.clear_holes() { starting_over.Question.wait_for_answer returned :clear_holes }
claim before game.return_to_best() { dialog.confirm returned true }

claim never uses game.make_change except [
  game.play_swing,
  game.rewind,
  game.keep_held_swing,
  game.borrow_swing,
  game.show_designers_round,
  game.start_over,
  game.clear_holes,
  game.return_to_best,
]

view Page() {
  <div class="game dark" on.keydown={keys.press(event)} on.keyup={keys.release(event)}>
    <Masthead/>
    <DamageNotice/>
    <main>
      <Stage/>
      <Bag/>
      <Wall/>
    </main>
    <dialog.ConfirmDialog/>
    <Tooltips/>
  </div>
}
