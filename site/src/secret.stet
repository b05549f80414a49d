// The designer's swings, for a player who's stuck or curious.
import widgets/dialog
import ./game
import ./swing { SwingNumber, swing_numbers }
import ./words

pub view Secret() {
  var is_open = false

  <button class="link" on.click={@is_open = true}>
    if game.card.is_complete() {
      "See the designer's swings"
    } else {
      "Stuck? Borrow the designer's swings"
    }
  </button>
  if @is_open {
    <dialog.Dialog aria-label="The designer's swings" on.close={@is_open = false}>
      <div class="stack">
        <h2>"The designer's swings"</h2>
        <p>
          "This course was built around three swings that finish it in {game.course.total_par()} strokes. You can take them one at a time, in place of your own. Undo gives yours back, until you reload or close this tab."
        </p>
        <p class="caution">
          "Borrowing marks your round, and a borrowed round can't be your best."
        </p>
        // Someone who has finished can compare, without giving up their own round.
        if game.card.is_complete() {
          <div class="loans">
            for number in swing_numbers {
              <b class="swing-{number}">{words.reading(game.course.designer_swings.get(number))}</b>
            }
          </div>
        }
        <div class="loans">
          for number in swing_numbers { <Loan number={number} on.borrow={@is_open = false}/> }
        </div>
        <div class="row">
          <button
            class="whole"
            on.click={
              game.show_designers_round()
              @is_open = false
            }
          >
            "Show the whole solution"
          </button>
          <button class="primary end" autofocus on.click={@is_open = false}>"Keep mine"</button>
        </div>
      </div>
    </dialog.Dialog>
  }
}

view Loan(number: SwingNumber, on.borrow) {
  live swing = game.course.designer_swings.get(number)
  live is_in_hand = game.round.swings.get(number) == @swing

  <button
    class="swing-{number}"
    disabled={@is_in_hand}
    on.click={
      game.borrow_swing(number)
      on.borrow()
    }
  >
    if @is_in_hand { "You have swing {number}" } else { "Borrow swing {number}" }
  </button>
}
