// Starting a course over, which asks first. This has the shape of going back to the best, in
// best_round.stet. It differs only in having three answers, which is one more than `dialog.confirm`
// offers, so its question draws a dialog of its own.
import icons
import widgets/dialog
import ./game
import ./round { Round }
import ./tool { Tool }
import ./words

pub type Answer = keep_round | clear_holes | start_over

// Each course has its own, so leaving a course withdraws the question about it.
pub view StartOver(number: Int) {
  var is_asking = false

  // If another tab changes what the question says, it's asked afresh.
  live stakes = (game.card.solved, game.best?.total, game.round.has_strokes())

  <Tool
    label="Start this course over"
    icon={icons.eraser}
    disabled={game.round == Round()}
    on.click={@is_asking = true}
  />
  if @is_asking {
    <Question key={@stakes} number={number} on.close={@is_asking = false}/>
  }
}

pub view Question(number: Int, on.close) {
  var answer: Answer? = none

  // The buttons only give an answer, so that app.stet can claim what each answer allows.
  fn wait_for_answer() -> Answer {
    await until @answer is not none
    @answer else panic("the wait ends only with an answer")
  }

  task carry_out {
    match await wait_for_answer() {
      :keep_round => {}
      :clear_holes => game.clear_holes()
      :start_over => game.start_over()
    }

    await on.close()
  }

  // `dialog.confirm` does this by itself, but a dialog of our own has to be told.
  task decline_on_back_or_forward {
    await Window.wait_for(["popstate"])
    @answer = :keep_round
  }

  <dialog.AlertDialog
    class="confirm"
    aria-labelledby="start-over-title"
    aria-describedby="start-over-detail"
    on.close={@answer = :keep_round}
  >
    <h2 id="start-over-title">"Start course {number} over?"</h2>
    <p id="start-over-detail">
      {words.at_stake(game.card.solved) + words.best_is_safe(game.best?.total)}
      if game.round.has_strokes() { " “Clear the holes only” keeps your three swings." }
    </p>
    <div class="confirm-buttons">
      <button autofocus on.click={@answer = :keep_round}>"Keep my round"</button>
      if game.round.has_strokes() {
        <button on.click={@answer = :clear_holes}>"Clear the holes only"</button>
      }
      <button class="danger" on.click={@answer = :start_over}>"Start over"</button>
    </div>
  </dialog.AlertDialog>
}
