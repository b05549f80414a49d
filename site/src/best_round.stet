// The line under the totals, which has the course's best and says whether the round is borrowed.
import widgets/dialog
import ./game
import ./locker
import ./words

pub view BestRound() {
  <div class="best-round">
    if game.best is some(best) {
      <b>"Best {best.total}"</b>
    } else {
      <span class="none">"No best yet"</span>
    }
    if game.round.is_borrowed { <span class="badge warning">"Round borrowed"</span> }
    <BackToBest key={locker.course_number} number={locker.course_number}/>
  </div>
}

// Each course has its own, so leaving a course withdraws the question about it.
view BackToBest(number: Int) {
  var is_asking = false

  // If another tab changes what the question says, it's asked afresh.
  live stakes = (game.card.solved, game.best?.total)

  <button
    class="small"
    disabled={game.best is none or game.is_at_best}
    on.click={@is_asking = true}
  >
    "Back to my best"
  </button>
  if @is_asking {
    <Question key={@stakes} number={number} on.close={@is_asking = false}/>
  }
}

// This draws nothing itself. While it's here, the page's `ConfirmDialog` shows its question.
view Question(number: Int, on.close) {
  task carry_out {
    is_sure = game.best is some(best)
      and await dialog.confirm(
        "Go back to your best of {best.total} on course {number}?",
        detail: "It replaces your present round. {words.at_stake(game.card.solved)}",
        accept: "Bring it back",
        decline: "Keep my round",
        is_destructive: true,
      )
    if is_sure { game.return_to_best() }
    await on.close()
  }
}
