// The line under the totals, which has the course's best and says whether the round is borrowed.
import ./game

pub view BestRound() {
  <div class="best-round">
    if game.best is some(best) {
      <b>"Best {best.total}"</b>
    } else {
      <span class="none">"No best yet"</span>
    }
    if game.round.is_borrowed { <span class="badge warning">"Borrowed"</span> }
  </div>
}
