// The line under the totals, which says whether the round is borrowed.
import ./game

pub view BestRound() {
  <div class="best-round">
    if game.round.is_borrowed { <span class="badge warning">"Borrowed"</span> }
  </div>
}
