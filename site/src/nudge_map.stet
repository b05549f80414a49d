// A map of the swings close to the selected one, with how many holes each would leave solved.
import ./game
import ./nudges { Nudge, nudges }

pub view NudgeMap() {
  // This leaves out a change that's under way, since it takes too long to redo at every move.
  live cells = nudges(game.course, game.kept, game.selected)
  live most_solved = @cells.filter_map(cell => cell?.card.solved).max() else 0

  <figure
    class="nudge-map"
    class.faded={game.round != game.kept or game.round.holes_using(game.selected).is_empty()}
  >
    <figcaption>
      <b>"Fine-tune. "</b>"Each square shows how many holes that nudge would leave solved."
    </figcaption>
    <span class="axis strength">"weaker – stronger"</span>
    <div class="cells">
      for place, cell in @cells key place {
        if cell is some(nudge) {
          <Cell nudge={nudge} most_solved={@most_solved}/>
        } else {
          <span></span>
        }
      }
    </div>
    <span class="axis aim">
      <span>"↺ 5°"</span>
      if not game.route.is_holed and not game.plan.is_empty() {
        <span>"A ring solves hole {game.hole_index + 1}"</span>
      }
      <span>"5° ↻"</span>
    </span>
  </figure>
}

// These are left out of the tab order, since the sliders and the arrow keys do the same job.
view Cell(nudge: Nudge, most_solved: Int) {
  live gain = nudge.card.solved - game.kept_card.solved
  live label = "Aim {nudge.swing.aim}°, strength {nudge.swing.strength}: {nudge.card.solved} solved"

  <button
    class="plain cell"
    class.gains={@gain > 0}
    class.best={@gain > 0 and nudge.card.solved == most_solved}
    class.holds={@gain == 0 and nudge.card.solved > 0}
    class.loses={@gain < 0}
    class.sinks={not game.route.is_holed and nudge.card.routes[game.hole_index].is_holed}
    tabindex="-1"
    title={@label}
    aria-label={@label}
    aria-current={if nudge.swing == game.kept.swings.get(game.selected) { "true" }}
    on.click={game.adjust(nudge.swing)}
  >
    <span>"{nudge.card.solved}"</span>
  </button>
}
