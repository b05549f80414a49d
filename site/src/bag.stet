// The three swings, and the controls that adjust one of them.
import ./dial { Dial }
import ./game
import ./keys
import ./nudge_map { NudgeMap }
import ./swing { Swing, SwingNumber, max_strength, min_strength, swing_numbers }
import ./words

pub view Bag() {
  <section class="bag swing-{game.selected}" aria-label="Your three swings">
    <div class="choices">
      for number in swing_numbers { <Choice number={number}/> }
    </div>
    <p class="usage">{words.usage(game.round.holes_using(game.selected))}</p>
    <Dial/>
    <Sliders swing={game.selected_swing}/>
    <NudgeMap/>
  </section>
}

view Choice(number: SwingNumber) {
  <button
    class="plain choice swing-{number}"
    aria-label="Adjust swing {number}"
    aria-pressed={number == game.selected}
    on.click={game.select(number)}
  >
    <b>"Swing {number}"</b>
    <span>{words.reading(game.round.swings.get(number))}</span>
  </button>
}

view Sliders(swing: Swing) {
  // A slider that has the focus keeps the arrow keys for itself.
  <div
    class="sliders"
    role="presentation"
    on.change={game.keep_draft()}
    on.keydown={if keys.is_arrow(event) { event.stop_propagation() }}
  >
    <label for="aim">"Aim"</label>
    <input
      id="aim"
      type="range"
      min="0"
      max="359"
      value={swing.aim}
      on.input={game.try_swing(Swing { ..game.selected_swing, aim: value })}
    />
    <span class="reading">"{swing.aim}°"</span>
    <label for="strength">"Strength"</label>
    <input
      id="strength"
      type="range"
      min={min_strength}
      max={max_strength}
      value={swing.strength}
      on.input={game.try_swing(Swing { ..game.selected_swing, strength: value })}
    />
    <span class="reading">"{swing.strength}"</span>
  </div>
}
