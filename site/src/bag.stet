// The three swings, and the controls that adjust one of them.
import ./dial { Dial }
import ./game
import ./nudge_map { NudgeMap }
import ./swing { Swing, SwingNumber, max_strength, min_strength, swing_numbers }
import ./words

pub view Bag() {
  <section class="bag swing-{game.selected}" aria-label="Your three swings">
    <div class="choices">
      for number in swing_numbers { <Choice number={number}/> }
    </div>
    <p class="usage">{words.usage(game.round.holes_using(game.selected))}</p>
    <Dial/>
    <Sliders swing={game.selected_swing}/>
    <NudgeMap/>
  </section>
}

view Choice(number: SwingNumber) {
  <button
    class="plain choice swing-{number}"
    aria-label="Adjust swing {number}"
    aria-pressed={number == game.selected}
    on.click={game.select(number)}
  >
    <b>"Swing {number}"</b>
    <span>{words.reading(game.round.swings.get(number))}</span>
  </button>
}

view Sliders(swing: Swing) {
  // The swing that a pointer is sliding.
  var sliding: game.Target? = none

  fn grab(event: PointerEvent) {
    if event.button == 0 { @sliding = game.target }
  }

  fn slide(to: Swing) {
    if @sliding is none or @sliding == game.target { game.hold_swing(to) }
  }

  // The browser's change event doesn't come at the end of every drag.
  fn let_go(is_kept: Bool) {
    if @sliding is none { return }
    @sliding = none
    if is_kept { game.keep_held_swing() } else { game.drop_held_swing() }
  }

  <div
    class="sliders"
    role="presentation"
    on.change={game.keep_held_swing()}
    on.pointerup={let_go(true)}
    on.pointercancel={let_go(false)}
  >
    <label for="aim">"Aim"</label>
    <input
      id="aim"
      type="range"
      min="0"
      max="359"
      value={swing.aim}
      on.pointerdown={grab(event)}
      on.input={slide(Swing { ..game.selected_swing, aim: value })}
      on.keydown={step_by_arrow(event, 1, 0)}
    />
    <span class="reading">"{swing.aim}°"</span>
    <label for="strength">"Strength"</label>
    <input
      id="strength"
      type="range"
      min={min_strength}
      max={max_strength}
      value={swing.strength}
      on.pointerdown={grab(event)}
      on.input={slide(Swing { ..game.selected_swing, strength: value })}
      on.keydown={step_by_arrow(event, 0, 1)}
    />
    <span class="reading">"{swing.strength}"</span>
  </div>
}

// A slider that has the focus keeps the arrow keys for itself. Left to the browser, each repeat
// would be a change of its own, and not one that's kept when the key is let go.
fn step_by_arrow(event: KeyEvent, degrees: Int, strength: Int) {
  sign = match event.key {
    "ArrowRight" | "ArrowUp" => 1
    "ArrowLeft" | "ArrowDown" => -1
    else => return
  }

  event.stop_propagation()
  if event.alt or event.ctrl or event.meta { return }
  event.prevent_default()
  game.hold_swing(game.selected_swing.nudged(sign * degrees, sign * strength))
}
