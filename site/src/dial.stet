// The three swings as the hands of a dial, which can be dragged by their tips.
import ./game
import ./grip { Grip }
import ./swing { SwingNumber, swing_numbers }

// The dial's units are points of strength, and its picture is this many across.
const dial_size = 232.0

fn tip(number: SwingNumber) -> (F64, F64) {
  swing = game.round.swings.get(number)
  swing.offset(F64(swing.strength))
}

pub view Dial() {
  <div class="dial">
    <svg
      viewBox="{-dial_size / 2.0} {-dial_size / 2.0} {dial_size} {dial_size}"
      role="img"
      aria-label="A dial with the three swings"
    >
      <circle class="face" r="112"/>
      for strength in [25, 50, 75, 100] { <circle class="ring" r={strength}/> }
      for aim in 0..360 by 10 {
        <path
          class="tick"
          d={if aim % 90 == 0 { "M0 -110V0" } else { "M0 -108v8" }}
          transform="rotate({aim})"
        />
      }
      for number in swing_numbers {
        (x, y) = tip(number)
        <line class="hand swing-{number}" x2={x} y2={y}/>
      }
      <circle class="hub" r="5"/>
    </svg>
    for number in swing_numbers {
      (x, y) = tip(number)
      <Grip
        number={number}
        at={(50.0 + x * 100.0 / dial_size, 50.0 + y * 100.0 / dial_size)}
        scale={100.0 / dial_size}
      >
        <span class="chip" class.selected={number == game.selected}>"{number}"</span>
      </Grip>
    }
  </div>
}
