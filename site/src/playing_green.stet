// The large picture of a hole: the strokes so far, and where each swing would send the ball next.
import ./drawing { drawn, moved_to, percentages, picture_size, view_box }
import ./game
import ./green { Point }
import ./grip { Grip }
import ./previews { Previews }
import ./scenery { Ball, Flag, Ground, Trail }
import ./shot { energy_per_strength, step_length }

// How far a point of strength rolls the ball on grass, in the picture's units.
const roll_per_strength = drawn(step_length * energy_per_strength)

pub view PlayingGreen() {
  // Where the ball was when it was grabbed. It moves on if the swing is already part of this hole.
  var grabbed_at: Point? = none

  task forget_grab {
    run while not grip.is_dragging

    @grabbed_at = none
  }

  <div class="playing-green">
    // The ground has a picture of its own, so that it isn't painted again while the ball moves.
    <svg viewBox={view_box} aria-hidden="true"><Ground hole={game.hole} picture={0}/></svg>
    <svg class="action" viewBox={view_box} role="img" aria-label="The green">
      <Strokes/>
      if @grabbed_at is some(from) { <Arrow from={from}/> }
    </svg>
    if not (game.route.is_holed or game.is_rolling) or @grabbed_at is not none {
      <div class="reach">
        <Grip
          number={game.selected}
          at={percentages(@grabbed_at else game.route.ball)}
          scale={roll_per_strength * 100.0 / picture_size}
          is_origin={true}
          on.grab={@grabbed_at = game.route.ball}
        >
          <span class="ring"></span>
        </Grip>
      </div>
    }
  </div>
}

view Strokes() {
  live shown = game.shown_route

  <g class="played" class.solved={@shown.is_holed}>
    for stroke, shot in @shown.shots key stroke { <Trail shot={shot} number={game.plan[stroke]}/> }
  </g>
  <Flag at={game.hole.cup} is_solved={@shown.is_holed}/>
  if game.can_play and not game.is_rolling { <Previews/> }
  if @shown.is_holed {
    <Sunk key={game.hole_index} at={game.hole.cup}/>
  } else {
    <Ball at={@shown.ball}/>
  }
}

// The ball at the bottom of the cup, with a burst of sparks as it gets there.
view Sunk(at: Point) {
  <g transform={moved_to(at)}>
    <circle class="sunk" r="11"/>
    for spark in 0..12 {
      <g transform="rotate({spark * 30})">
        <path class="spark swing-{spark % 3 + 1}" d="M0 -40v-22"/>
      </g>
    }
  </g>
}

// The selected swing, as it would roll if nothing were in its way.
view Arrow(from: Point) {
  live length = F64(game.selected_swing.strength) * roll_per_strength

  <g
    class="arrow swing-{game.selected}"
    transform="{moved_to(from)} rotate({game.selected_swing.aim})"
  >
    <path d="M0 0V{-@length}m-22 30l22 -30l22 30"/>
  </g>
}
