// The large picture of a hole: the strokes so far, and where each swing would send the ball next.
import ./drawing { drawn, moved_to, percentages, picture_size, trail, view_box }
import ./game
import ./green { Point }
import ./grip { Grip }
import ./scenery { Ball, Flag, Ground, Trail }
import ./shot { energy_per_strength, hit, step_length }
import ./swing { SwingNumber, swing_numbers }

// How far a point of strength rolls the ball on grass, in the picture's units.
const roll_per_strength = drawn(step_length * energy_per_strength)

pub view PlayingGreen() {
  // Where the ball was when it was grabbed. It moves on if the swing is already part of this hole.
  var grabbed_at: Point? = none

  task forget_grab {
    run while not grip.is_held

    @grabbed_at = none
  }

  <div class="playing-green">
    // The ground has a picture of its own, so that it isn't painted again while the ball moves.
    <svg viewBox={view_box} aria-hidden="true"><Ground hole={game.hole} picture={0}/></svg>
    <svg class="action" viewBox={view_box} role="img" aria-label="The green">
      <g class="played">
        for stroke, shot in game.route.shots key stroke {
          <Trail shot={shot} number={game.plan[stroke]}/>
        }
      </g>
      <Flag at={game.hole.cup} is_solved={game.route.is_holed}/>
      if game.can_play {
        for number in swing_numbers { <Preview number={number}/> }
      }
      if @grabbed_at is some(from) { <Arrow from={from}/> }
      if not game.route.is_holed { <Ball at={game.route.ball}/> }
    </svg>
    if not game.route.is_holed or @grabbed_at is not none {
      <Grip
        number={game.selected}
        at={percentages(@grabbed_at else game.route.ball)}
        scale={roll_per_strength * 100.0 / picture_size}
        is_origin={true}
        on.grab={@grabbed_at = game.route.ball}
      >
        <span class="ring"></span>
      </Grip>
    }
  </div>
}

view Preview(number: SwingNumber) {
  live shot = hit(game.hole, game.route.ball, game.round.swings.get(number))

  <g class="preview swing-{number}" class.drops={@shot.is_holed}>
    <polyline points={trail(@shot)}/>
    <g
      class="landing"
      transform={moved_to(if @shot.is_holed { game.hole.cup } else { @shot.end })}
      role="presentation"
      on.click={game.play_swing(number)}
    >
      <circle class="halo" r="48"/>
      <circle class="marker" r="25"/>
      <text y="11">"{number}"</text>
    </g>
  </g>
}

// The selected swing, as it would roll if nothing were in its way.
view Arrow(from: Point) {
  live length = F64(game.selected_swing.strength) * roll_per_strength

  <g
    class="arrow swing-{game.selected}"
    transform="{moved_to(from)} rotate({game.selected_swing.aim})"
  >
    <path d="M0 0V{-@length}m-22 30l22 -30l22 30"/>
  </g>
}
