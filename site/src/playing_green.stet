// The large picture of a hole: the strokes so far, and where each swing would send the ball next.
import ./drawing { moved_to, trail, view_box }
import ./game
import ./scenery { Ball, Flag, Ground, Trail }
import ./shot { hit }
import ./swing { SwingNumber, swing_numbers }

pub view PlayingGreen() {
  <div class="playing-green">
    // The ground has a picture of its own, so that it isn't painted again while the ball moves.
    <svg viewBox={view_box} aria-hidden="true"><Ground hole={game.hole} picture={0}/></svg>
    <svg class="action" viewBox={view_box} role="img" aria-label="The green">
      <g class="played">
        for stroke, shot in game.route.shots key stroke {
          <Trail shot={shot} number={game.plan[stroke]}/>
        }
      </g>
      <Flag at={game.hole.cup} is_solved={game.route.is_holed}/>
      if game.can_play {
        for number in swing_numbers { <Preview number={number}/> }
      }
      if not game.route.is_holed { <Ball at={game.route.ball}/> }
    </svg>
  </div>
}

view Preview(number: SwingNumber) {
  live shot = hit(game.hole, game.route.ball, game.round.swings.get(number))

  <g class="preview swing-{number}" class.drops={@shot.is_holed}>
    <polyline points={trail(@shot)}/>
    <g
      class="landing"
      transform={moved_to(if @shot.is_holed { game.hole.cup } else { @shot.end })}
      role="presentation"
      on.click={game.play(number)}
    >
      <circle class="halo" r="48"/>
      <circle class="marker" r="25"/>
      <text y="11">"{number}"</text>
    </g>
  </g>
}
