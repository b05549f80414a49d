// Where each swing would send the ball from where it lies.
import ./drawing { drawn, moved_to, trail }
import ./game
import ./green { Point }
import ./markers { marker_places }
import ./shot { Shot, hit }
import ./swing { SwingNumber, swing_numbers }

// The lines and the halos come first, so that none of them covers a marker or takes its clicks.
pub view Previews() {
  live shots = swing_numbers.map(
    number => (number, hit(game.hole, game.route.ball, game.round.swings.get(number)))
  )

  live places = marker_places(game.route.ball, @shots.map(((_, shot)) => spot_of(shot)))

  for (number, shot) in @shots key number {
    <polyline class="preview swing-{number}" points={trail(shot)}/>
    <Halo number={number} shot={shot} place={@places[number - 1]}/>
  }
  for (number, shot) in @shots key number {
    <Landing number={number} shot={shot} place={@places[number - 1]}/>
  }
}

fn spot_of(shot: Shot) -> Point {
  if shot.is_holed { game.hole.cup } else { shot.end }
}

// Room round a marker for a click that just misses it, which beckons if the ball would drop.
view Halo(number: SwingNumber, shot: Shot, place: Point) {
  <g transform={moved_to(place)} role="presentation" on.click={game.play_swing(number)}>
    <circle class="halo swing-{number}" class.drops={shot.is_holed} r="48"/>
  </g>
}

// The number of a swing, on the spot where it would leave the ball or on a pin that leads there.
view Landing(number: SwingNumber, shot: Shot, place: Point) {
  live spot = spot_of(shot)
  live label = place.minus(@spot)

  <g
    class="landing swing-{number}"
    transform={moved_to(@spot)}
    role="presentation"
    on.click={game.play_swing(number)}
  >
    <line class="pin" x2={drawn(@label.x)} y2={drawn(@label.y)}/>
    <circle class="marker" r="9"/>
    <g transform={moved_to(@label)}>
      <circle class="marker" r="25"/>
      <text y="11">"{number}"</text>
    </g>
  </g>
}
