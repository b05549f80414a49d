// Where each swing would send the ball from where it lies.
import ./drawing { drawn, moved_to, trail }
import ./game
import ./green { Point, green_size }
import ./shot { Shot, hit }
import ./swing { SwingNumber, swing_numbers }

// A marker any nearer to the ball than this would be under its grip.
const crowding_distance = 6500

// All the lines come first, so that none of them crosses another swing's marker.
pub view Previews() {
  live shots = swing_numbers.map(
    number => (number, hit(game.hole, game.route.ball, game.round.swings.get(number)))
  )

  for (number, shot) in @shots key number {
    <polyline class="preview swing-{number}" points={trail(shot)}/>
  }
  for (number, shot) in @shots key number { <Landing number={number} shot={shot}/> }
}

// The number of a swing, on the spot where it would leave the ball. One that the ball would hide
// stands on a pin instead.
view Landing(number: SwingNumber, shot: Shot) {
  live spot = if shot.is_holed { game.hole.cup } else { shot.end }
  live label = if @spot.is_within(crowding_distance, game.route.ball) {
    pin_head(number)
  } else {
    Point { x: 0, y: 0 }
  }

  <g
    class="landing swing-{number}"
    class.drops={shot.is_holed}
    transform={moved_to(@spot)}
    role="presentation"
    on.click={game.play_swing(number)}
  >
    <line class="pin" x2={drawn(@label.x)} y2={drawn(@label.y)}/>
    <circle class="marker" r="9"/>
    <g transform={moved_to(@label)}>
      <circle class="halo" r="48"/>
      <circle class="marker" r="25"/>
      <text y="11">"{number}"</text>
    </g>
  </g>
}

// Pins lean toward the middle of the picture, and each at its own angle.
fn pin_head(number: SwingNumber) -> Point {
  is_high = game.route.ball.y < green_size / 2
  Point { x: (2 - number) * 6000, y: if is_high { 9000 } else { -9000 } }
}
