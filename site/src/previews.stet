// Where each swing would send the ball from where it lies.
import ./drawing { drawn, margin, moved_to, trail }
import ./game
import ./green { Point }
import ./markers { marker_places, marker_radius }
import ./shot { Shot, hit }
import ./swing { SwingNumber, swing_numbers }

// The lines and the halos come first, so that none of them covers a marker or takes its clicks.
pub view Previews() {
  live shots = swing_numbers.map(
    number => (number, hit(game.hole, game.route.ball, game.round.swings.get(number)))
  )

  live places =
    marker_places(game.route.ball, game.hole.cup, @shots.map(((_, shot)) => spot_of(shot)))

  for (number, shot) in @shots key number {
    <polyline class="preview swing-{number}" points={trail(shot)}/>
    <Halo number={number} shot={shot} places={@places}/>
    <Pin number={number} from={spot_of(shot)} to={@places[number - 1]}/>
  }
  for (number, shot) in @shots key number {
    <Landing number={number} shot={shot} place={@places[number - 1]}/>
  }
}

fn spot_of(shot: Shot) -> Point {
  if shot.is_holed { game.hole.cup } else { shot.end }
}

// Room round a marker for a click that just misses it, which beckons if the ball would drop. It
// stops halfway to the next marker, and at the picture's edge.
view Halo(number: SwingNumber, shot: Shot, places: [Point]) {
  place = places[number - 1]
  gaps = places.map(other => drawn(other.x - place.x).hypot(drawn(other.y - place.y)))
  gap_to_next = gaps.sorted()[1]  // The least gap is the marker's from itself.

  <g transform={moved_to(place)} role="presentation" on.click={game.play_swing(number)}>
    <circle
      class="halo swing-{number}"
      class.drops={shot.is_holed}
      r={min(gap_to_next / 2.0, margin)}
    />
  </g>
}

view Pin(number: SwingNumber, from: Point, to: Point) {
  <line
    class="pin swing-{number}"
    x1={drawn(from.x)}
    y1={drawn(from.y)}
    x2={drawn(to.x)}
    y2={drawn(to.y)}
  />
}

// A dot on the spot where a swing would leave the ball, and a marker with its number. The marker
// covers the dot, unless it stands on a pin.
view Landing(number: SwingNumber, shot: Shot, place: Point) {
  live spot = spot_of(shot)
  live label = place.minus(@spot)

  <g
    class="landing swing-{number}"
    transform={moved_to(@spot)}
    role="presentation"
    on.click={game.play_swing(number)}
  >
    <circle class="dot" r="9"/>
    <g transform={moved_to(@label)}>
      <circle class="marker" r={drawn(marker_radius)}/>
      <text y="11">"{number}"</text>
    </g>
  </g>
}
