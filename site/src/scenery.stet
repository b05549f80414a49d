// The parts of a hole's picture, which the large green and the miniatures share.
import ./drawing { drawn, moved_to, open_ground, shrubs, trail }
import ./green { Point }
import ./shot { Hole, Shot, cup_radius }
import ./swing { SwingNumber }

// `picture` is a number that no other picture on the page has, which names this one's mask.
pub view Ground(hole: Hole, picture: Int) {
  live outline = open_ground(hole.green)

  for i, shrub in shrubs(hole.green) key i {
    <g
      class="shrub"
      transform="translate({shrub.x} {shrub.y}) rotate({shrub.x * 7}) scale({F64(shrub.size) / 30.0})"
    >
      <circle cx="-12" cy="8" r="20"/>
      <circle cx="14" cy="9" r="17"/>
      <circle cx="1" cy="-9" r="21"/>
    </g>
  }
  <path class="rail-shadow" d={@outline}/>
  <path class="rail" d={@outline}/>
  <path class="rail-edge" d={@outline}/>
  <mask id="turf-{picture}"><path class="turf-shape" d={@outline}/></mask>
  <g mask="url(#turf-{picture})">
    <rect class="turf" x="-20" y="-20" width="940" height="940"/>
    <path class="mowing" d="M-100 -100L1000 1000"/>
    for i, patch in hole.green.sand key i {
      <circle class="sand-lip" transform={moved_to(patch.center)} r={drawn(patch.radius) + 5.0}/>
    }
    for i, patch in hole.green.sand key i {
      <circle class="sand" transform={moved_to(patch.center)} r={drawn(patch.radius)}/>
    }
  </g>
  <rect class="tee" transform={moved_to(hole.tee)} x="-27" y="-27" width="54" height="54" rx="10"/>
  <circle class="cup" transform={moved_to(hole.cup)} r={drawn(cup_radius)}/>
}

pub view Flag(at: Point, is_solved: Bool) {
  <g class="flag" class.solved={is_solved} transform={moved_to(at)}>
    <path class="pole" d="M0 0V-88"/>
    <path class="pennant" d="M2 -88l52 17l-52 17z"/>
  </g>
}

pub view Trail(shot: Shot, number: SwingNumber) {
  <polyline class="trail swing-{number}" points={trail(shot)}/>
  <circle class="lie swing-{number}" transform={moved_to(shot.path[0].at)} r="12"/>
}

pub view Ball(at: Point) {
  <g class="ball" transform={moved_to(at)}>
    <circle class="ball-shadow" cx="3" cy="5" r="16"/>
    <circle r="16"/>
  </g>
}
