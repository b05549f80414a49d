// Where a rolling ball is at each moment. This is only for show, and decides nothing.
import ./green { Point }
import ./route { Route }
import ./shot { Shot, Waypoint }

// Under steady friction, the time left to roll is this times the square root of the energy left.
const pace = 0.11

fn seconds_left(point: Waypoint) -> F64 { pace * F64(point.energy).sqrt() }

pub fn duration(shots: [Shot]) -> F64 {
  shots.sum(shot => seconds_left(shot.path[0]) - seconds_left(shot.path[shot.path.size - 1]))
}

// The part of a route that has been rolled after this many seconds.
pub fn so_far(route: Route, seconds: F64) -> Route {
  for stroke, shot in route.shots {
    if seconds < duration(route.shots[..=stroke]) {
      rolling = part_of(shot, seconds - duration(route.shots[..stroke]))
      return Route { shots: route.shots[..stroke] + [rolling], ball: rolling.end, is_holed: false }
    }
  }

  route
}

fn part_of(shot: Shot, seconds: F64) -> Shot {
  energy = ((seconds_left(shot.path[0]) - seconds) / pace).powi(2)
  next = shot.path.find_where(point => F64(point.energy) < energy) else shot.path.size - 1
  (from, to) = (shot.path[max(next - 1, 0)], shot.path[next])
  share = (F64(from.energy) - energy) / F64(max(from.energy - to.energy, 1))
  end = Point { x: between(from.at.x, to.at.x, share), y: between(from.at.y, to.at.y, share) }
  Shot { path: shot.path[..next] + [Waypoint { ..to, at: end }], end, is_holed: false }
}

fn between(from: Int, to: Int, share: F64) -> Int {
  from + (F64(to - from) * share.clamp(0.0, 1.0)).round().to_int_clamped()
}
