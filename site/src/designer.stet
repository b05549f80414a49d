// Designs a course backwards. It picks three swings, plays them on a green that has no cup yet,
// and cuts the cup wherever the ball comes to rest.
//
// Saved rounds name their course by its number alone, so a change to what a number gives would
// break everyone's solutions.
import random { Rng }
import ./course { Course, CourseNumber }
import ./green { Green, Point, Sand, tile_center, tile_size, tiles_across }
import ./layouts { Layout, layouts }
import ./route { Plan, Route, replay }
import ./search { shortest_plan }
import ./shot { Hole, cup_radius }
import ./swing { Swing, Swings, starting_swings, swing_numbers }

const pars = [2, 2, 3, 3, 3, 4, 3, 4, 4]
const tries_per_layout = 300
const min_hole_length = 4 * tile_size
const tee_and_cup_clearance = cup_radius + 1600

// Where the cup is while the designer tries a plan, so that the ball can't fall into it.
const nowhere = Point { x: -tile_size, y: -tile_size }

pub fn design(number: CourseNumber) -> Course {
  var rng = random.new(number)
  loop {
    if try_course(edit rng) is some(course) { return course }
  }
}

fn try_course(edit rng: Rng) -> Course? {
  swings = pick_swings(edit rng)
  var unused = copy layouts
  rng.shuffle(edit unused)

  var holes = List<Hole>(), plans = List<Plan>()
  while holes.size < pars.size {
    layout = try unused.pop()
    (hole, plan) = design_hole(edit rng, layout, swings, pars[holes.size]) else continue
    holes.push(hole)
    plans.push(plan)
  }

  if not swing_numbers.all(number => plans.any(plan => plan.has(number))) { return none }
  Course.checked(holes, swings, plans)
}

// A short, a middling and a long swing, which point well away from each other.
fn pick_swings(edit rng: Rng) -> Swings {
  var strengths = [rng.between(20, 32), rng.between(38, 54), rng.between(60, 80)]
  rng.shuffle(edit strengths)
  aim = rng.below(360)
  Swings {
    first: Swing { aim, strength: strengths[0] },
    second: Swing { aim: (aim + rng.between(90, 150)) % 360, strength: strengths[1] },
    third: Swing { aim: (aim + rng.between(210, 270)) % 360, strength: strengths[2] },
  }
}

fn design_hole(edit rng: Rng, layout: Layout, swings: Swings, par: Int) -> (Hole, Plan)? {
  var green = layout.green(rng.below(4), rng.below(2) == 0)
  for _ in 0..tries_per_layout {
    green.sand = dig_bunkers(edit rng, green, if par < 3 { 1 } else { 2 })
    tee = pick_grass(edit rng, green)
    var plan: Plan = []
    for _ in 0..par { plan.push(rng.between(1, 3)) }
    if plan.all(number => number == plan[0]) { continue }

    var hole = Hole { name: layout.name, green, tee, cup: nowhere }
    route = replay(hole, swings, plan)
    if par > 2 and not goes_through_sand(route, green) { continue }
    hole.cup = route.ball
    if is_well_placed(hole) and is_worth_its_par(hole, swings, plan) { return (hole, plan) }
  }

  none
}

// Each bunker is a patch of sand, with a smaller one that overlaps it.
fn dig_bunkers(edit rng: Rng, green: Green, count: Int) -> List<Sand> {
  var sand = List<Sand>()
  for _ in 0..count {
    center = pick_grass(edit rng, green)
    radius = rng.between(8000, 11_500)
    (across, down) = (rng.between(4000, 7500), rng.between(-7500, 7500))
    lobe = center.plus(Point { x: if rng.below(2) == 0 { across } else { -across }, y: down })
    sand.push(Sand { center, radius })
    if green.is_open(lobe) { sand.push(Sand { center: lobe, radius: radius * 3 / 4 }) }
  }

  sand
}

fn pick_grass(edit rng: Rng, green: Green) -> Point {
  loop {
    point = tile_center(rng.below(tiles_across), rng.below(tiles_across))
    if green.tile_at(point) == :grass { return point }
  }
}

fn goes_through_sand(route: Route, green: Green) -> Bool {
  route.shots.any(shot => shot.path.any(point => green.is_sandy(point.at)))
}

fn is_well_placed(hole: Hole) -> Bool {
  not hole.cup.is_within(min_hole_length, hole.tee)
    and is_in_the_clear(hole.green, hole.tee)
    and is_in_the_clear(hole.green, hole.cup)
}

fn is_in_the_clear(green: Green, point: Point) -> Bool {
  reach = [1 - tee_and_cup_clearance, tee_and_cup_clearance - 1]
  reach.all(x => reach.all(y => green.is_open(point.plus(Point { x, y }))))
    and not green.sand.any(
      patch => point.is_within(patch.radius + tee_and_cup_clearance, patch.center)
    )
}

// The designer's swings have no shortcut, and a player who never changes a swing can't make par.
fn is_worth_its_par(hole: Hole, swings: Swings, plan: Plan) -> Bool {
  replay(hole, swings, plan).score() == plan.size
    and shortest_plan(hole, swings, hole.tee, plan.size - 1) is none
    and shortest_plan(hole, starting_swings, hole.tee, plan.size) is none
}
