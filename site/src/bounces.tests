// Bounces that were worked out by hand, on three greens of course 1. The greens are written out, so
// that the answers hold whatever becomes of that course.
import ./green { Green, Point, Sand, tile_center, tile_size }
import ./shot { Hole, hit }
import ./swing { Aim, Swing }

fn hole_of(rows: [Text], sand: List<(Int, Int, Int)>, tee: Point, cup: Point) -> Hole {
  patches = sand.map(((x, y, radius)) => Sand { center: Point { x, y }, radius })
  Hole { name: "", green: Green { ..Green.read(rows), sand: patches }, tee, cup }
}

fn wedge() -> Hole {
  hole_of(
    [
      `..\######`,
      `...\#####`,
      `....\####`,
      `.....\###`,
      `......\##`,
      `.......\#`,
      `........\`,
      `.........`,
      `.........`,
    ],
    [(15_000, 45_000, 11_462), (19_814, 40_860, 8596)],
    tile_center(3, 2),
    Point { x: 68_079, y: 82_364 },
  )
}

fn hook() -> Hole {
  hole_of(
    [
      `###.....\`,
      `###......`,
      `###......`,
      `######...`,
      `...###...`,
      `...###...`,
      `.........`,
      `.........`,
      `\......./`,
    ],
    [
      (55_000, 65_000, 9245),
      (62_041, 63_724, 6933),
      (45_000, 85_000, 10_643),
      (39_987, 88_615, 7982),
    ],
    tile_center(1, 7),
    Point { x: 68_706, y: 53_060 },
  )
}

fn pillars() -> Hole {
  hole_of(
    [
      `.........`,
      `.........`,
      `../\.....`,
      `..\/.....`,
      `.........`,
      `...../\..`,
      `.....\/..`,
      `.........`,
      `.........`,
    ],
    [
      (55_000, 85_000, 8018),
      (49_958, 87_923, 6013),
      (75_000, 25_000, 8261),
      (79_532, 27_054, 6195),
    ],
    tile_center(7, 4),
    Point { x: 22_979, y: 63_615 },
  )
}

// A stroke of strength 30 from the tee bounces once, and stops at (x, y) hundredths of a tile.
fn expect_bounce(hole: Hole, aim: Aim, leaves_at: Aim, x: Int, y: Int) {
  shot = hit(hole, hole.tee, Swing { aim, strength: 30 })
  var aims = List<Aim>()
  for leg in 1..shot.path.size {
    (from, to) = (shot.path[leg - 1].at, shot.path[leg].at)
    along = Swing.along(F64(to.x - from.x), F64(to.y - from.y)).aim
    if aims.last() != along { aims.push(along) }
  }

  expect shot.end.is_within(tile_size / 20, Point { x: x * 100, y: y * 100 })
  expect aims == [aim, leaves_at]
}

test "a ball that meets a seam in a diagonal wall squarely comes straight back" {
  expect_bounce(wedge(), 45, 225, 238, 362)
  expect wedge().green.is_sandy(hit(wedge(), wedge().tee, Swing { aim: 45, strength: 30 }).end)
}

test "a ball that meets a diagonal wall beside a seam is mirrored" {
  (aim, leaves_at, x, y) =
    each((43, 227, 226, 359), (44, 226, 234, 359), (46, 224, 242, 366), (47, 223, 246, 370))
  expect_bounce(wedge(), aim, leaves_at, x, y)
}

test "a ball that meets a diagonal wall just short of another wall is mirrored" {
  expect_bounce(hook(), 200, 70, 288, 827)
}

test "a ball that meets a pillar near its tip doesn't go through it" {
  expect_bounce(pillars(), 200, 70, 888, 527)
}
