// The shapes that a hole can have, as plans for `Green.read`.
import ./green { Green, tiles_across }

pub data Layout { name: Text, rows: List<Text> }

// The green in one of its eight orientations.
pub fn Layout.green(self, quarter_turns: Int, is_mirrored: Bool) -> Green {
  var rows = if is_mirrored { @rows.reversed() } else { @rows }
  for _ in 0..quarter_turns { rows = turned_clockwise(rows) }
  Green.read(rows)
}

fn turned_clockwise(rows: [Text]) -> List<Text> {
  List.filled_by(tiles_across, column => rows.reversed().map(row => "{Char(row[column])}").join(""))
}

pub const layouts: List<Layout> = [
  Layout {
    name: "The Lawn",
    rows: [
      `#########`,
      `/.......\`,
      `.........`,
      `.........`,
      `.........`,
      `.........`,
      `.........`,
      `\......./`,
      `#########`,
    ],
  },
  Layout {
    name: "The Dogleg",
    rows: [
      `/........`,
      `.........`,
      `.........`,
      `.........`,
      `..../####`,
      `....#####`,
      `....#####`,
      `....#####`,
      `....#####`,
    ],
  },
  Layout {
    name: "The Horseshoe",
    rows: [
      `#/.....\#`,
      `/.......\`,
      `.........`,
      `.../#\...`,
      `...###...`,
      `...###...`,
      `...###...`,
      `...###...`,
      `...###...`,
    ],
  },
  Layout {
    name: "The Island",
    rows: [
      `/.......\`,
      `.........`,
      `.........`,
      `.../#\...`,
      `...###...`,
      `...\#/...`,
      `.........`,
      `.........`,
      `\......./`,
    ],
  },
  Layout {
    name: "The Zigzag",
    rows: [
      `####/....`,
      `####.....`,
      `####.....`,
      `/........`,
      `.........`,
      `......../`,
      `.....####`,
      `.....####`,
      `..../####`,
    ],
  },
  Layout {
    name: "The Crossroads",
    rows: [
      `###...###`,
      `###...###`,
      `##/...\##`,
      `.........`,
      `.........`,
      `.........`,
      `##\.../##`,
      `###...###`,
      `###...###`,
    ],
  },
  Layout {
    name: "The Hourglass",
    rows: [
      `.........`,
      `.........`,
      `\......./`,
      `#\...../#`,
      `##.....##`,
      `#/.....\#`,
      `/.......\`,
      `.........`,
      `.........`,
    ],
  },
  Layout {
    name: "The Gate",
    rows: [
      `/.......\`,
      `.........`,
      `.........`,
      `.........`,
      `###...###`,
      `.........`,
      `.........`,
      `.........`,
      `\......./`,
    ],
  },
  Layout {
    name: "The Sash",
    rows: [
      `#####/...`,
      `####/....`,
      `###/.....`,
      `##/...../`,
      `#/...../#`,
      `/...../##`,
      `...../###`,
      `..../####`,
      `.../#####`,
    ],
  },
  Layout {
    name: "The Pillars",
    rows: [
      `.........`,
      `.........`,
      `../\.....`,
      `..\/.....`,
      `.........`,
      `...../\..`,
      `.....\/..`,
      `.........`,
      `.........`,
    ],
  },
  Layout {
    name: "The Hook",
    rows: [
      `/.......\`,
      `.........`,
      `.........`,
      `...###...`,
      `...###...`,
      `...######`,
      `......###`,
      `......###`,
      `\.....###`,
    ],
  },
  Layout {
    name: "The Hammer",
    rows: [
      `.........`,
      `.........`,
      `.........`,
      `\......./`,
      `###...###`,
      `###...###`,
      `###...###`,
      `###...###`,
      `###...###`,
    ],
  },
  Layout {
    name: "The Wedge",
    rows: [
      `######/..`,
      `#####/...`,
      `####/....`,
      `###/.....`,
      `##/......`,
      `#/.......`,
      `/........`,
      `.........`,
      `.........`,
    ],
  },
  Layout {
    name: "The Hairpin",
    rows: [
      `/.......\`,
      `.........`,
      `.........`,
      `....#....`,
      `....#....`,
      `....#....`,
      `....#....`,
      `....#....`,
      `....#....`,
    ],
  },
]
