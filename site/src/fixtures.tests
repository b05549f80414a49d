// Simple holes, on which a test's answers can be worked out by hand, and ways to damage a save.
import ./course { Course }
import ./green { Green, tile_center }
import ./shot { Hole }
import ./swing { Swing, Swings }

// An empty square. The tee is at (15,000, 75,000), and the cup is 60,000 to its right.
pub fn open_hole() -> Hole {
  Hole {
    name: "Square",
    green: Green { tiles: List.filled(81, :grass) },
    tee: tile_center(1, 7),
    cup: tile_center(7, 7),
  }
}

// These go 30,000 to the right, 30,000 up and 30,000 down.
pub const square_swings = Swings {
  first: Swing { aim: 90, strength: 25 },
  second: Swing { aim: 0, strength: 25 },
  third: Swing { aim: 180, strength: 25 },
}

// Nine of the open hole, each with a par of 2.
pub fn square_course() -> Course {
  Course.checked(List.filled(9, open_hole()), square_swings, List.filled_by(9, _ => [1, 1]))
    else panic("the square swings should finish it")
}

pub type Smudge = cut_short | gap | letter | quote | bracket

// Replaces some characters of a text, or cuts it short there.
pub fn smudged(text: Str, at: Int, width: Int, smudge: Smudge) -> Text {
  rest = text[min(at + width, text.size)..]
  text[..at] + match smudge {
    :cut_short => ""
    :gap => rest
    :letter => "x{rest}"
    :quote => "\"{rest}"
    :bracket => "]{rest}"
  }
}
