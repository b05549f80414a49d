// The three swings that the golfer can remember.
import json { Json }

pub const min_strength = 5
pub const max_strength = 100

// A compass bearing in degrees: 0 is up the screen, and 90 is to the right.
pub type Aim = Int where 0 <= it < 360
pub type Strength = Int where min_strength <= it <= max_strength
pub type SwingNumber = Int where 1 <= it <= 3

pub const swing_numbers: List<SwingNumber> = [1, 2, 3]

pub data Swing { aim: Aim, strength: Strength }
pub Swing is Json

pub data Swings { first: Swing, second: Swing, third: Swing }
pub Swings is Json

// What a player has in hand before inventing anything.
pub const starting_swings = Swings {
  first: Swing { aim: 30, strength: 30 },
  second: Swing { aim: 150, strength: 45 },
  third: Swing { aim: 270, strength: 60 },
}

// The aim wraps round the compass, and the strength stops at its limits.
pub fn Swing.nudged(self, degrees: Int, strength: Int) -> Swing {
  Swing {
    aim: (@aim + degrees).floor_mod(360),
    strength: (@strength + strength).clamp(min_strength, max_strength),
  }
}

// The swing that points along (x, y) on the screen, where a length of 1 is one point of strength.
pub fn Swing.along(x: F64, y: F64) -> Swing {
  Swing {
    aim: x.atan2(-y).to_degrees().round().to_int_clamped(-180, 180).floor_mod(360),
    strength: x.hypot(y).round().to_int_clamped(min_strength, max_strength),
  }
}

// How far across and down the screen a line of this length goes, if it follows the aim.
pub fn Swing.offset(self, length: F64) -> (F64, F64) {
  angle = F64(@aim).to_radians()
  (length * angle.sin(), -length * angle.cos())
}

pub fn Swings.get(self, number: SwingNumber) -> Swing {
  match number {
    1 => @first
    2 => @second
    else => @third
  }
}

pub fn Swings.set(edit self, number: SwingNumber, swing: Swing) {
  claim @get(number) == swing
  claim every other: SwingNumber { other == number or @get(other) == (old self).get(other) }

  match number {
    1 => @first = swing
    2 => @second = swing
    else => @third = swing
  }
}
