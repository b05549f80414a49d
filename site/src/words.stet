// The sentences that describe how a round is going.
import ./caddie { Hint }
import ./course { Course }
import ./route { Route, max_strokes }
import ./scorecard { Scorecard }
import ./swing { Swing, SwingNumber, Swings, starting_swings }

// `unused` is a swing that no hole depends on yet, if the player has one in hand.
pub fn advice(route: Route, par: Int, swings: Swings, unused: SwingNumber?) -> Text {
  if route.score() is some(strokes) { return verdict(strokes, par) }
  left = max_strokes - route.shots.size
  if left == 0 {
    return "That's all {max_strokes} strokes. Take one back, or adjust a swing."
  }

  if unused is some(number) {
    if swings.get(number) != starting_swings.get(number) {
      return "Play swing {number}, or drag from the ball to change it."
    }

    return "Drag from the ball to invent swing {number}, then play it."
  }

  "The dots show where each swing would go. {left.with_noun("stroke")} left."
}

pub fn hint_text(hint: Hint) -> Text {
  match hint {
    :out_of_reach => "These swings can't finish this hole in {max_strokes} strokes. Adjust one."
    :unbeatable => "These swings can't do it in fewer strokes."
    :carry_on(next, strokes) => "Play swing {next} next, and you can finish in {strokes}."
    :restart(first, strokes) => "Restart with swing {first}, and you can finish in {strokes}."
  }
}

fn verdict(strokes: Int, par: Int) -> Text {
  if strokes == 1 {
    "A hole in one!"
  } else {
    "In the cup in {strokes}: {score_name(strokes - par)}"
  }
}

table score_name(over_par: Int) -> Str {
  -2   => "an eagle!"
  -1   => "a birdie!"
  0    => "par."
  1    => "a bogey."
  2    => "a double bogey."
  else => "they all count."
}

pub fn standing(route: Route, is_lost: Bool) -> Text {
  if route.score() is some(strokes) { return "solved in {strokes}" }
  if is_lost { return "no longer solved" }
  if route.shots.is_empty() { "not played" } else { "not solved" }
}

pub fn to_par(over_par: Int) -> Text {
  if over_par == 0 { "Even" } else if over_par > 0 { "+{over_par}" } else { "−{-over_par}" }
}

pub fn news(card: Scorecard, course: Course, lost_holes: [Int], is_borrowed: Bool) -> Text {
  if not lost_holes.is_empty() {
    return "Lost {holes(lost_holes)}, with {card.solved} still solved."
  }

  if not card.is_complete() { return "Only solved holes count. Play them in any order." }
  if is_borrowed {
    return "All nine in {card.total} strokes, with borrowed swings."
  }

  over_par = card.over_par(course)
  challenge = match over_par.sign() {
    1 => "Can you get down to {course.total_par()}?"
    0 => "That matches the designer."
    else => "You beat the designer by {-over_par}."
  }

  "All nine in {card.total} strokes! {challenge}"
}

// What a player should know before their round is replaced.
pub fn at_stake(solved: Int) -> Text {
  count = if solved == 0 { "No holes are" } else { solved.with_noun("hole is", "holes are") }
  "{count} solved. Undo gives your round back only until you reload or close this tab."
}

// This follows another sentence.
pub fn best_is_safe(best: Int?) -> Text {
  if best is some(total) { " Your best of {total} is kept." } else { "" }
}

pub table damage(has_lost_rounds: Bool, has_lost_bests: Bool) -> Text? {
  false | false => none
  true  | false => "Some saved rounds couldn't be read, so those courses start afresh."
  false | true  => "Some saved bests couldn't be read, so they no longer count."
  true  | true  => "Some saved rounds and bests couldn't be read, so they no longer count."
}

pub fn reading(swing: Swing) -> Text { "{swing.aim}° · {swing.strength}" }

pub fn usage(indexes: [Int]) -> Text {
  if indexes.is_empty() { "Not used yet, so shape it freely." } else { "Used on {holes(indexes)}." }
}

// Names some holes, as in "holes 1, 4 and 7".
fn holes(indexes: [Int]) -> Text {
  numbers = indexes.map(index => "{index + 1}")
  last = numbers.size - 1
  if last == 0 {
    "hole {numbers[0]}"
  } else {
    "holes {numbers[..last].join(", ")} and {numbers[last]}"
  }
}
