// The sentences that describe how a round is going.
import ./route { Route, max_strokes }

pub fn advice(route: Route, par: Int) -> Text {
  if route.score() is some(strokes) { return verdict(strokes, par) }
  match max_strokes - route.shots.size {
    0 => "That's all {max_strokes} strokes. Take one back, or adjust a swing."
    left => "The dots show where each swing would go. {left.with_noun("stroke")} left."
  }
}

fn verdict(strokes: Int, par: Int) -> Text {
  if strokes == 1 {
    "A hole in one!"
  } else {
    "In the cup in {strokes}: {score_name(strokes - par)}"
  }
}

table score_name(over_par: Int) -> Str {
  -2   => "an eagle!"
  -1   => "a birdie!"
  0    => "par."
  1    => "a bogey."
  2    => "a double bogey."
  else => "they all count."
}
