import ./fixtures { Smudge, smudged }

test "a loss is noticed just when a course's best isn't read, wherever the damage is" {
  best = SavedBest { swings: Round().swings, plans: List.filled_by(9, _ => [1, 2]) }
  var saved = SavedBests {}
  for number in [1, 7] { saved.bests[number] = best }
  sound = json.encode(saved)
  (width, smudge) = (each(1..=3), each(Smudge.all))
  for at in 0..sound.size {
    text = smudged(sound, at, width, smudge)
    has_both = read_bests(text) is some(read) and read.bests.has(1) and read.bests.has(7)
    expect loses_bests(text) == not has_both
  }
}

test "no bests that the game saves are taken for damage" (saved: SavedBests) {
  expect not loses_bests(json.encode(saved))
}
