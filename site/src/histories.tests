import ./swing { Aim, Swing }

fn aimed(aim: Aim) -> Round { Round().with_swing(1, Swing { aim, strength: 30 }) }

test "steps aren't retraced over another tab's change, even after a new one of this tab's" {
  var histories = Histories()
  histories.record(1, aimed(1), aimed(2))
  expect histories.undo(1, aimed(3)) is none
  histories.record(1, aimed(3), aimed(4))
  expect histories.undo(1, aimed(4)) == aimed(3)
  expect histories.undo(1, aimed(3)) is none
  expect histories.redo(1, aimed(5)) is none
  expect histories.redo(1, aimed(3)) == aimed(4)
}

test "each course has its own last 1,000 changes" {
  var histories = Histories()
  histories.record(2, aimed(7), aimed(0))
  for change in 0..1001 {
    histories.record(1, aimed(change % 360), aimed((change + 1) % 360))
  }

  for change in reverse 1..1001 {
    expect histories.undo(1, aimed((change + 1) % 360)) == aimed(change % 360)
  }

  expect histories.undo(1, aimed(1)) is none
  expect histories.undo(2, aimed(0)) == aimed(7)
}
