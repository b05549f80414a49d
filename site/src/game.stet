// The state of the game, and everything that a player can do to it.
import ./course { HoleIndex }
import ./designer { design }
import ./round { Round }
import ./scorecard { Scorecard }
import ./swing { SwingNumber }

pub var round = Round()
pub var hole_index: HoleIndex = 0

pub live course = design(1)
pub live card = Scorecard(@course, @round)

pub live hole = @course.holes[@hole_index]
pub live plan = @round.plans[@hole_index]
pub live route = @card.routes[@hole_index]
pub live can_play = @round.can_play(@course, @hole_index)

pub fn play(number: SwingNumber) { @round.play(@course, @hole_index, number) }

// Any strokes that were left over after the ball dropped go too.
pub fn take_back() { @round.rewind(@hole_index, max(@route.shots.size - 1, 0)) }

pub fn restart_hole() { @round.rewind(@hole_index, 0) }

pub fn go_to(index: HoleIndex) { @hole_index = index }
