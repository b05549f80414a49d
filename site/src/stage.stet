// The hole that's being played, with its list of strokes and the buttons that add to it.
import icons { Icon }
import ./caddie
import ./course { CourseNumber }
import ./game
import ./locker
import ./playing_green { PlayingGreen }
import ./route { max_strokes }
import ./swing { swing_numbers }
import ./words

pub view Stage() {
  live par = game.course.par(game.hole_index)
  var wants_hint = false

  // A hint is for one position, so the next has to be asked for.
  task forget_hint {
    restart on game.round, game.hole

    @wants_hint = false
  }

  <section class="stage" aria-label="This hole">
    <header>
      <h2><small>"Hole {game.hole_index + 1} "</small>{game.hole.name}</h2>
      <p class="par">"Par {@par}"</p>
    </header>
    <PlayingGreen/>
    <Advice par={@par} wants_hint={@wants_hint}/>
    <div class="plays">
      for number in swing_numbers {
        <button
          class="play swing-{number}"
          disabled={not game.can_play}
          on.click={game.play_swing(number)}
        >
          "Play swing {number}"
        </button>
      }
    </div>
    <div class="record">
      <Strokes/>
      <button class="ghost small" on.click={@wants_hint = true}>
        <Icon name={icons.lightbulb}/>"Hint"
      </button>
      <button class="ghost small" disabled={game.plan.is_empty()} on.click={game.take_back()}>
        <Icon name={icons.delete}/>"Take back"
      </button>
      <button class="ghost small" disabled={game.plan.is_empty()} on.click={game.rewind(0)}>
        <Icon name={icons.rotate_ccw}/>"Restart"
      </button>
    </div>
  </section>
}

view Advice(par: Int, wants_hint: Bool) {
  live unused = if game.round.holes_using(game.selected).is_empty() { game.selected } else { none }

  <div class="advice" class.solved={game.shown_route.is_holed and not wants_hint}>
    <p role="status">
      if wants_hint {
        {words.hint_text(caddie.hint(game.hole, game.round.swings, game.plan))}
      } else if not game.is_rolling {
        {words.advice(game.route, par, game.round.swings, @unused)}
      }
    </p>
    if game.shown_route.is_holed { <Onward/> }
  </div>
}

view Onward() {
  if game.next_unsolved(from: game.hole_index) is some(next) {
    <button class="onward small" on.click={game.go_to(next)}>
      "On to hole {next + 1}"<Icon name={icons.arrow_right}/>
    </button>
  } else if CourseNumber.of(locker.course_number + 1) is some(next) {
    <button class="onward small" on.click={locker.open_course(next)}>
      "On to course {next}"<Icon name={icons.arrow_right}/>
    </button>
  }
}

const spares_tip = "The crossed-out strokes aren't needed, since the ball has already dropped."

view Strokes() {
  live has_spares = game.plan.size > game.route.shots.size

  <ol
    class="strokes"
    aria-label="Strokes on this hole"
    tabindex={if @has_spares { 0 }}
    data-tip={if @has_spares { spares_tip }}
  >
    for stroke in 0..max_strokes {
      if game.plan.get(stroke) is some(number) {
        <li class="chip swing-{number}" class.spare={stroke >= game.route.shots.size}>
          "{number}"
        </li>
      } else {
        <li class="chip vacant" aria-hidden="true"></li>
      }
    }
  </ol>
}
