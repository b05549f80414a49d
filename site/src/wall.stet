// The wall of miniature greens, which is also the scorecard.
import icons { Icon }
import ./best_round { BestRound }
import ./course { HoleIndex, hole_count }
import ./drawing { view_box }
import ./game
import ./motion
import ./scenery { Ball, Flag, Ground, Trail }
import ./secret { Secret }
import ./timing { so_far }
import ./words

pub view Wall() {
  <section class="wall" aria-label="The course">
    <Totals/>
    <BestRound/>
    <ol class.complete={game.card.is_complete() and not game.is_rolling}>
      for index in 0..hole_count {
        <li style.animation-delay="{index * 70}ms"><Miniature index={index}/></li>
      }
    </ol>
    <p
      class="news"
      class.losses={not game.lost_holes.is_empty()}
      class.complete={game.card.is_complete()}
      role="status"
    >
      if game.new_best is some(new) {
        <span>"A new best: {new.best.total}, down from {new.beaten}."</span>
      }
      <span>{words.news(game.card, game.course, game.lost_holes, game.round.is_borrowed)}</span>
    </p>
    <Secret/>
  </section>
}

view Totals() {
  <dl class="totals">
    <div><dt>"Solved"</dt><dd>"{game.card.solved}"<small>" of {hole_count}"</small></dd></div>
    <div><dt>"Total"</dt><dd>"{game.card.total}"</dd></div>
    <div><dt>"To par"</dt><dd>{words.to_par(game.card.over_par(game.course))}</dd></div>
  </dl>
}

view Miniature(index: HoleIndex) {
  live hole = game.course.holes[index]
  live route = game.card.routes[index]
  live plan = game.round.plans[index]
  live par = game.course.par(index)
  live shown = if motion.replay_time is some(time) { so_far(@route, time) } else { @route }
  live is_lost = game.lost_holes.has(index)

  <button
    class="plain miniature"
    class.solved={@route.is_holed}
    class.lost={@is_lost}
    aria-label="Hole {index + 1}, par {@par}, {words.standing(@route, @is_lost)}"
    aria-current={if index == game.hole_index { "true" }}
    on.click={game.go_to(index)}
  >
    <span class="heading"><b>"{index + 1}"</b><span>"Par {@par}"</span></span>
    <span class="picture">
      <svg viewBox={view_box} aria-hidden="true"><Ground hole={@hole} picture={index + 1}/></svg>
      <svg class="action" viewBox={view_box} aria-hidden="true">
        for stroke, shot in @route.shots key stroke { <Trail shot={shot} number={@plan[stroke]}/> }
        <Flag at={@hole.cup} is_solved={@route.is_holed}/>
        if not @shown.is_holed { <Ball at={@shown.ball}/> }
      </svg>
    </span>
    <span class="footing">
      for stroke, number in @plan key stroke {
        <span class="number swing-{number}" class.spare={stroke >= @route.shots.size}>
          "{number}"
        </span>
      }
    </span>
    if @route.score() is some(strokes) {
      <span class="mark"><Icon name={icons.check}/>"{strokes}"</span>
    }
    if @is_lost {
      <span class="mark"><Icon name={icons.x}/><span>"Lost"</span></span>
    }
  </button>
}
