// The rules of the game, for the player.
import widgets/dialog
import widgets/shortcuts
import ./keys
import ./route { max_strokes }

pub view Help(on.close) {
  <dialog.Dialog aria-label="How to play" on.close={on.close()}>
    <div class="stack">
      <h2 tabindex="-1" autofocus>"How to play"</h2>
      <p>
        "This golfer can remember only three swings. Each always goes in the same direction, with the same strength."
      </p>
      <ol>
        <li><b>"Invent a swing. "</b>"Drag from the ball, or drag a hand of the dial."</li>
        <li>
          <b>"Play them in any order, "</b>
          "up to {max_strokes} strokes a hole. Walls turn the ball and sand slows it, so one swing can do many jobs. A fast ball skips over the cup."
        </li>
        <li>
          <b>"Change your mind. "</b>
          "Adjust a swing, and every hole is replayed with it. Only the holes that still drop count toward your total. To play them all afresh with the same swings, press the eraser at the top, and then “Clear the holes only”."
        </li>
        <li>
          <b>"Beat your best. "</b>
          "Your lowest finished round on each course is kept, and “Back to my best” brings it back. A round with borrowed swings can't be your best."
        </li>
      </ol>
      <p>"Every course can be finished in par, but never with the swings that you start with."</p>
      <p>"Press the course's name at the top to see “My courses”, or to open one by its number."</p>
      <details class="wide-only">
        <summary>"Keyboard"</summary>
        <shortcuts.Sheet commands={keys.commands}/>
      </details>
      <div class="row"><button class="primary end" on.click={on.close()}>"Tee off"</button></div>
    </div>
  </dialog.Dialog>
}
