// Tells the player that the page opened on a damaged save.
import icons { Icon }
import ./locker

pub view DamageNotice() {
  var is_shown = locker.has_lost_rounds()

  if @is_shown {
    <div class="notice alert warning">
      <p role="alert">"Some saved rounds couldn't be read, so those courses start afresh."</p>
      <button class="ghost small" on.click={@is_shown = false}>
        <Icon name={icons.x}/>"Dismiss"
      </button>
    </div>
  }
}
