// Tells the player that the page opened on a damaged save.
import icons { Icon }
import ./locker
import ./words

pub view DamageNotice() {
  var notice = words.damage(locker.has_lost_rounds, locker.has_lost_bests)

  if @notice is some(notice) {
    <div class="notice alert warning">
      <p role="alert">{notice}</p>
      <button class="ghost small" on.click={@notice = none}>
        <Icon name={icons.x}/>"Dismiss"
      </button>
    </div>
  }
}
