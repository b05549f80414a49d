// Dragging a swing into shape, which the dial and the ball both offer.
import ./game
import ./swing { Swing, SwingNumber }

// A press that moves fewer pixels than this is a click, and changes nothing.
const slack = 4.0

// A grip's width, as a percentage of the picture that it lies over.
const grip_size = 14.0

// Positions are in the window's pixels. The swing runs from the origin to the pointer.
data Hold {
  pointer: Int,
  target: game.Target,
  pressed: (F64, F64),
  origin: (F64, F64),
  pixels_per_strength: F64,
  has_moved: Bool = false,
}

var hold: Hold? = none

pub live is_held = @hold is not none

// Something to drag, which lies over a square picture. `at` is its middle and `scale` is the length
// of a point of strength, both as percentages of that picture. A grip is at the swing's tip, unless
// `is_origin` says that the swing starts from it.
pub view Grip(
  number: SwingNumber,
  at: (F64, F64),
  scale: F64,
  is_origin: Bool = false,
  on.grab,
  children: view(),
) {
  fn grab(event: PointerEvent) {
    if event.button != 0 or @is_held { return }
    game.select(number)
    pixels_per_strength = scale * event.width / grip_size
    swing = game.selected_swing
    (x, y) = if is_origin {
      (event.x - event.width / 2.0, event.y - event.height / 2.0)
    } else {
      swing.offset(F64(swing.strength) * pixels_per_strength)
    }

    @hold = Hold {
      pointer: event.id,
      target: game.target,
      pressed: (event.client_x, event.client_y),
      origin: (event.client_x - x, event.client_y - y),
      pixels_per_strength,
    }

    on.grab()
  }

  <div
    class="grip swing-{number}"
    aria-hidden="true"
    style.left="{at.0 - grip_size / 2.0}%"
    style.top="{at.1 - grip_size / 2.0}%"
    style.width="{grip_size}%"
    on.pointerdown={grab(event)}
    on.pointermove={drag(event)}
    on.pointerup={if @hold?.pointer == event.id { release() }}
    on.pointercancel={if @hold?.pointer == event.id { cancel() }}
  >
    children()
  </div>
}

fn drag(event: PointerEvent) {
  held = @hold else return
  if held.pointer != event.id { return }
  if held.target != game.target { return release() }
  moved = (event.client_x - held.pressed.0).hypot(event.client_y - held.pressed.1)
  if moved < slack and not held.has_moved { return }

  game.try_swing(
    Swing.along(
      (event.client_x - held.origin.0) / held.pixels_per_strength,
      (event.client_y - held.origin.1) / held.pixels_per_strength,
    )
  )
  @hold = Hold { ..held, has_moved: true }
}

fn release() {
  @hold = none
  game.keep_draft()
}

// Puts the swing back as it was before the drag.
pub fn cancel() {
  @hold = none
  game.drop_draft()
}

// A button or a key that's let go in another window may never be reported.
task release_on_blur {
  loop {
    await Window.wait_for(["blur"])
    release()
  }
}
