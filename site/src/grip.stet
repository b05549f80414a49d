// Dragging a swing into shape, which the dial and the ball both offer.
import ./drawing { grip_size }
import ./game
import ./swing { Swing, SwingNumber }

// A press that moves fewer pixels than this is a click, and changes nothing.
const slack = 4.0

// Positions are in the window's pixels. The swing runs from the origin to the pointer.
data Drag {
  pointer: Int,
  target: game.Target,
  pressed: (F64, F64),
  origin: (F64, F64),
  pixels_per_strength: F64,
  has_moved: Bool = false,
}

var drag: Drag? = none

pub live is_dragging = @drag is not none

// Something to drag, which lies over a square picture. `at` is its middle and `scale` is the length
// of a point of strength, both as percentages of that picture. A grip is at the swing's tip, unless
// `is_origin` says that the swing starts from it.
pub view Grip(
  number: SwingNumber,
  at: (F64, F64),
  scale: F64,
  is_origin: Bool = false,
  on.grab,
  children: view(),
) {
  fn grab(event: PointerEvent) {
    if event.button != 0 or @is_dragging { return }
    game.select(number)
    pixels_per_strength = scale * event.width / grip_size
    swing = game.selected_swing
    (x, y) = if is_origin {
      (event.x - event.width / 2.0, event.y - event.height / 2.0)
    } else {
      swing.offset(F64(swing.strength) * pixels_per_strength)
    }

    @drag = Drag {
      pointer: event.id,
      target: game.target,
      pressed: (event.client_x, event.client_y),
      origin: (event.client_x - x, event.client_y - y),
      pixels_per_strength,
    }

    on.grab()
  }

  <div
    class="grip swing-{number}"
    aria-hidden="true"
    style.left="{at.0 - grip_size / 2.0}%"
    style.top="{at.1 - grip_size / 2.0}%"
    style.width="{grip_size}%"
    on.pointerdown={grab(event)}
    on.pointermove={follow(event)}
    on.pointerup={if @drag?.pointer == event.id { release() }}
    on.pointercancel={if @drag?.pointer == event.id { cancel() }}
  >
    children()
  </div>
}

fn follow(event: PointerEvent) {
  current = @drag else return
  if current.pointer != event.id { return }
  if current.target != game.target { return release() }
  moved = (event.client_x - current.pressed.0).hypot(event.client_y - current.pressed.1)
  if moved < slack and not current.has_moved { return }

  game.hold_swing(
    Swing.along(
      (event.client_x - current.origin.0) / current.pixels_per_strength,
      (event.client_y - current.origin.1) / current.pixels_per_strength,
    )
  )
  @drag = Drag { ..current, has_moved: true }
}

fn release() {
  @drag = none
  game.keep_held_swing()
}

// Puts the swing back as it was before the drag.
pub fn cancel() {
  @drag = none
  game.drop_held_swing()
}

// A button or a key that's let go in another window may never be reported.
task release_on_blur {
  loop {
    await Window.wait_for(["blur"])
    release()
  }
}
