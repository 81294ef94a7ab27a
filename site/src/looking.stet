// Where the viewer is looking. The camera follows the action, until they move it themselves.
import shading { Camera2d, Vec2, vec2 }
import extra/gestures { Motion }
import ./camera { Camera, whole_village }

// The window's size isn't known until the first frame, and there's nothing to steer before that.
const unmeasured = vec2(1, 1)

pub var lens = Camera.framing(whole_village, unmeasured)
pub var is_steered = false

pub fn steer(motion: Motion) {
  if @lens.window == unmeasured { return }
  @is_steered = true

  // A scale of 0 is how the button and the key ask to show all.
  if motion.scale == 0 {
    @lens = Camera.framing(whole_village, @lens.window)
  } else {
    to = vec2(F32(motion.x), F32(motion.y))
    @lens.drag(to - vec2(F32(motion.dx), F32(motion.dy)), to, F32(motion.scale))
  }
}

pub fn zoom(scale: F64) {
  steer(Motion { x: @lens.window.x / 2, y: @lens.window.y / 2, scale })
}

pub fn press_key(event: KeyEvent) {
  steer(gestures.key(event, @lens.window.x, @lens.window.y) else return)
}

pub fn let_go() { @is_steered = false }

pub fn start_afresh() {
  (@lens, @is_steered) = (Camera.framing(whole_village, @lens.window), false)
}

// This is called on each frame, with the area where the action is.
pub fn update(window: Vec2, action: Camera2d, seconds: F32) {
  if @is_steered {
    @lens.resize(window)
  } else if @lens.window == window {
    @lens.glide_to(action, seconds)
  } else {
    @lens = Camera.framing(action, window)
  }
}
