// Where the viewer is looking. The camera follows the action, until they move it themselves or ride
// along with somebody.
import shading { Camera2d, Vec2, vec2 }
import extra/gestures { Motion }
import ./camera { Camera, Ride, closest_scale, whole_village }
import ./rules/seating { RiderId }

type Mode = following_the_action | steered | riding(Ride)

// The window's size isn't known until the first frame, and there's nothing to steer before that.
const unmeasured = vec2(1, 1)

pub var lens = Camera.framing(whole_village, unmeasured)
var mode = Mode.following_the_action

pub live is_steered = @mode is :steered
pub live is_riding = @mode is :riding(_)

pub live can_zoom_in =
  (if @mode is :riding(ride) { ride.scale(@lens) } else { @lens.scale }) < closest_scale

// Moves the view by hand, which ends any ride.
pub fn steer(motion: Motion) {
  if @lens.window == unmeasured { return }
  @mode = :steered

  // A scale of 0 is how the button and the key ask to show all.
  if motion.scale == 0 {
    @lens = Camera.framing(whole_village, @lens.window)
  } else {
    to = vec2(F32(motion.x), F32(motion.y))
    @lens.drag(to - vec2(F32(motion.dx), F32(motion.dy)), to, F32(motion.scale))
  }
}

// During a ride, a zoom only changes how close it is, wherever the pointer or the fingers are.
pub fn zoom(motion: Motion) {
  if edit @mode is :riding(ride) { ride.zoom(edit @lens, F32(motion.scale)) } else { steer(motion) }
}

pub fn press_button(scale: F64) {
  press(Motion { x: @lens.window.x / 2, y: @lens.window.y / 2, scale })
}

pub fn press_key(event: KeyEvent) {
  press(gestures.key(event, @lens.window.x, @lens.window.y) else return)
}

// Show all has a scale of 0, and an arrow key has one of 1.
fn press(motion: Motion) {
  if motion.scale == 0 or motion.scale == 1 { steer(motion) } else { zoom(motion) }
}

pub fn let_go() { @mode = :following_the_action }

pub fn toggle_ride() {
  @mode = if @is_riding { :following_the_action } else { :riding(Ride()) }
}

pub fn end_ride() {
  if @is_riding { let_go() }
}

pub fn start_afresh() {
  @lens = Camera.framing(whole_village, @lens.window)
  let_go()
}

// This is called on each frame of a ride.
pub fn follow(window: Vec2, rider: RiderId, at: Vec2, seconds: F32) {
  if edit @mode is :riding(ride) { ride.follow(edit @lens, window, rider, at, seconds) }
}

// This is called on each other frame, with the area where the action is.
pub fn update(window: Vec2, action: Camera2d, seconds: F32) {
  if @is_steered {
    @lens.resize(window)
  } else if @lens.window == window {
    @lens.glide_to(action, seconds)
  } else {
    @lens = Camera.framing(action, window)
  }
}
