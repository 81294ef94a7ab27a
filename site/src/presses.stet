// A press is a *stray* if it comes close behind one on a control, and something else has taken that
// control's place. It does nothing. Stet's own guard leaves out the canvas, and misses a press that
// a busy page hears late.
import browser

const within_ms = 500.0
const within_pixels = 30.0

// A press outside the scrapbook closes it, and goes to its dialog.
const controls = "button, dialog"

// `box` is where the control was, and `time` is when it was let go.
data Press { control: Element, box: DOMRect, x: F64, y: F64, time: F64 }

var last_on_a_control: Press? = none

// These are about the latest press of all.
var began_at = 0.0
var ended_at = 0.0
var began_astray = false

// Each press is begun twice if it can be, and the later call wins. First the window's listener
// begins it at the time that it's heard, since the time that the browser gives a listener doesn't
// follow a test's clock. Then Stet's event comes here with the time that it was really made, which
// is earlier on a busy page.
//
// A pointerdown never leaves a dialog, so the scrapbook calls this as well as the page. Stet's own
// question can't, and so its presses keep the first time.
pub fn correct_the_time(event: PointerEvent) {
  begin(event.client_x, event.client_y, event.time_stamp)
}

fn begin(x: F64, y: F64, time: F64) { (@began_at, @began_astray) = (time, is_stray_at(x, y, time)) }

pub fn end(event: PointerEvent) { @ended_at = event.time_stamp }

pub fn is_stray(event: PointerEvent) -> Bool {
  is_stray_at(event.client_x, event.client_y, event.time_stamp)
}

fn is_stray_at(x: F64, y: F64, time: F64) -> Bool {
  first = @last_on_a_control else return false
  if time - first.time > within_ms or (x - first.x).hypot(y - first.y) > within_pixels {
    return false
  }

  // A control that has only shifted may have left one of the two points, and not the other.
  was_here = first.box.left <= x < first.box.right and first.box.top <= y < first.box.bottom
  not shows_at(first.control, x, y) and (was_here or not shows_at(first.control, first.x, first.y))
}

fn shows_at(control: Element, x: F64, y: F64) -> Bool {
  control.contains(document.element_from_point(x, y))
}

task keep_strays_from_the_controls {
  // This hears every press, and does so before `correct_the_time`.
  window.on_pointerdown(
    event => begin(event.client_x, event.client_y, window.performance.now()),
    capture: true,
  )

  // These two would move a slider or the focus, or select a word.
  window.on_touchstart(event => if @began_astray { event.prevent_default() }, passive: false)
  window.on_mousedown(event => { _ = drop_if_stray(event) }, capture: true)

  window.on_click(click => hear(click), capture: true)
}

fn hear(click: MouseEvent) {
  is_by_a_key = click.detail == 0
  if is_by_a_key or drop_if_stray(click) { return }
  control = click.target_element?.closest(controls) else return
  box = control.get_bounding_client_rect()
  @last_on_a_control = Press { control, box, x: click.client_x, y: click.client_y, time: @ended_at }
}

// A busy page may hear both of two taps begin before the first one's click, so this asks again.
fn drop_if_stray(event: MouseEvent) -> Bool {
  if not @began_astray and not is_stray_at(event.client_x, event.client_y, @began_at) {
    return false
  }

  event.prevent_default()
  event.stop_immediate_propagation()
  true
}
