// Moving the view by hand, which never changes the afternoon.
import test_tabs { BrowserTab, TestColor, css, wait }
import ./tabs { is_on, open_village, pixel_of, point_at, show_all, shows, skip }

with test_tabs

test "dragging moves the view, until the camera is let go" {
  set_time_limit(15m)
  tab = open_village()
  tab.click("Pause")
  point_at(tab, vec2(-9, 56))
  tab.pointer_down()
  point_at(tab, vec2(30, 56))
  tab.pointer_up()
  skip(tab, 0s)
  expect shows(tab, vec2(30, 56), 0xc89c52)  // The bunker is now where the car park was.
  tab.click("Follow the action")
  skip(tab, 3s)
  expect shows(tab, vec2(30, 56), 0x3e3a39) and shows(tab, vec2(-9, 56), 0xc89c52)
}

fn shows_the_whole_village(tab: BrowserTab) -> Bool {
  shows(tab, vec2(-9, 56), 0xc89c52) and shows(tab, vec2(157, 10), 0xd05448)
}

test "zooming before the GPU has started doesn't lose the village" {
  set_time_limit(15m)
  tab = open_village()
  tab.lose_gpu(missing_for: 1s)
  tab.reload()
  tab.click("Zoom in")
  tab.scroll_by(css("canvas"), 0.0, -100.0)
  skip(tab, 3s)
  expect shows_the_whole_village(tab)
}

test "Show all brings back the whole village" {
  set_time_limit(15m)
  tab = open_village()
  for _ in 0..5 { tab.press_in(css("canvas"), "left") }
  show_all(tab)
  expect shows_the_whole_village(tab)
}

test "Show all and its key both work after a zoom into a corner, or a ride with somebody" {
  set_time_limit(15m)
  tab = open_village()
  tab.click("Pause")
  tab.click("Pick a rider")
  for (rides, uses_key) in [(false, false), (false, true), (true, false), (true, true)] {
    if rides {
      tab.click("Ride along")
    } else {
      tab.click("Zoom in")
      for key in ["right", "down", "right", "down"] { tab.press_in(css("canvas"), key) }
    }

    wait(1s)
    if uses_key { tab.press_in(css("canvas"), "0") } else { tab.click("Show all") }
    skip(tab, 0s)
    expect shows_the_whole_village(tab)
  }
}

// Every way to move the view. `zoom` is none for those that take it somewhere else.
pub table Move   | zoom: F64? {
  zoom_in        | 2.0
  zoom_out       | 0.5
  plus           | 2.0
  minus          | 0.5
  wheel          | 1.35
  sideways_wheel | 1.0
  pinch          | 1.6
  drag           | none
  arrow          | none
  show_all       | none
  zero           | none
}

pub fn make(tab: BrowserTab, move: Move) {
  canvas = css("canvas")
  match move {
    :zoom_in => tab.click("Zoom in")
    :zoom_out => tab.click("Zoom out")
    :plus => tab.press_in(canvas, "+")
    :minus => tab.press_in(canvas, "-")
    :wheel => tab.scroll_by(canvas, 0.0, -100.0)
    :sideways_wheel => tab.scroll_by(canvas, 100.0, 0.0)
    :pinch => {
      // This is in a corner. Its middle moves 30 pixels, and one finger slides on after the other
      // has lifted.
      tab.finger_down(canvas, 640.0, 40.0, 1)
      tab.finger_down(canvas, 740.0, 40.0, 2)
      tab.finger_move(canvas, 800.0, 40.0, 2)
      tab.finger_up(2)
      tab.finger_move(canvas, 640.0, 60.0, 1)
      tab.finger_up(1)
    }
    :drag => {
      tab.finger_down(canvas, 500.0, 200.0)
      tab.finger_move(canvas, 600.0, 200.0)
      tab.finger_up()
    }
    :arrow => tab.press_in(canvas, "left")
    :show_all => tab.click("Show all")
    :zero => tab.press_in(canvas, "0")
  }
}

// The colours of a hundred places on the car park, a minute into the afternoon.
fn picture_after_a_minute(looks_around: Bool) -> List<TestColor> {
  tab = open_village()
  tab.click("5×")
  if looks_around { tab.click("Pick a rider") }
  for move in Move.all {
    wait(500ms)
    if looks_around and not is_on(tab, "Ride along") { tab.click("Ride along") }
    wait(500ms)
    if looks_around { make(tab, move) }
  }

  for control in ["Pause", "Drop cones"] { tab.click(control) }
  show_all(tab)
  colors = List.filled_by(100, k => {
    (x, y) = pixel_of(tab, vec2(F32(k % 10), F32(k / 10)) * vec2(10, 4) + vec2(25, 33))
    tab.color_at(css("canvas"), x, y)
  })

  tab.close()
  colors
}

test "looking around doesn't change the afternoon" {
  set_time_limit(15m)
  untouched = picture_after_a_minute(false)
  expect Set.of(untouched).size > 50 and picture_after_a_minute(true) == untouched
}
