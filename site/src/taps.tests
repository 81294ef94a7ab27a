// Which gestures drop a cone or pick one up, and where.
import shading { vec2 }
import test_tabs { BrowserTab, css, open_tab, wait }
import ./tabs { middle_of, open_village, point_at, shows, skip, tap }

with test_tabs

test "a tap drops a cone, and another picks it up" {
  set_time_limit(15m)
  (tab, place, corner) = (open_village(), vec2(70, 40), vec2(70.75, 40.75))
  tap(tab, place)
  skip(tab, 0s)
  expect shows(tab, corner, 0xe04e12)
  tap(tab, place)
  skip(tab, 0s)
  expect shows(tab, corner, 0x3e3a39) and tab.is_disabled("Clear cones")

  tap(tab, place)
  tap(tab, place + vec2(4, 0))
  expect tab.has_text(css(".remark"), "Leave room for a scooter between the cones.")
  tab.click("Clear cones")
  skip(tab, 0s)
  expect shows(tab, corner, 0x3e3a39)

  // app.tests' test at dusk finds the cherry here.
  tap(tab, vec2(19.5, 13.5))
  expect tab.has_text(css(".remark"), "That's where the cherry goes.")
  expect tab.is_disabled("Clear cones")
}

test "a right click doesn't drop a cone" {
  set_time_limit(15m)
  tab = open_village()
  tab.right_click(css("canvas"))
  wait(500ms)
  expect tab.is_disabled("Clear cones")
}

type Gesture = click | finger | enter | held_enter | right_click | drag | two_fingers

fn perform(tab: BrowserTab, gesture: Gesture) {
  canvas = css("canvas")
  match gesture {
    :click => tab.click(canvas)
    :finger => tab.tap(canvas)
    :enter => tab.press_in(canvas, "enter")
    :held_enter => {
      tab.focus(canvas)
      tab.key_down("enter")
      tab.key_repeat("enter")
      tab.key_up("enter")
    }
    :right_click => tab.right_click(canvas)
    :drag => {
      point_at(tab, vec2(70, 40))
      tab.pointer_down()
      point_at(tab, vec2(80, 40))
      tab.pointer_up()
    }
    :two_fingers => {
      for finger in 1..=2 {
        tab.finger_down(canvas, 300.0 + F64(finger) * 50, 200.0, finger)
      }

      for finger in 1..=2 { tab.finger_up(finger) }
    }
  }
}

test "one tap drops one cone, and no other gesture drops any" {
  set_time_limit(15m)
  tab = open_village()
  var taps = List<Gesture>()
  for gesture in Gesture.all {
    perform(tab, gesture)
    wait(500ms)
    if tab.is_disabled("Clear cones") { continue }
    taps.push(gesture)
    tab.click("Clear cones")
  }

  expect taps == [:click, :finger, :enter, :held_enter]
}

test "someone who tabs to the village is shown where Enter will tap" {
  set_time_limit(15m)
  tab = open_tab("/")
  tab.resize(820, 560)
  canvas = tab.bounding_box(css("canvas"))
  expect not tab.is_visible(css(".aim"))
  tab.press("tab")
  expect tab.is_focused(css("canvas")) and tab.is_visible(css(".aim"))
  expect (middle_of(tab.bounding_box(css(".aim"))) - middle_of(canvas)).length() < 1
}

test "Enter drops a cone where it's aimed, however the keys have moved the view" {
  set_time_limit(15m)
  tab = open_village()
  tab.click("Pause")
  for keys in ["+ + + left up", "- right right right down"] {
    for key in keys.words() { tab.press_in(css("canvas"), key) }
    tab.press("enter")
    skip(tab, 0s)
    aim = middle_of(tab.bounding_box(css(".aim")))
    seen = tab.color_at(css("canvas"), aim.x, aim.y)
    expect seen.r > seen.b + 100
  }
}
