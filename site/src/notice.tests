import shading { Vec2, vec2 }
import test_tabs { BrowserTab, css, wait }
import ./tabs { all_fit, open_untouched, pixel_of, press_at }

with test_tabs

const messages = ".toast, .remark.notice"

fn touch(tab: BrowserTab, at: Vec2) {
  (x, y) = pixel_of(tab, at)
  press_at(tab, :finger, vec2(F32(x), F32(y)))
  wait(250ms)
}

// Whether this is the only message, and is wholly in the window and clear of every control.
fn shows_only(tab: BrowserTab, message: Str, width: Int, height: Int) -> Bool {
  if tab.count(css(messages)) != 1 or not tab.has_text(css(messages), message) { return false }
  box = tab.bounding_box(css(messages))
  controls = tab.bounding_boxes(css(":is(button, input, label):not(.toast *)"))
  all_fit([box], width, height)
    and not tab.overflows_horizontally(css(messages))
    and not controls.any(control => control.overlaps(box))
}

test "on a small phone that's held sideways, only the latest refusal shows, and covers no control" {
  set_time_limit(15m)
  tab = open_untouched(2, 568, 320, has_touch_screen: true)
  tab.tap("Show all")
  touch(tab, vec2(-8, 45))
  expect shows_only(tab, "Cones belong on the car park.", 568, 320)
  for at in [vec2(20, 45), vec2(24.5, 45)] { touch(tab, at) }
  expect shows_only(tab, "Leave room for a scooter between the cones.", 568, 320)
  expect tabs.deeds_saved(tab) == 1
}
