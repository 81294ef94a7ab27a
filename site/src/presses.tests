import shading { Vec2, vec2 }
import test_tabs { BrowserTab, css, wait }
import ./diary { Diary }
import ./tabs {
  Pointer, clock, copy_link, diary_in, has_a_cone, hurry_to, middle_of, one_cone_link,
  open_elsewhere, open_untouched, pixel_of, plate, press_at, wait_to_come_back,
}

with test_tabs

fn place_of(tab: BrowserTab, control: Str) -> Vec2 { middle_of(tab.bounding_box(control)) }

fn press_twice(tab: BrowserTab, pointer: Pointer, at: Vec2, gap: Duration = 180ms) {
  press_at(tab, pointer, at)
  wait(gap)
  press_at(tab, pointer, at)
  wait(750ms)
}

// Pauses, and zooms in until the car park is under every control.
fn pause_close_up(tab: BrowserTab, time: Str) {
  while clock(tab) != time { wait(250ms) }
  tab.click("Pause")
  for _ in 0..4 { tab.click("Zoom in") }
  tab.set_frame_rate(12)  // A frame has to come between two presses, as it would on a real screen.
  wait(250ms)
}

test "a double click on Follow the action only changes the view" {
  set_time_limit(30m)
  tab = open_untouched(2, 1280, 800)
  pause_close_up(tab, "4:10")
  press_twice(tab, :mouse, place_of(tab, "Follow the action"))
  expect not tab.is_visible("Follow the action") and tab.is_disabled("Clear cones")

  // day.tests has the 290,651 marks of this diary.
  tab.set_frame_rate(4)
  hurry_to(tab, "240 of 240")
  expect diary_in(copy_link(tab)) == Diary { seed: 2 }
}

test "a double press on a card's Close or the scrapbook's drops no cone, but a later press does" {
  set_time_limit(15m)
  pointer = each(Pointer.all)
  tab = open_untouched(2, 1280, 800, has_touch_screen: pointer == :finger)
  pause_close_up(tab, "4:10")
  for (opener, closer) in [("Pick a rider", "Close"), ("Scrapbook", "Close the scrapbook")] {
    tab.click(opener)
    wait(750ms)
    press_twice(tab, pointer, place_of(tab, closer))
    expect tab.count(css(".rider, .album")) == 0 and tab.is_disabled("Clear cones")
  }

  tab.click("Pick a rider")
  wait(750ms)
  press_twice(tab, pointer, place_of(tab, "Close"), gap: 1s)
  expect tab.count(css(".rider")) == 0 and tab.is_enabled("Clear cones")
}

test "a double click on Take over drops no cone" {
  set_time_limit(15m)
  tab = open_elsewhere(one_cone_link, 1280, 800)
  pause_close_up(tab, "4:03")
  press_twice(tab, :mouse, place_of(tab, "Take over"))
  expect tab.address() == "/?seed=2" and not tab.is_visible("Replay")
  expect tab.is_disabled("Clear cones")
}

test "a double tap on Watch again runs the replay, and a later tap takes it over" {
  set_time_limit(30m)
  tab = open_untouched(2, 390, 660, has_touch_screen: true)
  tab.click("Show all")
  hurry_to(tab, "4:06")
  (x, y) = pixel_of(tab, vec2(90, 51))
  press_at(tab, :finger, vec2(F32(x), F32(y)))
  hurry_to(tab, "240 of 240")
  at = place_of(tab, "Watch again") - vec2(10, 0)
  press_twice(tab, :finger, at)
  expect tab.is_visible("Replay")
  for (time, is_dropped) in [("4:05", false), ("4:07", true)] {
    hurry_to(tab, time)
    tab.click("Pause")
    _ = plate(tab)
    expect has_a_cone(tab, vec2(90, 51)) == is_dropped
  }

  // Stet drops some second presses by itself, but not one that has slipped this far.
  tab.back()
  wait_to_come_back(tab)
  press_at(tab, :mouse, at)
  wait(180ms)
  press_at(tab, :mouse, at - vec2(25, 0))
  expect tab.is_visible("Replay")
  wait(1s)
  press_at(tab, :finger, at)
  expect tab.address() == "/?seed=2" and not tab.is_visible("Replay")
}
