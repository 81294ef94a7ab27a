import shading { Vec2, vec2 }
import test_tabs { BrowserTab, css, wait }
import ./diary { Diary }
import ./link
import ./scrapbook
import ./tabs {
  Pointer, copy_link, deeds_saved, diary_in, has_a_cone, hurry_to, is_on, link_to, middle_of,
  one_cone_link, open_page, open_untouched, press_at, show_all, tap, wait_for, wait_to_come_back,
}

with test_tabs

fn place_of(tab: BrowserTab, control: Str) -> Vec2 { middle_of(tab.bounding_box(control)) }

fn press_twice(tab: BrowserTab, pointer: Pointer, at: Vec2, gap: Duration = 180ms) {
  press_at(tab, pointer, at)
  wait(gap)
  press_at(tab, pointer, at)
  wait(750ms)
}

// Pauses, and zooms in until the car park is under every control.
fn pause_close_up(tab: BrowserTab, time: Str) {
  wait_for(tab, time)
  tab.click("Pause")
  for _ in 0..4 { tab.click("Zoom in") }
  tab.set_frame_rate(12)  // A frame has to come between two presses, as it would on a real screen.
  wait(250ms)
}

test "a double click on Follow the action only changes the view" {
  set_time_limit(30m)
  tab = open_untouched(2, 1280, 800)
  pause_close_up(tab, "4:10")
  press_twice(tab, :mouse, place_of(tab, "Follow the action"))
  expect not tab.is_visible("Follow the action") and tab.is_disabled("Clear cones")

  // day.tests has the 290,651 marks of this diary.
  tab.set_frame_rate(4)
  hurry_to(tab, "240 of 240")
  expect diary_in(copy_link(tab)) == Diary { seed: 2 }
}

test "a double press on a card's Close or the scrapbook's drops no cone, but a later press does" {
  set_time_limit(15m)
  pointer = each(Pointer.all)
  tab = open_untouched(2, 1280, 800, has_touch_screen: pointer == :finger)
  pause_close_up(tab, "4:10")
  for (opener, closer) in [("Pick a rider", "Close"), ("Scrapbook", "Close the scrapbook")] {
    tab.click(opener)
    wait(750ms)
    press_twice(tab, pointer, place_of(tab, closer))
    expect tab.count(css(".rider, .album")) == 0 and tab.is_disabled("Clear cones")
  }

  tab.click("Pick a rider")
  wait(750ms)
  press_twice(tab, pointer, place_of(tab, "Close"), gap: 1s)
  expect tab.count(css(".rider")) == 0 and tab.is_enabled("Clear cones")
}

test "a double click on Take over drops no cone" {
  set_time_limit(15m)
  tab = open_page(one_cone_link, 1280, 800)
  pause_close_up(tab, "4:03")
  press_twice(tab, :mouse, place_of(tab, "Take over"))
  expect tab.address() == "/?seed=2" and not tab.is_visible("Replay")
  expect tab.is_disabled("Clear cones")
}

test "a double tap on Watch again runs the replay, and a later tap takes it over" {
  set_time_limit(30m)
  tab = open_untouched(2, 390, 660, has_touch_screen: true)
  tab.click("Show all")
  hurry_to(tab, "4:06")
  tap(tab, vec2(90, 51), :finger)
  hurry_to(tab, "240 of 240")
  at = place_of(tab, "Watch again") - vec2(10, 0)
  press_twice(tab, :finger, at)
  expect tab.is_visible("Replay")
  for (time, is_dropped) in [("4:05", false), ("4:07", true)] {
    hurry_to(tab, time)
    tab.click("Pause")
    show_all(tab)
    expect has_a_cone(tab, vec2(90, 51)) == is_dropped
  }

  // Stet drops some second presses by itself, but not one that has slipped this far.
  tab.back()
  wait_to_come_back(tab)
  press_at(tab, :mouse, at)
  wait(180ms)
  press_at(tab, :mouse, at - vec2(25, 0))
  expect tab.is_visible("Replay")
  wait(1s)
  press_at(tab, :finger, at)
  expect tab.address() == "/?seed=2" and not tab.is_visible("Replay")
}

// Whether a press drops a cone, when it comes this long after one at `first` and this far from it.
fn second_press_drops(
  tab: BrowserTab,
  pointer: Pointer,
  first: Vec2,
  gap: Duration,
  slip: Vec2,
) -> Bool {
  press_at(tab, pointer, first)
  wait(gap)
  press_at(tab, pointer, first + slip)
  wait(750ms)
  has_dropped = tab.is_enabled("Clear cones")
  if has_dropped { tab.press_in("Clear cones", "enter") }
  has_dropped
}

test "a second press does nothing only within half a second and 30 pixels of a control that's gone" {
  set_time_limit(15m)
  pointer = each(Pointer.all)
  tab = open_with(pointer)
  tab.set_frame_rate(6)
  for (gap, right, down, drops) in [
    (490ms, 0, 0, false), (510ms, 0, 0, true), (180ms, -20, 20, false), (180ms, -23, 23, true),
    (180ms, 0, 29, false), (180ms, 0, 32, true),
  ] {
    set_up(tab, "/?seed=2", :card)
    (first, slip) = (place_of(tab, "Close"), vec2(F32(right), F32(down)))
    expect second_press_drops(tab, pointer, first, gap, slip) == drops
  }

  // Zoom out stays where it is, so a press just above it is meant for the car park.
  set_up(tab, "/?seed=2", :village)
  expect second_press_drops(tab, pointer, place_of(tab, "Zoom out"), 180ms, vec2(0, -29))

  // Nor is the car park a control, so its second press picks the cone up again.
  expect not second_press_drops(tab, pointer, place_of(tab, css("canvas")), 180ms, vec2(0, 0))
}

test "a control that stays where it is counts both presses, and so does its neighbour" {
  set_time_limit(15m)
  pointer = each(Pointer.all)
  tab = open_with(pointer)
  tab.press_in(css("canvas"), "0")
  var zooms = 0
  while tab.is_enabled("Zoom in") {
    tab.press_in("Zoom in", "enter")
    zooms += 1
  }

  tab.press_in(css("canvas"), "0")
  for _ in 0..zooms - 2 { tab.press_in("Zoom in", "enter") }
  press_twice(tab, pointer, place_of(tab, "Zoom in"))
  expect tab.is_disabled("Zoom in")

  // The first of these presses disables Zoom in, and the second is on Zoom out.
  tab.press_in("Zoom out", "enter")
  press_at(tab, pointer, place_of(tab, "Zoom in") + vec2(6, 0))
  expect tab.is_disabled("Zoom in")
  press_at(tab, pointer, place_of(tab, "Zoom out") - vec2(6, 0))
  expect tab.is_enabled("Zoom in")
}

test "a double press opens the scrapbook, and one outside it only closes it" {
  set_time_limit(15m)
  pointer = each(Pointer.all)
  tab = open_untouched(2, 1280, 800, has_touch_screen: pointer == :finger)
  set_up(tab, "/?seed=2", :village)
  press_twice(tab, pointer, place_of(tab, "Scrapbook"))
  expect tab.count(css(".album")) == 1
  press_twice(tab, pointer, vec2(60, 300))
  expect tab.count(css(".album")) == 0 and tab.is_disabled("Clear cones")
}

test "after a press has been dropped, the scrapbook and its question take the next ones" {
  set_time_limit(15m)
  pointer = each(Pointer.all)
  tab = open_with(pointer)
  set_up(tab, "/?seed=2", :question)
  press_twice(tab, pointer, place_of(tab, "Keep it"))
  expect tab.count(css(".confirm")) == 0 and tab.count(css(".keepsake")) == 1
  press_twice(tab, pointer, place_of(tab, "Remove page 1"))
  expect tab.count(css(".confirm")) == 1
  press_at(tab, pointer, place_of(tab, "Remove it"))
  expect tab.count(css(".keepsake")) == 0
}

test "a press that's dropped does nothing when it's let go later, and keys still work" {
  set_time_limit(15m)
  tab = open_with(:mouse)
  set_up(tab, "/?seed=2", :village)
  press_at(tab, :mouse, place_of(tab, "Follow the action"))
  wait(180ms)
  tab.pointer_down()
  wait(1s)
  tab.pointer_up()
  tab.press_in("5×", "enter")
  wait(500ms)
  expect tab.is_disabled("Clear cones") and is_on(tab, "5×")
}

test "a double press on Follow the action doesn't move Rewind, which takes its place" {
  set_time_limit(15m)
  pointer = each(Pointer.all)
  tab = open_with(pointer)
  hurry_to(tab, "240 of 240")
  set_up(tab, "/?seed=2", :village)
  at = place_of(tab, "Follow the action") + vec2(30, 0)
  press_twice(tab, pointer, at)
  expect tab.value("Rewind") == "100"
  press_at(tab, pointer, at)
  expect tab.value("Rewind") != "100"
}

// What's open, and the controls that open it.
table Scene | steps: List<Text>                            | within: Str {
  village   | ["Drop cones"]                               | "main"
  card      | ["Pick a rider"]                             | ".stage"
  album     | ["Drop cones", "Scrapbook"]                  | ".album"
  question  | ["Drop cones", "Scrapbook", "Remove page 1"] | ".confirm"
}

// Puts the tab back at `home`, paused in a close-up of the car park. Only the keyboard is used.
fn set_up(tab: BrowserTab, home: Str, scene: Scene) {
  while tab.count(css("dialog[open]")) > 0 { tab.press("escape") }
  while tab.address() != home {
    tab.back()
    wait_to_come_back(tab)
  }

  tab.store(:local, scrapbook.key_prefix + link.encode(Diary { seed: 1 }), "no picture")
  for key in "0 + + + +".words() { tab.press_in(css("canvas"), key) }
  for control in ["Pause"] + scene.steps { tab.press_in(control, "enter") }
  wait(500ms)
}

// Presses each button of each scene twice, across its middle, and gives those that did harm.
fn harmful_controls(tab: BrowserTab, pointer: Pointer, scenes: [Scene]) -> List<Text> {
  (home, was_replay) = (tab.address(), tab.is_visible("Replay"))
  var harmful = List<Text>()
  tab.set_frame_rate(6)
  for scene in scenes {
    set_up(tab, home, scene)
    buttons = css("{scene.within} button:enabled")
    for k, label in tab.texts(buttons) {
      set_up(tab, home, scene)
      (box, deeds) = (tab.bounding_boxes(buttons)[k], deeds_saved(tab))
      slip = vec2(min(14, F32(box.width) / 2 - 4), 0)
      press_at(tab, pointer, middle_of(box) + slip)
      wait(180ms)
      press_at(tab, pointer, middle_of(box) - slip)
      wait(500ms)
      is_for_leaving = label == "Take over" or label == "Tomorrow" or label.ends_with("Seed 1")
      is_replay = label == "Watch again" or (was_replay and not is_for_leaving)
      cheers = if label == "Cheer!" { 2 } else { 0 }
      if deeds_saved(tab) != deeds + cheers
          or tab.count(css("button:disabled", text: "Clear cones")) == 0
          or (tab.count(css(".replay")) == 1) != is_replay {
        harmful.push("{scene.name} {k}: {label}")
        while tab.count(css("dialog[open]")) > 0 { tab.press("escape") }
        if tab.is_enabled("Clear cones") { tab.press_in("Clear cones", "enter") }
      }
    }
  }

  harmful
}

fn open_with(pointer: Pointer) -> BrowserTab {
  match pointer {
    :mouse => open_untouched(2, 1280, 800)
    :finger => open_untouched(2, 390, 660, has_touch_screen: true)
  }
}

test "no control that's pressed twice drops a cone or cheers, unless it's for that" {
  set_time_limit(30m)
  pointer = each(Pointer.all)
  expect harmful_controls(open_with(pointer), pointer, Scene.all) == []
}

test "no control that's pressed twice ends a replay, unless it's for that" {
  set_time_limit(30m)
  pointer = each(Pointer.all)
  tab = open_with(pointer)
  tab.visit(link_to(Diary { seed: 2 }))
  tab.set_gpu_drawing(false)
  wait(250ms)
  expect harmful_controls(tab, pointer, Scene.all) == []
}

test "no control that's pressed twice at dinner does any such harm" {
  set_time_limit(30m)
  pointer = each(Pointer.all)
  tab = open_with(pointer)
  hurry_to(tab, "240 of 240")
  expect harmful_controls(tab, pointer, [:village]) == []
}
