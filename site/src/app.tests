import shading { Vec2, vec2 }
import test_tabs { BoundingBox, BrowserTab, TestColor, css, open_blank_tab, open_tab, wait }
import ./camera { Camera }
import ./ride/afternoon { Afternoon }
import ./playing { play_to }
import ./still_life/study { Study, Subject }
import ./tabs {
  crowded_sizes, followed_rider, hurry_to, is_on, is_painted, middle_of, open_untouched,
  open_village, overlays, pixel_of, pixel_shows, point_at, show_all, shows, skip, tap, wait_for,
}
import ./village

with test_tabs

// In a close-up, whether this colour is anywhere on a circle of this many metres about the middle.
fn close_up_shows(tab: BrowserTab, radius: F64, hex: Int) -> Bool {
  box = tab.bounding_box(css("canvas"))
  reach = radius * box.height / 38
  List.filled_by(42, k => F64(k) * 0.15).any(angle => {
    pixel_shows(tab, box.width / 2 + angle.cos() * reach, box.height / 2 + angle.sin() * reach, hex)
  })
}

test "the empty car park has beds of colour around it" {
  set_time_limit(15m)
  tab = open_village()
  expect shows(tab, vec2(70, 36), 0x3e3a39)
  expect shows(tab, vec2(51, -9), 0x8ab83a) and shows(tab, vec2(-9, 56), 0xc89c52)
  expect shows(tab, vec2(181.5, -1), 0x8c1f24)    // The sign is red side up.
  expect shows(tab, vec2(10.5, -15.4), 0x4c6a34)  // No garage door is out over the lawn yet.
  expect shows(tab, vec2(157, 10), 0xd05448)      // This is the first table.
}

test "dragging moves the view, until the camera is let go" {
  set_time_limit(15m)
  tab = open_village()
  tab.click("Pause")
  point_at(tab, vec2(-9, 56))
  tab.pointer_down()
  point_at(tab, vec2(30, 56))
  tab.pointer_up()
  skip(tab, 0s)
  expect shows(tab, vec2(30, 56), 0xc89c52)  // The bunker is now where the car park was.
  tab.click("Follow the action")
  skip(tab, 3s)
  expect shows(tab, vec2(30, 56), 0x3e3a39) and shows(tab, vec2(-9, 56), 0xc89c52)
}

fn shows_the_whole_village(tab: BrowserTab) -> Bool {
  shows(tab, vec2(-9, 56), 0xc89c52) and shows(tab, vec2(157, 10), 0xd05448)
}

test "zooming before the GPU has started doesn't lose the village" {
  set_time_limit(15m)
  tab = open_village()
  tab.lose_gpu(missing_for: 1s)
  tab.reload()
  tab.click("Zoom in")
  tab.scroll_by(css("canvas"), 0.0, -100.0)
  skip(tab, 3s)
  expect shows_the_whole_village(tab)
}

test "Show all brings back the whole village" {
  set_time_limit(15m)
  tab = open_village()
  for _ in 0..5 { tab.press_in(css("canvas"), "left") }
  show_all(tab)
  expect shows_the_whole_village(tab)
}

test "Show all and its key both work after a zoom into a corner, or a ride with somebody" {
  set_time_limit(15m)
  tab = open_village()
  tab.click("Pause")
  tab.click("Pick a rider")
  for (rides, uses_key) in [(false, false), (false, true), (true, false), (true, true)] {
    if rides {
      tab.click("Ride along")
    } else {
      tab.click("Zoom in")
      for key in ["right", "down", "right", "down"] { tab.press_in(css("canvas"), key) }
    }

    wait(1s)
    if uses_key { tab.press_in(css("canvas"), "0") } else { tab.click("Show all") }
    skip(tab, 0s)
    expect shows_the_whole_village(tab)
  }
}

test "a tap drops a cone, and another picks it up" {
  set_time_limit(15m)
  (tab, place, corner) = (open_village(), vec2(70, 40), vec2(70.75, 40.75))
  tap(tab, place)
  skip(tab, 0s)
  expect shows(tab, corner, 0xe04e12)
  tap(tab, place)
  skip(tab, 0s)
  expect shows(tab, corner, 0x3e3a39) and tab.is_disabled("Clear cones")

  tap(tab, place)
  tap(tab, place + vec2(4, 0))
  expect tab.has_text(css(".remark"), "Leave room for a scooter between the cones.")
  tab.click("Clear cones")
  skip(tab, 0s)
  expect shows(tab, corner, 0x3e3a39)

  // The test at dusk finds the cherry here.
  tap(tab, vec2(19.5, 13.5))
  expect tab.has_text(css(".remark"), "That's where the cherry goes.")
  expect tab.is_disabled("Clear cones")
}

test "a right click doesn't drop a cone" {
  set_time_limit(15m)
  tab = open_village()
  tab.right_click(css("canvas"))
  wait(500ms)
  expect tab.is_disabled("Clear cones")
}

type Gesture = click | finger | enter | held_enter | right_click | drag | two_fingers

fn perform(tab: BrowserTab, gesture: Gesture) {
  canvas = css("canvas")
  match gesture {
    :click => tab.click(canvas)
    :finger => tab.tap(canvas)
    :enter => tab.press_in(canvas, "enter")
    :held_enter => {
      tab.focus(canvas)
      tab.key_down("enter")
      tab.key_repeat("enter")
      tab.key_up("enter")
    }
    :right_click => tab.right_click(canvas)
    :drag => {
      point_at(tab, vec2(70, 40))
      tab.pointer_down()
      point_at(tab, vec2(80, 40))
      tab.pointer_up()
    }
    :two_fingers => {
      for finger in 1..=2 {
        tab.finger_down(canvas, 300.0 + F64(finger) * 50, 200.0, finger)
      }

      for finger in 1..=2 { tab.finger_up(finger) }
    }
  }
}

test "one tap drops one cone, and no other gesture drops any" {
  set_time_limit(15m)
  tab = open_village()
  var taps = List<Gesture>()
  for gesture in Gesture.all {
    perform(tab, gesture)
    wait(500ms)
    if tab.is_disabled("Clear cones") { continue }
    taps.push(gesture)
    tab.click("Clear cones")
  }

  expect taps == [:click, :finger, :enter, :held_enter]
}

test "someone who tabs to the village is shown where Enter will tap" {
  set_time_limit(15m)
  tab = open_tab("/")
  tab.resize(820, 560)
  canvas = tab.bounding_box(css("canvas"))
  expect not tab.is_visible(css(".aim"))
  tab.press("tab")
  expect tab.is_focused(css("canvas")) and tab.is_visible(css(".aim"))
  expect (middle_of(tab.bounding_box(css(".aim"))) - middle_of(canvas)).length() < 1
}

test "Enter drops a cone where it's aimed, however the keys have moved the view" {
  set_time_limit(15m)
  tab = open_village()
  tab.click("Pause")
  for keys in ["+ + + left up", "- right right right down"] {
    for key in keys.words() { tab.press_in(css("canvas"), key) }
    tab.press("enter")
    skip(tab, 0s)
    aim = middle_of(tab.bounding_box(css(".aim")))
    seen = tab.color_at(css("canvas"), aim.x, aim.y)
    expect seen.r > seen.b + 100
  }
}

test "a rider can be met, followed, cheered and traced" {
  set_time_limit(15m)
  tab = open_village()
  tab.click("Pick a rider")
  skip(tab, 22s)
  tab.click("Pause")
  tab.click("Someone else")
  tab.click("Ride along")
  tab.click("Their tracks")
  skip(tab, 4s)
  expect tab.texts(css(".rider .hand, .rider h2")) == ["Speed demon", "Blodwen Butterworth"]
  (paintwork, halo, heart, veil) = (0xe8352a, 0xffe27a, 0xff5c8a, 0x0a0a0c)
  expect close_up_shows(tab, 0.95, paintwork) and close_up_shows(tab, 2.5, halo)
  expect not close_up_shows(tab, 3.7, heart)

  tab.click("Cheer!")
  skip(tab, 0s)
  expect close_up_shows(tab, 3.7, heart)

  tab.click("Ride along")
  skip(tab, 4s)
  tap(tab, vec2(130, 80))
  skip(tab, 0s)
  expect tab.texts(css(".rider h2")) != ["Blodwen Butterworth"] and shows(tab, vec2(83, 15), veil)
  tab.click("Close")
  skip(tab, 0s)
  expect tab.count(css(".rider")) == 0 and shows(tab, vec2(83, 15), 0x3e3a39)
}

fn ride_with_blodwen() -> BrowserTab {
  tab = open_village()
  tab.click("Pick a rider")
  wait(22s)
  tab.click("Someone else")
  tab.click("Ride along")
  wait(4s)
  expect tab.texts(css(".rider h2")) == ["Blodwen Butterworth"]
  tab
}

// How many pixels there are to a metre when a ride begins.
fn usual_scale(tab: BrowserTab) -> F64 { tab.bounding_box(css("canvas")).height / 38 }

// Whether the chosen rider's halo is round the middle of the canvas, at this many pixels to a
// metre. It's a bright ring inside a dark one, in any light, and a heart or two may lie over it.
fn follows_at(tab: BrowserTab, scale: F64, right_of_middle: F64 = 0.0) -> Bool {
  skip(tab, 0s)
  box = tab.bounding_box(css("canvas"))
  (left, top) = (box.width / 2 + right_of_middle, box.height / 2)
  matches = List.filled_by(8, k => F64(k) * 0.785).count(angle => {
    (x, y) = (angle.cos() * scale, angle.sin() * scale)
    bright = tab.color_at(css("canvas"), left + x * 2.5, top + y * 2.5)
    dark = tab.color_at(css("canvas"), left + x * 2.75, top + y * 2.75)
    dark.r < 70 and bright.r > max(dark.r + 50, bright.b)
  })

  matches >= 6
}

test "Zoom in doesn't lose the rider who's being followed" {
  set_time_limit(15m)
  tab = ride_with_blodwen()
  tab.click("Zoom in")
  wait(3s)
  expect not tab.is_visible("Follow the action") and is_on(tab, "Ride along")
  expect follows_at(tab, usual_scale(tab) * 2)
}

// Every way to move the view. `zoom` is none for those that take it somewhere else.
table Move       | zoom: F64? {
  zoom_in        | 2.0
  zoom_out       | 0.5
  plus           | 2.0
  minus          | 0.5
  wheel          | 1.35
  sideways_wheel | 1.0
  pinch          | 1.6
  drag           | none
  arrow          | none
  show_all       | none
  zero           | none
}

fn make(tab: BrowserTab, move: Move) {
  canvas = css("canvas")
  match move {
    :zoom_in => tab.click("Zoom in")
    :zoom_out => tab.click("Zoom out")
    :plus => tab.press_in(canvas, "+")
    :minus => tab.press_in(canvas, "-")
    :wheel => tab.scroll_by(canvas, 0.0, -100.0)
    :sideways_wheel => tab.scroll_by(canvas, 100.0, 0.0)
    :pinch => {
      // This is in a corner. Its middle moves 30 pixels, and one finger slides on after the other
      // has lifted.
      tab.finger_down(canvas, 640.0, 40.0, 1)
      tab.finger_down(canvas, 740.0, 40.0, 2)
      tab.finger_move(canvas, 800.0, 40.0, 2)
      tab.finger_up(2)
      tab.finger_move(canvas, 640.0, 60.0, 1)
      tab.finger_up(1)
    }
    :drag => {
      tab.finger_down(canvas, 500.0, 200.0)
      tab.finger_move(canvas, 600.0, 200.0)
      tab.finger_up()
    }
    :arrow => tab.press_in(canvas, "left")
    :show_all => tab.click("Show all")
    :zero => tab.press_in(canvas, "0")
  }
}

test "a zoom only changes how close a ride is, and any other move of the view ends it" {
  set_time_limit(15m)
  tab = ride_with_blodwen()
  tab.click("Their tracks")
  var wrong = List<Move>()
  for move in Move.all {
    make(tab, move)
    wait(3s)
    (is_riding, is_steered) = (is_on(tab, "Ride along"), tab.is_visible("Follow the action"))
    is_right = if move.zoom is some(zoom) {
      is_riding and not is_steered and follows_at(tab, usual_scale(tab) * zoom)
    } else {
      is_steered and not is_riding
    }

    if not is_right { wrong.push(move) }
    expect tab.texts(css(".rider h2")) == ["Blodwen Butterworth"] and is_on(tab, "Their tracks")

    // The next ride starts from the usual close-up, whatever became of this one.
    if is_riding { tab.click("Ride along") }
    tab.click("Ride along")
    wait(3s)
  }

  expect wrong == []
}

test "the closest ride keeps up with a speed demon at 5×, and carries on with someone else" {
  set_time_limit(15m)
  tab = ride_with_blodwen()
  for _ in 0..3 { tab.click("Zoom in") }
  tab.click("5×")
  while not tab.has_text(css(".doing"), "Tucking in") {
    wait(6s)
    expect follows_at(tab, 60.0) and tab.is_disabled("Zoom in")
  }

  tab.click("Someone else")
  wait(500ms)
  expect tab.texts(css(".rider h2")) == ["Sidney Chen"] and is_on(tab, "Ride along")
  expect follows_at(tab, 60.0)
}

// Where the camera means to settle at this time, if nobody has touched anything.
fn usual_view(tab: BrowserTab, seed: Int, seconds: F32) -> Camera {
  var afternoon = Afternoon(seed)
  play_to(edit afternoon, :seconds(seconds))
  box = tab.bounding_box(css("canvas"))
  window = vec2(F32(box.width), F32(box.height))
  Camera.framing(camera.best_view(afternoon, window, 0), window)
}

// The colour where this camera would show a place, or none if that's off the screen.
fn seen_through(tab: BrowserTab, lens: Camera, at: Vec2) -> TestColor? {
  pixel = (at - lens.area().top_left) * lens.scale
  if not (0 <= pixel.x < lens.window.x and 0 <= pixel.y < lens.window.y) { return none }
  tab.color_at(css("canvas"), F64(pixel.x), F64(pixel.y))
}

// Whether all four corners of the gilded frame are where this camera would show them.
fn shows_the_frame(tab: BrowserTab, lens: Camera) -> Bool {
  [vec2(-1.3, -1.3), vec2(145.3, -1.3), vec2(-1.3, 91.3), vec2(145.3, 91.3)].all(corner => {
    seen_through(tab, lens, corner) is some(seen) and seen.r > seen.g > seen.b + 40
  })
}

test "after a drag has ended a ride, the view stays put, and then follows the action" {
  set_time_limit(15m)
  tab = ride_with_blodwen()
  tab.click("Pause")
  tab.click("Zoom in")
  make(tab, :drag)
  wait(3s)
  expect follows_at(tab, usual_scale(tab) * 2, right_of_middle: 100.0)

  tab.click("Follow the action")
  skip(tab, 5s)
  expect not is_on(tab, "Ride along") and not tab.is_visible("Follow the action")
  expect shows_the_frame(tab, usual_view(tab, 0, 27))

  tab.click("Ride along")
  wait(3s)
  expect follows_at(tab, usual_scale(tab))
}

test "a ride with nobody, begun while the GPU was away, doesn't swallow the viewer's zooms" {
  set_time_limit(15m)
  tab = open_village()
  tab.click("Pick a rider")
  wait(500ms)
  tab.lose_gpu(missing_for: 1s)
  tab.click("Close")
  tab.click("Ride along")
  wait(5s)
  tab.click("Zoom in")
  expect tab.count(css(".rider")) == 0 and tab.is_visible("Follow the action")
}

// The colours of a hundred places on the car park, a minute into the afternoon.
fn picture_after_a_minute(looks_around: Bool) -> List<TestColor> {
  tab = open_village()
  tab.click("5×")
  if looks_around { tab.click("Pick a rider") }
  for move in Move.all {
    wait(500ms)
    if looks_around and not is_on(tab, "Ride along") { tab.click("Ride along") }
    wait(500ms)
    if looks_around { make(tab, move) }
  }

  for control in ["Pause", "Drop cones"] { tab.click(control) }
  show_all(tab)
  colors = List.filled_by(100, k => {
    (x, y) = pixel_of(tab, vec2(F32(k % 10), F32(k / 10)) * vec2(10, 4) + vec2(25, 33))
    tab.color_at(css("canvas"), x, y)
  })

  tab.close()
  colors
}

test "looking around doesn't change the afternoon" {
  set_time_limit(15m)
  untouched = picture_after_a_minute(false)
  expect Set.of(untouched).size > 50 and picture_after_a_minute(true) == untouched
}

test "pressing Pick a rider again doesn't take the viewer's rider away" {
  set_time_limit(15m)
  tab = ride_with_blodwen()
  tab.click("Their tracks")
  tab.click("Pick a rider")
  wait(500ms)
  expect tab.texts(css(".rider h2")) == ["Blodwen Butterworth"]
  expect is_on(tab, "Ride along") and is_on(tab, "Their tracks")
}

test "choosing what's already chosen changes nothing on the page" {
  set_time_limit(15m)
  tab = open_village()
  tab.click("Pause")
  var changed = Set<Text>()
  for control in [css("canvas"), "Pick a rider", "Someone else", "Their tracks", "Ride along"] {
    tab.click(control)
    wait(500ms)
    for chosen in tab.texts(css(".segmented [aria-pressed=true]")) {
      before = tab.screen()
      tab.click(chosen)
      wait(500ms)
      if tab.screen() != before { changed.add(chosen) }
    }
  }

  expect changed == Set<Text>() and is_on(tab, "Ride along")
}

test "on a phone that's held sideways, a rider's card doesn't cover Follow the action" {
  set_time_limit(15m)
  tab = open_village()
  tab.click("Pick a rider")
  tab.resize(740, 340)
  wait(500ms)
  expect not tab.bounding_box(css(".rider")).overlaps(tab.bounding_box("Follow the action"))
}

fn expect_room_for_everything(tab: BrowserTab) {
  expect tab.bounding_boxes(overlays()).size == 8
  expect crowded_sizes(tab) == Set<(Int, Int)>()
}

// Seed 1026 has the longest title and very long names, and a touch screen has taller buttons.
// Together they leave the least room for the village.
test "all afternoon and at every size, nothing covers the followed rider or a control" {
  set_time_limit(15m)
  (seed, has_touch_screen) = each((0, false), (1026, false), (1026, true))
  tab = open_village(seed: seed, has_touch_screen: has_touch_screen)

  // The excuse for these two cones is still up when the ride begins.
  tap(tab, vec2(157, 10))
  tap(tab, vec2(157, 20))
  expect tab.has_text(css(".remark"), "Cones belong on the car park.")
  for control in ["Pick a rider", "Ride along", "5×"] {
    tab.click(control)
    wait(250ms)
  }

  var remarks = Set<Text>(), crowded = Set<(Int, Int)>()
  while not remarks.has("Everybody has a table. Dinner is served.") {
    remark = tab.texts(css(".remark"))[0]
    if not remarks.has(remark) {
      for size in crowded_sizes(tab) { crowded.add(size) }
    }

    remarks.add(remark)
    wait(500ms)
  }

  expect crowded == Set<(Int, Int)>()
  expect remarks.size >= 14 and tab.is_visible("Rewind")
  tab.click("Show all")
  expect_room_for_everything(tab)
}

test "on a small phone that's held sideways, Rewind doesn't hide the rider who's being followed" {
  set_time_limit(15m)
  tab = open_village()
  tab.click("5×")
  wait(50s)
  tab.click("Pick a rider")
  wait(500ms)
  tab.click("Ride along")
  wait(4s)
  tab.resize(568, 320)
  expect tab.texts(css(".rider h2")) == ["Maud Pickles"]
  expect not tab.bounding_box(css(".rewind")).overlaps(followed_rider(tab))
}

test "a browser without WebGPU is told so" {
  expect open_tab("/").is_visible("This page needs WebGPU.")
}

test "at four o'clock the sign flips, the garages open, and the sketch begins" {
  set_time_limit(15m)
  tab = open_village()
  expect tab.texts(css(".tally")) == ["3:59 pm · 0 of 240 seated"]
  skip(tab, 2s)
  expect tab.texts(css(".tally")) == ["4:00 pm · 0 of 240 seated"]
  expect tab.has_text(css(".remark"), "Four o'clock!")
  expect shows(tab, vec2(181.5, -1), 0x1d7a45)
  skip(tab, 500ms)
  expect shows(tab, vec2(10.5, -15.4), 0x8fd0c0)  // This is the first garage's door.

  // The top of the sundae is outlined in pink.
  skip(tab, 30s)
  expect List.filled_by(12, k => vec2(19, 9.5 + F32(k) * 0.15)).any(at => shows(tab, at, 0xb07c76))
}

test "after 11:59 pm comes 12:00 am" {
  set_time_limit(30m)
  tab = open_untouched(8, 320, 520)
  hurry_to(tab, "11:59")
  expect tab.texts(css(".tally")) == ["11:59 pm · 240 of 240 seated"]
  while tab.has_text(css(".tally"), "11:59") { wait(250ms) }
  expect tab.texts(css(".tally")) == ["12:00 am · 240 of 240 seated"]
}

test "in a wide window, the diner's whole sign is in view beside the whole picture" {
  set_time_limit(15m)
  tab = open_untouched(7, 1280, 800)
  for (clock, seconds) in [("4:09", F32(29)), ("4:25", 77)] {
    wait_for(tab, clock)
    skip(tab, 0s)
    lens = usual_view(tab, 7, seconds)
    expect shows_the_frame(tab, lens)
    for corner in [vec2(151.5, -22), vec2(190.5, 2.3)] {
      expect seen_through(tab, lens, corner) is not none
    }

    // These are the clock's face, and the green above the word DINER.
    expect seen_through(tab, lens, vec2(157, -13.5)) is some(face) and min(face.r, face.b) > 200
    expect seen_through(tab, lens, vec2(176, -19.5)) is some(roof) and roof.g > roof.r + 40
  }
}

test "the tracks show the meatloaf, and do again after the GPU is lost" {
  set_time_limit(15m)
  tab = open_village()
  tab.click("5×")
  skip(tab, 24s)
  tab.click("Pause")
  expect is_painted(tab, vec2(61, 38), 0xb02418) and is_painted(tab, vec2(86, 50), 0xefdca6)
  tab.lose_gpu()
  skip(tab, 8s)
  expect is_painted(tab, vec2(61, 38), 0xb02418) and is_painted(tab, vec2(86, 50), 0xefdca6)
}

// Of forty places that are spread over a subject, how many show the colour that the study has
// there.
fn likeness_on_screen(tab: BrowserTab, dinner: Study, subject: Subject) -> Int {
  cells = List.filled_by(study.cell_count, k => k).filter(k => dinner.cells[k].subject == subject)
  List.filled_by(40, k => cells[cells.size * (2 * k + 1) / 80]).count(cell => {
    (x, y) = pixel_of(tab, study.middle_of(cell))
    seen = tab.color_at(css("canvas"), x, y)
    gap = shading.rgb(F32(seen.r), F32(seen.g), F32(seen.b)) / 255 - dinner.cells[cell].color
    [gap.r, gap.g, gap.b].all(channel => channel.abs() < 0.15)
  })
}

test "by dusk everybody is eating, and the cherry shines" {
  set_time_limit(60m)
  tab = open_village()
  tab.click("5×")
  skip(tab, 36s)
  (shine, cheek, bunker) = (vec2(17.75, 12.25), vec2(19.5, 13.5), vec2(-11, 56))
  expect shows(tab, shine, 0xcc2020) and shows(tab, cheek, 0xb01c1c)

  skip(tab, 16s)
  expect shows(tab, shine, 0xfbf6e9)
  expect not shows(tab, bunker, 0xc89c52)
  expect tab.has_text(css(".tally"), "· 240 of 240 seated")
  expect tab.is_visible("Everybody has a table. Dinner is served.")
  expect is_painted(tab, vec2(126, 24), 0x80101f)  // This is the claret.
  dinner = Menu(0).study()
  for subject in Subject.all.filter(one => one != :glint) {
    expect likeness_on_screen(tab, dinner, subject) > (if subject == :backdrop { 36 } else { 26 })
  }

  // The last seat is the slowest rider's, and the shine is the only part of the cherry that's
  // theirs.
  tab.click("Pause")
  tab.click("Pick a rider")
  tap(tab, village.seat_pose(239).place(0.95, 0))
  tab.click("Their tracks")
  skip(tab, 0s)
  expect tab.texts(css(".hand, .doing")) == ["The slowest", "Tucking in at table 40."]
  expect shows(tab, shine, 0xe8dab0) and shows(tab, cheek, 0x301010)
  tab.click("Close")

  tab.type("Rewind", "0")
  skip(tab, 0s)
  expect is_painted(tab, vec2(126, 24), 0x3e3a39)

  tab.click("Pick a rider")
  skip(tab, 0s)
  tab.click("Ride along")
  skip(tab, 4s)
  expect close_up_shows(tab, 2.1, 0xffe8c0)  // A diner has a plate, in the candlelight.
  tab.click("Show all")
  expect_room_for_everything(tab)

  tab.click("Tomorrow")
  skip(tab, 500ms)
  expect tab.texts(css(".tally")) == ["3:59 pm · 0 of 240 seated"] and shows(tab, bunker, 0xc89c52)
}

// Whether the slowest rider's balloon is near enough to the middle for their table to be in view.
// Nothing else at the diner is so wide and so blue.
fn shows_the_balloon(tab: BrowserTab) -> Bool {
  middle = middle_of(tab.bounding_box(css("canvas")))
  places = List.filled_by(625, k => (vec2(F32(k % 25), F32(k / 25)) - 12) * 7)
  places.sorted_by(at => at.length().to_int_clamped()).any(at => {
    [vec2(-7, 0), vec2(7, 0), vec2(0, -7), vec2(0, 7)].all(edge => {
      pixel = middle + at + edge
      seen = tab.color_at(css("canvas"), F64(pixel.x), F64(pixel.y))
      seen.b > seen.g > seen.r + 30
    })
  })
}

fn framing(tab: BrowserTab, top_left: Vec2, size: Vec2) -> Camera {
  box = tab.bounding_box(css("canvas"))
  Camera.framing(shading.Camera2d { top_left, size }, vec2(F32(box.width), F32(box.height)))
}

test "an upright phone shows the shine, then the slowest rider's table, and then the picture" {
  set_time_limit(15m)
  tab = open_untouched(10, 390, 800)
  wait(190s)
  wait_for(tab, "is adding the shine", within: ".remark")
  skip(tab, 0s)
  cherry = Menu(10).study().cherry
  for at in [cherry + vec2(2, 0), cherry - vec2(0, 2.5)] {
    expect seen_through(tab, framing(tab, cherry - 19, vec2(38, 38)), at) is some(seen)
      and seen.r > seen.g * 3
  }

  wait_for(tab, "240 of 240")
  skip(tab, 0s)
  expect shows_the_balloon(tab)
  skip(tab, 9s)
  expect shows_the_frame(tab, framing(tab, vec2(-4, -14), vec2(152, 118)))
}

type Viewer = watching | dragged | riding

test "at 5× too, a phone follows the slowest in to dinner, unless the viewer has the camera" {
  set_time_limit(15m)
  tab = open_untouched(4, 390, 800)  // This cherry is only a moment's dash from the diner.
  viewer = each(Viewer.all)
  tab.click("5×")
  var dragged = framing(tab, vec2(-26, -26), vec2(218, 142))
  match viewer {
    :watching => {}
    :dragged => {
      tab.finger_down(css("canvas"), 200.0, 200.0)
      tab.finger_move(css("canvas"), 230.0, 300.0)
      tab.finger_up()
      dragged.drag(vec2(200, 200), vec2(230, 300), 1)
    }
    :riding => {
      tab.click("Pick a rider")
      wait(250ms)
      tab.click("Ride along")
      tab.click("Zoom in")
    }
  }

  wait(38s)
  wait_for(tab, "240 of 240")
  skip(tab, 0s)
  match viewer {
    :watching => expect shows_the_balloon(tab)
    :dragged => expect shows_the_frame(tab, dragged)
    :riding => expect follows_at(tab, 390.0 / 38 * 2)
  }
}

test "the address chooses the menu, and tomorrow has another" {
  tab = open_tab("/?seed=1")
  expect tab.texts(css("h1")) == ["The Colonel's Trout, with Lemon"]
  expect tab.is_visible("with buttered mash and peas, bottomless decaf, and a nervous jelly")
  tab.click("Tomorrow")
  wait(1s)
  expect tab.texts(css("h1")) == ["Somebody's Birthday Roast Chicken"]
  expect tab.address() == "/?seed=2"
}

test "yesterday's rider doesn't stay on while the GPU is away" {
  set_time_limit(15m)
  tab = open_village()
  tab.click("Pick a rider")
  wait(500ms)
  expect tab.count(css(".rider")) == 1
  tab.lose_gpu()
  tab.click("Tomorrow")
  expect tab.count(css(".rider")) == 0
}

test "whatever was done today, tomorrow's page reads as it would on a first visit" {
  set_time_limit(15m)
  tab = open_village()
  for control in [css("canvas"), "5×", "Pick a rider", "Ride along", "Their tracks", "Zoom in"] {
    tab.click(control)
    wait(500ms)
  }

  if each(false, true) { tab.click("Show all") }
  if each(false, true) { tab.lose_gpu(missing_for: 1m) }
  tab.click("Tomorrow")
  wait(3s)
  tomorrow = tab.screen()
  first_visit = open_blank_tab()
  first_visit.resize(820, 560)
  first_visit.set_frame_rate(4)
  first_visit.visit("/?seed=1")
  first_visit.set_gpu_drawing(false)
  wait(3s)
  expect tomorrow == first_visit.screen()
}
