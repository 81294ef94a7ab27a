import shading { vec2 }
import test_tabs { BoundingBox, BrowserTab, css, wait }
import ./tabs {
  all_fit, crowded_sizes, middle_of, open_untouched, open_village, pixel_shows, press_at, shows,
  skip, tap, wait_for, windows,
}
import ./village

with test_tabs

// Rides along with the first of the friends.
fn ride_with(seed: Int, width: Int, height: Int, has_touch_screen: Bool = false) -> BrowserTab {
  tab = open_untouched(seed, width, height, has_touch_screen: has_touch_screen)
  for control in ["Pick a rider", "Ride along", "5×"] {
    tab.click(control)
    wait(250ms)
  }

  tab
}

fn card(tab: BrowserTab) -> List<Text> { tab.texts(css(".rider h2, .doing")) }

test "Rosa goes in to dinner with Stanley, and he's in the next seat" {
  set_time_limit(15m)
  tab = ride_with(8, 820, 560)
  wait_for(tab, "On the way", within: ".doing")
  skip(tab, 0s)
  expect card(tab) == ["Rosa Nakamura", "On the way to table 6 with Stanley Sprout."]
  wait_for(tab, "Tucking in", within: ".doing")
  skip(tab, 0s)
  expect card(tab) == ["Rosa Nakamura", "Tucking in at table 6 with Stanley Sprout."]

  // Rosa has seat 31 and is in the middle of a close-up, which is 38 metres high.
  box = tab.bounding_box(css("canvas"))
  next_seat = village.seat_pose(30).place(0.95, 0) - village.seat_pose(31).place(0.95, 0)
  press_at(tab, :mouse, middle_of(box) + next_seat * F32(box.height / 38))
  wait(500ms)
  expect card(tab) == ["Stanley Sprout", "Tucking in at table 6 with Rosa Nakamura."]
}

// Whether these parts of the card are all within it, with none of them over another.
fn card_shows(tab: BrowserTab, parts: Str) -> Bool {
  whole = tab.bounding_box(css(".rider"))
  boxes = tab.bounding_boxes(css(".rider :is({parts})"))
  within = boxes.map(box => BoundingBox { ..box, x: box.x - whole.x, y: box.y - whole.y })
  all_fit(within, whole.width.to_int_clamped(), whole.height.to_int_clamped())
}

test "on a small phone, all of Rosa's card shows as she goes in and parks, and she isn't covered" {
  set_time_limit(15m)
  (width, height) = each((320, 520), (568, 320))
  tab = ride_with(8, width, height)
  for doing in ["On the way", "Tucking in"] {
    wait_for(tab, doing, within: ".doing")
    skip(tab, 0s)
    expect card_shows(tab, ".hand, h2, .story, .doing, .choices button")
    expect crowded_sizes(tab) == Set<(Int, Int)>()
    tab.resize(width, height)
  }
}

// Seed 1026 has very long names, and a touch screen has taller buttons.
test "where a card has to scroll, it still shows who's dining with whom" {
  set_time_limit(15m)
  tab = ride_with(1026, 320, 520, has_touch_screen: true)
  wait_for(tab, "Tucking in", within: ".doing")
  skip(tab, 0s)
  expect card(tab) == ["Hyacinth Winterbottom", "Tucking in at table 3 with Chandra Higginbottom."]
  for (width, height) in windows {
    tab.resize(width, height)
    expect card_shows(tab, "h2, .doing, .choices button")
  }
}

// In a close-up, whether this colour is anywhere on a circle of this many metres about the middle.
pub fn close_up_shows(tab: BrowserTab, radius: F64, hex: Int) -> Bool {
  box = tab.bounding_box(css("canvas"))
  reach = radius * box.height / 38
  List.filled_by(42, k => F64(k) * 0.15).any(angle => {
    pixel_shows(tab, box.width / 2 + angle.cos() * reach, box.height / 2 + angle.sin() * reach, hex)
  })
}

test "a rider can be met, followed, cheered and traced" {
  set_time_limit(15m)
  tab = open_village()
  tab.click("Pick a rider")
  skip(tab, 22s)
  tab.click("Pause")
  tab.click("Someone else")
  tab.click("Ride along")
  tab.click("Their tracks")
  skip(tab, 4s)
  expect tab.texts(css(".rider .hand, .rider h2")) == ["Speed demon", "Blodwen Butterworth"]
  (paintwork, halo, heart, veil) = (0xe8352a, 0xffe27a, 0xff5c8a, 0x0a0a0c)
  expect close_up_shows(tab, 0.95, paintwork) and close_up_shows(tab, 2.5, halo)
  expect not close_up_shows(tab, 3.7, heart)

  tab.click("Cheer!")
  skip(tab, 0s)
  expect close_up_shows(tab, 3.7, heart)

  tab.click("Ride along")
  skip(tab, 4s)
  tap(tab, vec2(130, 80))
  skip(tab, 0s)
  expect tab.texts(css(".rider h2")) != ["Blodwen Butterworth"] and shows(tab, vec2(83, 15), veil)
  tab.click("Close")
  skip(tab, 0s)
  expect tab.count(css(".rider")) == 0 and shows(tab, vec2(83, 15), 0x3e3a39)
}
