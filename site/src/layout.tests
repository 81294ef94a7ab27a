// At every size of window, nothing covers a control or the rider who's being followed.
import shading { vec2 }
import test_tabs { BrowserTab, css, wait }
import ./tabs { crowded_sizes, followed_rider, open_village, overlays, tap }

with test_tabs

test "on a phone that's held sideways, a rider's card doesn't cover Follow the action" {
  set_time_limit(15m)
  tab = open_village()
  tab.click("Pick a rider")
  tab.resize(740, 340)
  wait(500ms)
  expect not tab.bounding_box(css(".rider")).overlaps(tab.bounding_box("Follow the action"))
}

pub fn expect_room_for_everything(tab: BrowserTab) {
  expect tab.bounding_boxes(overlays()).size == 8
  expect crowded_sizes(tab) == Set<(Int, Int)>()
}

// Seed 1026 has the longest title and very long names, and a touch screen has taller buttons.
// Together they leave the least room for the village.
test "all afternoon and at every size, nothing covers the followed rider or a control" {
  set_time_limit(15m)
  (seed, has_touch_screen) = each((0, false), (1026, false), (1026, true))
  tab = open_village(seed: seed, has_touch_screen: has_touch_screen)

  // The excuse for these two cones is still up when the ride begins.
  tap(tab, vec2(157, 10))
  tap(tab, vec2(157, 20))
  expect tab.has_text(css(".remark"), "Cones belong on the car park.")
  for control in ["Pick a rider", "Ride along", "5×"] {
    tab.click(control)
    wait(250ms)
  }

  var remarks = Set<Text>(), crowded = Set<(Int, Int)>()
  while not remarks.has("Everybody has a table. Dinner is served.") {
    remark = tab.texts(css(".remark"))[0]
    if not remarks.has(remark) {
      for size in crowded_sizes(tab) { crowded.add(size) }
    }

    remarks.add(remark)
    wait(500ms)
  }

  expect crowded == Set<(Int, Int)>()
  expect remarks.size >= 14 and tab.is_visible("Rewind")
  tab.click("Show all")
  expect_room_for_everything(tab)
}

test "on a small phone that's held sideways, Rewind doesn't hide the rider who's being followed" {
  set_time_limit(15m)
  tab = open_village()
  tab.click("5×")
  wait(50s)
  tab.click("Pick a rider")
  wait(500ms)
  tab.click("Ride along")
  wait(4s)
  tab.resize(568, 320)
  expect tab.texts(css(".rider h2")) == ["Maud Pickles"]
  expect not tab.bounding_box(css(".rewind")).overlaps(followed_rider(tab))
}
