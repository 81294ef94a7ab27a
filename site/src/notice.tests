import shading { Vec2, vec2 }
import test_tabs { BrowserTab, css, wait }
import ./still_life/menu { Menu }
import ./tabs {
  all_fit, copy_link, deeds_saved, hurry_to, open_untouched, open_village, tap, windows,
}

with test_tabs

const messages = ".notice"

// Whether this is the only message, and is wholly in the window and clear of every control.
fn shows_only(tab: BrowserTab, message: Str, width: Int, height: Int) -> Bool {
  if tab.count(css(messages)) != 1 or not tab.has_text(css(messages), message) { return false }
  box = tab.bounding_box(css(messages))
  controls = tab.bounding_boxes(css("button, input, label"))
  all_fit([box], width, height)
    and not tab.overflows_horizontally(css(messages))
    and not controls.any(control => control.overlaps(box))
}

test "on a small phone that's held sideways, only the latest refusal shows, and covers no control" {
  set_time_limit(15m)
  tab = open_untouched(2, 568, 320, has_touch_screen: true)
  tab.tap("Show all")
  tap(tab, vec2(-8, 45), :finger)
  expect shows_only(tab, "Cones belong on the car park.", 568, 320)
  for at in [vec2(20, 45), vec2(24.5, 45)] { tap(tab, at, :finger) }
  expect shows_only(tab, "Leave room for a scooter between the cones.", 568, 320)
  expect deeds_saved(tab) == 1
}

// Taps a place, and gives the sizes of window at which its message doesn't show as it should.
fn bad_sizes(tab: BrowserTab, at: Vec2, message: Str) -> List<(Int, Int)> {
  tap(tab, at, :finger)
  var bad = List<(Int, Int)>()
  for (width, height) in windows {
    tab.resize(width, height)
    if not shows_only(tab, message, width, height) { bad.push((width, height)) }
  }

  wait(250ms)
  tab.press_in(css("canvas"), "0")
  bad
}

// Each of these comes while the one before it is still up.
fn expect_room_for_every_refusal(tab: BrowserTab) {
  expect bad_sizes(tab, vec2(-8, 45), "Cones belong on the car park.") == []
  cherry = Menu(1026).study().cherry
  expect bad_sizes(tab, cherry, "Not there. That's where the cherry goes.") == []
  for k in 0..11 {
    tap(tab, vec2(F32(40 + k % 6 * 10), F32(35 + k / 6 * 10)), :finger)
  }

  expect bad_sizes(tab, vec2(44.5, 35), "Leave room for a scooter between the cones.") == []
  tap(tab, vec2(90, 45), :finger)
  expect bad_sizes(tab, vec2(70, 58), "The village owns twelve cones. Tap one to pick it up.") == []
  tab.click("Clear cones")
}

// Seed 1026 has the longest title, which leaves the least room for the village.
test "at every size, each message about cones is the only one, and is clear of every control" {
  set_time_limit(30m)
  tab = open_village(seed: 1026, has_touch_screen: each(true, false))
  expect_room_for_every_refusal(tab)
  hurry_to(tab, "240 of 240")
  expect_room_for_every_refusal(tab)

  tab.click("Watch again")
  wait(250ms)
  tab.click("Show all")
  expect bad_sizes(tab, vec2(70, 40), "This is a replay. Take over, and the cones are yours.") == []
}

test "a message about cones lasts five seconds, and a notice that it covered comes back" {
  set_time_limit(15m)
  tab = open_village()
  tab.visit("/?replay&seed=1#damaged")
  tab.set_gpu_drawing(false)
  wait(500ms)
  tab.click("Show all")
  tap(tab, vec2(-8, 45), :finger)
  wait(4s)
  expect tab.texts(css(messages)) == ["Cones belong on the car park."]
  wait(1.25s)
  expect tab.has_text(css(messages), "That link is damaged")
}

test "a tap doesn't hide that the page needs WebGPU" {
  tab = test_tabs.open_tab("/")
  tab.click(css("canvas"))
  wait(1s)
  expect tab.is_visible("This page needs WebGPU.")
}

test "a notice takes a refusal's place at once, and the refusal doesn't come back" {
  set_time_limit(15m)
  tab = open_village(seed: 2)
  hurry_to(tab, "240 of 240")
  tap(tab, vec2(-8, 45), :finger)
  expect tab.texts(css(".remark")) == ["Cones belong on the car park."]
  expect copy_link(tab) == "/?replay&seed=2#AgAa57eb283"
  expect tab.texts(css(".remark")) == ["The link is copied."]
  wait(4.5s)
  expect tab.texts(css(".remark")) == ["Everybody has a table. Dinner is served."]
}
