import shading { Vec2, vec2 }
import test_tabs { BrowserTab, css, open_blank_tab, open_tab, wait }

with test_tabs

// The whole village fits this window at three pixels to the metre.
fn open_village() -> BrowserTab {
  tab = open_blank_tab()
  tab.add_gpu()
  tab.resize(654, 426)
  tab.set_frame_rate(4)
  tab.visit("/")
  wait(750ms)
  tab
}

// Lets time pass without drawing, which is slow in software, and then draws.
fn skip(tab: BrowserTab, time: Duration) {
  tab.set_gpu_drawing(false)
  wait(time)
  tab.set_gpu_drawing(true)
  wait(500ms)
}

// Whether a place in the village looks roughly this colour.
fn shows(tab: BrowserTab, at: Vec2, hex: Int) -> Bool {
  seen = tab.color_at(css("canvas"), F64(at.x + 26) * 3, F64(at.y + 26) * 3)
  gaps = [Int(seen.r) - (hex >> 16), Int(seen.g) - ((hex >> 8) & 255), Int(seen.b) - (hex & 255)]
  gaps.all(gap => gap.abs() < 40)
}

test "the empty car park has beds of colour around it" {
  set_time_limit(3m)
  tab = open_village()
  expect shows(tab, vec2(70, 36), 0x3e3a39)
  expect shows(tab, vec2(51, -9), 0x8ab83a) and shows(tab, vec2(-9, 56), 0xc89c52)
  expect shows(tab, vec2(181.5, -1), 0x8c1f24)  // The sign is red side up.
  expect shows(tab, vec2(157, 10), 0xd05448)    // This is the first table.
}

test "a browser without WebGPU is told so" {
  expect open_tab("/").is_visible("This page needs WebGPU.")
}

test "at four o'clock the sign flips" {
  set_time_limit(3m)
  tab = open_village()
  skip(tab, 2s)
  expect shows(tab, vec2(181.5, -1), 0x1d7a45)
}

test "the tracks show the meatloaf, and do again after the GPU is lost" {
  set_time_limit(5m)
  tab = open_village()
  skip(tab, 60s)
  expect shows(tab, vec2(70, 34), 0xb02418) and shows(tab, vec2(84, 49), 0xefdca6)
  tab.lose_gpu()
  skip(tab, 8s)
  expect shows(tab, vec2(70, 34), 0xb02418) and shows(tab, vec2(84, 49), 0xefdca6)
}
