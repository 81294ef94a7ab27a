// The page with no GPU, and with one that's lost.
import shading { vec2 }
import test_tabs { open_tab }
import ./tabs { is_painted, open_village, skip }

with test_tabs

test "a browser without WebGPU is told so" {
  expect open_tab("/").is_visible("This page needs WebGPU.")
}

test "the tracks show the meatloaf, and do again after the GPU is lost" {
  set_time_limit(15m)
  tab = open_village()
  tab.click("5×")
  skip(tab, 24s)
  tab.click("Pause")
  expect is_painted(tab, vec2(61, 38), 0xb02418) and is_painted(tab, vec2(86, 50), 0xefdca6)
  tab.lose_gpu()
  skip(tab, 8s)
  expect is_painted(tab, vec2(61, 38), 0xb02418) and is_painted(tab, vec2(86, 50), 0xefdca6)
}
