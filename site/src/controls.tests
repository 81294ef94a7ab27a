import test_tabs { css, open_blank_tab, wait }
import ./tabs { is_on, open_page, open_village, wait_for }

with test_tabs

test "at ½× the clock takes six seconds over a minute, and Pause stops it" {
  set_time_limit(15m)
  tab = open_page("/?seed=0")
  tab.click("½×")
  wait_for(tab, "4:01")
  wait(63s)
  expect tab.texts(css(".tally")) == ["4:11 pm · 0 of 240 seated"]
  tab.click("Pause")
  wait(1m)
  expect tab.texts(css(".tally")) == ["4:11 pm · 0 of 240 seated"]
}

test "choosing what's already chosen changes nothing on the page" {
  set_time_limit(15m)
  tab = open_village()
  tab.click("Pause")
  var changed = Set<Text>()
  for control in [css("canvas"), "Pick a rider", "Someone else", "Their tracks", "Ride along"] {
    tab.click(control)
    wait(500ms)
    for chosen in tab.texts(css(".segmented [aria-pressed=true]")) {
      before = tab.screen()
      tab.click(chosen)
      wait(500ms)
      if tab.screen() != before { changed.add(chosen) }
    }
  }

  expect changed == Set<Text>() and is_on(tab, "Ride along")
}

test "yesterday's rider doesn't stay on while the GPU is away" {
  set_time_limit(15m)
  tab = open_village()
  tab.click("Pick a rider")
  wait(500ms)
  expect tab.count(css(".rider")) == 1
  tab.lose_gpu()
  tab.click("Tomorrow")
  expect tab.count(css(".rider")) == 0
}

test "whatever was done today, tomorrow's page reads as it would on a first visit" {
  set_time_limit(15m)
  tab = open_village()
  for control in [css("canvas"), "5×", "Pick a rider", "Ride along", "Their tracks", "Zoom in"] {
    tab.click(control)
    wait(500ms)
  }

  if each(false, true) { tab.click("Show all") }
  if each(false, true) { tab.lose_gpu(missing_for: 1m) }
  tab.click("Tomorrow")
  wait(3s)
  tomorrow = tab.screen()
  first_visit = open_blank_tab()
  first_visit.resize(820, 560)
  first_visit.set_frame_rate(4)
  first_visit.visit("/?seed=1")
  first_visit.set_gpu_drawing(false)
  wait(3s)
  expect tomorrow == first_visit.screen()
}
