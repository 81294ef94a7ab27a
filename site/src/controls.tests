import test_tabs { css, wait }
import ./tabs { open_page, wait_for }

with test_tabs

test "at ½× the clock takes six seconds over a minute, and Pause stops it" {
  set_time_limit(15m)
  tab = open_page("/?seed=0")
  tab.click("½×")
  wait_for(tab, "4:01")
  wait(63s)
  expect tab.texts(css(".tally")) == ["4:11 pm · 0 of 240 seated"]
  tab.click("Pause")
  wait(1m)
  expect tab.texts(css(".tally")) == ["4:11 pm · 0 of 240 seated"]
}
