import shading { vec2 }
import test_tabs { BrowserTab, css, open_tab, wait }
import ./diary { Entry }
import ./village { to_spot }
import ./playing { chicken_cones }
import ./tabs {
  begin_my_chicken, clock, copy_link, diary_in, has_a_cone, hurry_to, is_coming_back, is_on,
  link_to, one_cone_link, open_page, open_village, plate, saved_places, show_all, tap, wait_for,
  wait_to_come_back,
}

with test_tabs

test "my chicken outlasts a reload, Tomorrow, Back and Forward" {
  set_time_limit(60m)
  tab = begin_my_chicken()
  hurry_to(tab, "4:40")
  tab.click("Pause")
  wait(250ms)
  before = plate(tab)
  tab.reload()
  expect is_coming_back(tab)
  wait_to_come_back(tab)
  expect is_on(tab, "Pause") and clock(tab) == "4:40"
  after = plate(tab)
  expect chicken_cones.all(at => has_a_cone(tab, at))

  // The riders come back at the start of a stride, and so may cover other places.
  expect List.filled_by(100, k => k).count(k => before[k] == after[k]) > 80

  hurry_to(tab, "240 of 240")
  mine = copy_link(tab)
  expect diary_in(mine).entries.size == 4
  tab.click("Tomorrow")
  wait(20s)
  expect tab.texts(css("h1")) == ["Bingo Night Bangers"] and tab.address() == "/?seed=3"
  left_at = clock(tab)

  tab.back()
  wait_to_come_back(tab)
  expect tab.has_text(css("h1"), "Chicken") and tab.has_text(css(".tally"), "240 of 240 seated")
  show_all(tab)
  expect chicken_cones.all(at => has_a_cone(tab, at)) and copy_link(tab) == mine

  tab.forward()
  wait_to_come_back(tab)
  wait(10s)
  expect tab.has_text(css("h1"), "Bangers") and is_on(tab, "Pause") and clock(tab) == left_at
}

// These are as tabs store them.
test "each kind of saved place opens where it was, and is saved in the same words" {
  for (fields, progress) in [
    (`"ticks":90,"is_replay":false`, Progress.playing(90)),
    (`"ticks":90,"is_replay":true`, :replaying(90)),
    (`"is_replay":false`, :served),
  ] {
    stored = `{"visit":"first","code":"AgAa57eb283",` + fields + "}"
    expect json.decode<Bookmark>(stored).progress() == progress
    expect json.encode(Place("first", Diary { seed: 2 }, progress).bookmark()) == stored
  }
}

fn ticks_saved(tab: BrowserTab) -> Int {
  [place] = saved_places(tab) else panic("there isn't just one visit")
  place.ticks else 0
}

test "at 5×, the saved bookmark is never five seconds of riding behind" {
  set_time_limit(15m)
  tab = open_village()
  tab.set_frame_rate(20)
  tab.click("5×")
  wait(1s)
  var last = ticks_saved(tab)
  for _ in 0..60 {
    wait(50ms)
    now = ticks_saved(tab)
    expect now - last < 5 * 30
    last = now
  }

  expect last > 15 * 30
}

test "a cone survives a reload that comes straight after it, even when storage is full" {
  set_time_limit(15m)
  tab = open_village()
  wait(10s)
  tab.set_storage_full(each(false, true))
  wait(20s)
  tap(tab, vec2(70, 40))
  tab.reload()
  wait_to_come_back(tab)
  expect tab.is_enabled("Clear cones") and is_on(tab, "Pause") and clock(tab) == "4:09"
}

test "a cone that's dropped straight after Take over, with the GPU away, outlasts a reload" {
  set_time_limit(15m)
  tab = open_page(one_cone_link)
  tab.click("Show all")
  wait_for(tab, "4:01")
  tab.lose_gpu(missing_for: 1s)
  tab.click("Take over")
  tap(tab, vec2(55, 50))
  hurry_to(tab, "4:12")

  // The riders come back at the start of a stride, so they're stopped at one. A frame is 7½ ticks.
  loop {
    tab.click("Pause")
    wait(250ms)
    if saved_places(tab).any(one => not one.is_replay and (one.ticks else 1) % 15 == 0) { break }
    tab.click("1×")
    wait(250ms)
  }

  before = plate(tab)
  tab.reload()
  wait_to_come_back(tab)
  expect plate(tab) == before
  expect has_a_cone(tab, vec2(55, 50)) and not has_a_cone(tab, vec2(90, 51))
}

// When the GPU goes, and whether it's back before the reload.
type Outage = never_away | over_by_the_reload | lasting | from_the_start

// The replay has one deed that's been played by Take over, and two that haven't. The viewer does as
// many or fewer, so a mere count can't tell the two afternoons apart.
test "whatever the GPU does round Take over, a reload has just the viewer's cones and cheers" {
  set_time_limit(30m)
  (outage, cheers) = (each(Outage.all), each(0, 1))
  entries = [(0, 30), (600, 90), (600, 100)].map(((ticks, x)) => {
    Entry { ticks, deed: :drop(to_spot(vec2(F32(x), 51))) }
  })

  tab = open_page(link_to(Diary { seed: 2, entries }))
  for control in ["Pause", "Show all", "Pick a rider"] { tab.click(control) }
  wait(500ms)
  if outage != :never_away {
    tab.lose_gpu(missing_for: if outage == :lasting { 1m } else { 2s })
  }

  if outage == :from_the_start {
    tab.reload()
    wait_to_come_back(tab)
    tab.click("Pick a rider")
  }

  // This only picks a rider, since it's still a replay.
  tab.press_in(css("canvas"), "enter")
  wait(500ms)
  tab.click("Take over")
  for _ in 0..cheers { tab.press_in(css("canvas"), "enter") }
  tab.click("Drop cones")
  tab.press_in(css("canvas"), "enter")
  wait(if outage == :lasting { 500ms } else { 5s })
  tab.reload()
  wait_to_come_back(tab)
  mine = own_diary(tab).entries
  expect mine.size == 2 + cheers and mine[0] == entries[0]
  expect mine.count(entry => entry.deed is :cheer(_)) == cheers
  expect mine.last()?.deed is some(:drop(spot)) and spot.is_within(1000, to_spot(vec2(83, 45)))
}

// What's saved of the tab's one afternoon that isn't a replay.
fn own_diary(tab: BrowserTab) -> Diary {
  [own] = saved_places(tab).filter(one => not one.is_replay) else panic("there isn't just one")
  own.diary()
}

test "the page answers while it's bringing an afternoon back, but no cone goes in too early" {
  set_time_limit(15m)
  tab = open_village()
  hurry_to(tab, "4:20")
  tab.reload()
  tab.press_in(css("canvas"), "enter")
  for control in ["Pick a rider", "1×"] { tab.click(control) }
  wait(20ms)
  expect is_coming_back(tab) and tab.texts(css(".rider h2")) == ["Maud Pickles"]
  wait_to_come_back(tab)
  expect is_on(tab, "1×") and tab.is_disabled("Clear cones")

  tab.reload()
  tab.click("Tomorrow")
  wait(1s)
  expect tab.has_text(css("h1"), "Trout") and clock(tab) == "3:59" and not is_coming_back(tab)
  tab.back()
  wait_to_come_back(tab)
  expect clock(tab) == "4:20"
}

test "a plain seed starts afresh in a new tab, while the first tab keeps its own" {
  set_time_limit(15m)
  first = open_village()
  tap(first, vec2(70, 40))
  wait(20s)
  second = open_village()
  expect clock(second) == "3:59" and second.is_disabled("Clear cones") and is_on(second, "1×")
  first.reload()
  wait_to_come_back(first)
  expect first.is_enabled("Clear cones")
}

test "a seed that can't be read is 0" {
  expect open_tab(each("/", "/?seed=soup", "/?seed=-1")).has_text(css("h1"), "Meatloaf")
}

test "there's nothing at any other path" {
  expect open_tab("/kitchen?seed=2").is_visible("There's nothing at this address.")
}

test "the day after the last seed is seed 0, and Back returns to the last" {
  set_time_limit(15m)
  tab = open_page("/?seed=4294967295")
  expect tab.texts(css("h1")) == ["Bingo Night Bangers"]
  tab.click("Tomorrow")
  expect tab.address() == "/?seed=0" and tab.texts(css("h1")) == ["Dot's Sunday Meatloaf"]
  tab.back()
  expect tab.address() == "/?seed=4294967295" and tab.texts(css("h1")) == ["Bingo Night Bangers"]
}

test "Tomorrow leaves a replay and its cone behind, and Back returns to both" {
  set_time_limit(15m)
  tab = open_page(one_cone_link)
  wait_for(tab, "4:03")
  tab.click("Pause")
  tab.click("Tomorrow")
  expect tab.address() == "/?seed=3" and is_on(tab, "1×") and not tab.is_visible("Replay")
  wait_for(tab, "4:08")
  show_all(tab)
  expect tab.is_disabled("Clear cones") and not has_a_cone(tab, vec2(90, 51))

  tab.back()
  wait_to_come_back(tab)
  expect tab.address() == one_cone_link and tab.is_visible("Replay")
  expect is_on(tab, "Pause") and clock(tab) == "4:03"
  hurry_to(tab, "4:08")
  show_all(tab)
  expect has_a_cone(tab, vec2(90, 51))
}
