import shading { vec2 }
import test_tabs { BrowserTab, css, open_tab, wait }
import ./tabs {
  all_fit, begin_my_chicken, clock, copy_link, diary_in, has_a_cone, hurry_to, is_on, one_cone_link,
  open_village, show_all, wait_to_come_back, windows,
}

with test_tabs

// Opens the scrapbook, reads it, and closes it again.
fn leaf_through(tab: BrowserTab) -> List<Text> {
  tab.click("Scrapbook")
  seen = if tab.count(css(".keepsake")) == 0 { [] } else { tab.texts(css(".keepsake")) }
  tab.click("Close the scrapbook")
  seen
}

fn stored_sheet(tab: BrowserTab, diary: Diary) -> Sheet {
  text = tab.stored(:local, key_prefix + link.encode(diary)) else panic("it has no page")
  json.try_decode<Sheet>(text) else panic("its page can't be read")
}

test "a replay that's taken over gets its own page, and one that's watched through keeps its place" {
  set_time_limit(60m)
  tab = begin_my_chicken()
  hurry_to(tab, "240 of 240")
  (chicken, left_alone) = (diary_in(copy_link(tab)), Diary { seed: 2 })
  tab.click("Watch again")
  wait(250ms)
  hurry_to(tab, "4:19")
  tab.click("Take over")
  while not tab.has_text(css(".tally"), "240 of 240") {
    expect tab.is_disabled("Clear cones")
    wait(1s)
  }

  (newer, older) = (stored_sheet(tab, left_alone), stored_sheet(tab, chicken))
  expect newer.number > older.number and newer.picture != older.picture

  // Fifty such pages leave over a third of a browser's five million characters for their diaries.
  expect 10_000 < older.picture.size and json.encode(older).size * 50 < 3_000_000

  tab.click("Scrapbook")
  tab.click("Open page 2: Somebody's Birthday Roast Chicken, seed 2")
  wait_to_come_back(tab)
  expect tab.has_text(css(".tally"), "240 of 240") and diary_in(copy_link(tab)) == chicken
  tab.click("Watch again")
  wait(250ms)
  hurry_to(tab, "240 of 240")
  expect leaf_through(tab) == List.filled(2, "Somebody's Birthday Roast Chicken Seed 2")
  expect stored_sheet(tab, chicken) == older and stored_sheet(tab, left_alone) == newer
}

const meatloaf = "Dot's Sunday Meatloaf Seed 0"
const bangers = "Bingo Night Bangers Seed 3"

test "two tabs share a scrapbook, and a page stays in it until it's removed, and then stays out" {
  set_time_limit(60m)
  (first, second) = (open_village(seed: 0), open_village(seed: 3))
  first.click("5×")
  wait(10s)
  second.click("5×")
  hurry_to(first, "240 of 240")
  first.click("Scrapbook")
  expect first.texts(css(".keepsake")) == [meatloaf]
  hurry_to(second, "240 of 240")
  expect first.texts(css(".keepsake")) == [bangers, meatloaf]
  expect leaf_through(second) == [bangers, meatloaf]
  second.close()

  first.click("Remove page 2")
  first.click("Keep it")
  expect first.texts(css(".keepsake")) == [bangers, meatloaf]
  first.click("Remove page 2")
  first.click("Remove it")
  expect first.texts(css(".keepsake")) == [bangers]
  first.reload()
  wait_to_come_back(first)
  expect first.has_text(css(".tally"), "240 of 240") and leaf_through(first) == [bangers]

  first.click("Watch again")
  wait(250ms)
  hurry_to(first, "240 of 240")
  expect leaf_through(first) == [meatloaf, bangers]
}

fn paste_in(tab: BrowserTab, seed: u32, number: u32) {
  sheet = Sheet { number, picture: [] }
  tab.store(:local, key_prefix + link.encode(Diary { seed }), json.encode(sheet))
}

test "when storage is full the page says so, and everything else still works" {
  set_time_limit(15m)
  tab = open_village(seed: 1)
  paste_in(tab, 3, 1)
  tab.set_storage_full(true)
  tab.click("Pick a rider")
  hurry_to(tab, "240 of 240")
  wait(20s)
  expect tab.has_text(css(".remark"), "couldn't be kept") and leaf_through(tab) == [bangers]
  tab.click("Save picture")
  expect test_tabs.becomes_true(2s, () => tab.downloads().size == 1)
  expect diary_in(copy_link(tab)) == Diary { seed: 1 }
  tab.click("Watch again")
  expect tab.is_visible("Replay")
}

test "an empty scrapbook says how to fill it, and the riders wait until it's closed" {
  set_time_limit(15m)
  tab = open_village()
  hurry_to(tab, "4:03")
  tab.press_in("Scrapbook", "enter")
  before = clock(tab)
  wait(10s)
  expect tab.has_text(css(".album"), "Stay until dinner is served") and clock(tab) == before
  tab.press("escape")
  wait(2s)
  expect clock(tab) > before and is_on(tab, "5×") and tab.is_focused("Scrapbook")
}

test "sixty pages are all there, newest first, and those that can't be read come last" {
  set_time_limit(15m)
  tab = open_tab("/")
  tab.store(:local, "{key_prefix}gravy", "\{")
  tab.store(:local, key_prefix + link.encode(Diary { seed: 99 }), "gravy")
  for number in u32(1)..=60 { paste_in(tab, number * 7 % 61, number) }
  tab.click("Scrapbook")
  seeds = List.filled_by(60, k => "Seed {(60 - k) * 7 % 61}")
  expect tab.texts(css(".seed")) == seeds + ["Seed 99"]
  expect tab.count(css(".keepsake"), showing: "can't be read") == 1
  expect tab.count(css(".keepsake"), showing: "come unstuck") == 1
}

test "the pages turn two at a time, by touch and by keyboard" {
  set_time_limit(15m)
  tab = open_tab("/")
  tab.set_reduced_motion(true)
  for number in u32(1)..=5 { paste_in(tab, number, number) }
  tab.tap("Scrapbook")
  left = tab.bounding_box(css(".leaves")).x
  tab.tap("Older pages")
  expect (tab.bounding_boxes(css(".leaves li"))[2].x - left).abs() < 2
  tab.press_in("Newer pages", "enter")
  expect (tab.bounding_boxes(css(".leaves li"))[0].x - left).abs() < 2
  for key in ["tab", "tab", "enter"] { tab.press(key) }
  expect tab.count(css(".album")) == 0 and tab.address() == "/?seed=5"
}

test "a page, its controls and the question before it's removed all fit every window" {
  set_time_limit(15m)
  tab = open_village(has_touch_screen: true)
  paste_in(tab, 4_294_967_294, 1)
  tab.tap("Scrapbook")
  for target in [".album :is(h2, button.icon, .mount, .dish, .seed, .folio, .remove)", ".confirm"] {
    if target == ".confirm" { tab.tap("Remove page 1") }
    for (width, height) in windows {
      tab.resize(width, height)
      expect all_fit(tab.bounding_boxes(css(target)), width, height)
      expect tab.bounding_box(css(".mount")).height > 100
    }
  }
}

test "a page that has lost its picture still brings back its dinner, behind a progress bar" {
  set_time_limit(15m)
  tab = open_village()
  tab.store(:local, key_prefix + link.encode(diary_in(one_cone_link)), "gravy")
  tab.click("Scrapbook")
  expect tab.is_visible("The picture has come unstuck.")
  wait(1s)
  tab.click("Open page 1: Somebody's Birthday Roast Chicken, seed 2")
  expect tab.is_visible(css("progress")) and tab.is_visible("Bringing back your afternoon…")

  wait_to_come_back(tab)
  expect tab.count(css("progress")) == 0 and tab.has_text(css(".tally"), "240 of 240 seated")
  wait(1s)
  show_all(tab)
  expect has_a_cone(tab, vec2(90, 51))
  wait(1s)
  expect copy_link(tab) == one_cone_link
}

test "a page that can't be read can be removed, and Escape closes just the question" {
  set_time_limit(15m)
  (tab, key) = (open_village(), "{key_prefix}gravy")
  tab.store(:local, key, "\{")
  for control in ["Scrapbook", "Remove page 1"] {
    tab.click(control)
    wait(1s)
  }

  expect tab.is_visible("Remove this page?")
  tab.press("escape")
  wait(1s)
  expect tab.count(css(".confirm")) == 0 and tab.has_text(css(".album"), "can't be read")
  expect tab.stored(:local, key) == "\{"

  for control in ["Remove page 1", "Remove it"] {
    tab.click(control)
    wait(1s)
  }

  expect tab.stored(:local, key) is none
  expect tab.has_text(css(".album"), "Nothing is pasted in yet.")
}
