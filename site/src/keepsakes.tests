import shading { vec2 }
import test_tabs { BrowserTab, TestColor, TestFile, becomes_true, css, open_tab, wait }
import ./diary { Deed, Diary, Entry }
import ./png { Png }
import ./still_life/menu { Menu }
import ./playing { chicken_cones }
import ./tabs {
  begin_my_chicken, clock, copy_link, crowded_sizes, diary_in, has_a_cone, hurry_to, is_on, link_to,
  open_page, open_village, show_all, skip, tap, wait_to_come_back,
}
import ./village { to_spot }

with test_tabs

test "a link replays my chicken in another browser, to the very same picture" {
  set_time_limit(60m)
  mine = begin_my_chicken()
  hurry_to(mine, "240 of 240")
  picture = save_picture(mine)
  expect picture.name == "somebodys-birthday-roast-chicken-2.png"
  expect_a_framed_chicken(Png(picture.body))
  mine.click("Clear cones")
  wait(250ms)
  address = copy_link(mine)
  mine.close()
  expect diary_in(address).entries.size == 4

  theirs = open_page(address, 568, 320, browser: "elsewhere")
  expect theirs.is_visible("Replay")
    and clock(theirs) == "3:59"
    and theirs.is_disabled("Clear cones")
  theirs.click(css("canvas"))
  for control in ["Pick a rider", "Ride along"] {
    theirs.click(control)
    wait(250ms)
  }

  expect theirs.is_disabled("Cheer!") and theirs.is_disabled("Clear cones")
  hurry_to(theirs, "4:36")
  expect theirs.texts(css(".rider h2")) == ["Beryl Pickles"] and is_on(theirs, "Ride along")
  expect theirs.is_disabled("Clear cones")

  hurry_to(theirs, "240 of 240")
  expect theirs.is_enabled("Cheer!") and theirs.is_enabled("Clear cones")
  theirs.click("Scrapbook")
  expect theirs.count(css(".keepsake")) == 1
  theirs.press("escape")
  expect not theirs.is_visible("Take over") and copy_link(theirs) == address

  // Neither the window, the view nor Their tracks is any part of the picture.
  theirs.resize(390, 800)
  for control in ["Someone else", "Their tracks", "Zoom in"] { theirs.click(control) }
  wait(3s)
  is_the_same = save_picture(theirs) == picture
  expect is_the_same

  theirs.type("Rewind", "10")
  sketch = Png(save_picture(theirs).body)
  expect sketch.count_round(vec2(126, 30), 4, is_tarmac) > 55
  expect sketch.count_round(vec2(45, 20), 4, is_tarmac) == 72
  expect sketch.count_round(Menu(2).study().cherry, 2.5, seen => not is_tarmac(seen)) > 0

  theirs.click("Close")
  theirs.resize(820, 560)
  wait(250ms)
  show_all(theirs)
  expect chicken_cones.all(at => has_a_cone(theirs, at))
}

fn save_picture(tab: BrowserTab) -> TestFile {
  before = tab.downloads().size
  tab.set_gpu_drawing(true)
  tab.click("Save picture")
  wait(250ms)
  tab.set_gpu_drawing(false)
  expect becomes_true(2s, () => tab.downloads().size == before + 1)
  tab.downloads()[before]
}

// The lines of the parking bays count too.
fn is_tarmac(seen: TestColor) -> Bool {
  [seen.r, seen.g, seen.b].all(channel => 40 < channel < 105)
}

fn expect_a_framed_chicken(picture: Png) {
  expect (picture.width, picture.height) == (2400, 1523)
  for side in [vec2(72, -1.8), vec2(72, 91.8), vec2(-1.8, 45), vec2(145.8, 45)] {
    expect picture.count_round(side, 0.05, seen => seen.r > seen.g > seen.b + 30) == 72
  }

  cherry = Menu(2).study().cherry
  expect picture.color_at(cherry - 1.25).b > 200
  expect picture.color_at(cherry + vec2(0.5, 0)).r > picture.color_at(cherry + vec2(0.5, 0)).g * 3

  // These two cones stood in the mash, where nothing else is so orange.
  for cone in chicken_cones[..2] {
    expect picture.count_round(cone, 0.85, seen => seen.r > seen.g + 100) == 0
  }
}

const two_cones = Diary {
  seed: 2,
  entries: [
    Entry { ticks: 150, deed: :drop(to_spot(vec2(90, 51))) },
    Entry { ticks: 600, deed: :drop(to_spot(vec2(55, 50))) },
  ],
}

test "Take over keeps the cones that are standing, and Back returns to the whole replay" {
  set_time_limit(15m)
  tab = open_page(link_to(two_cones))
  tab.click("Show all")
  wait(10s)
  tab.reload()
  wait_to_come_back(tab)
  expect tab.is_visible("Replay") and is_on(tab, "Pause") and clock(tab) == "4:02"

  tab.press_in("Take over", "enter")
  expect tab.address() == "/?seed=2" and not tab.is_visible("Replay")
  hurry_to(tab, "4:08")
  tab.reload()
  wait_to_come_back(tab)
  tab.click("Show all")
  tap(tab, vec2(70, 70))
  skip(tab, 0s)
  expect [vec2(90, 51), vec2(55, 50), vec2(70, 70)].map(at => has_a_cone(tab, at))
    == [true, false, true]

  tab.back()
  wait_to_come_back(tab)
  expect tab.is_visible("Replay") and clock(tab) == "4:02"
  hurry_to(tab, "4:08")
  show_all(tab)
  expect [vec2(90, 51), vec2(55, 50), vec2(70, 70)].map(at => has_a_cone(tab, at))
    == [true, true, false]
}

test "a damaged link says so, and its plain seed starts" {
  whole = link_to(two_cones)
  (address, seed) = each(
    (whole.first_bytes(whole.size - 3), 2),
    (whole.first_bytes(22) + "x" + whole[23..], 2),
    (whole.cut('#').0 + "", 2),
    (whole.replace("seed=2", "seed=z"), 0),
  )
  tab = open_tab(address)
  expect tab.has_text(css(".remark"), "That link is damaged") and not tab.is_visible("Replay")
  expect tab.address() == "/?seed={seed}"
    and tab.has_text(css("h1"), if seed == 2 { "Chicken" } else { "Meatloaf" })
  wait(16s)
  expect not tab.has_text(css(".remark"), "damaged")
}

test "a link that's pasted over another of the same seed starts its own replay" {
  tab = open_tab(link_to(Diary { seed: 2 }))
  tab.visit(link_to(two_cones) + "x")
  expect tab.has_text(css(".remark"), "That link is damaged")
  tab.back()
  expect tab.is_visible("Replay") and not tab.has_text(css(".remark"), "damaged")
}

data Refusing {}

Refusing is Copier {
  fn write(self, _: Str) -> Copier.write { :refused }
}

// Seed 1026 has the longest title, and a touch screen has taller buttons.
test "a replay's controls, a link to select and each notice all fit, and keep off the rider"
    with Copier = Refusing {} {
  set_time_limit(15m)
  tab = open_village(seed: 1026, has_touch_screen: true)
  tab.set_storage_full(true)
  for address in [link_to(Diary { seed: 1026 }) + "x", link_to(Diary { seed: 1026 })] {
    tab.visit(address)
    tab.set_gpu_drawing(false)
    for control in ["Pick a rider", "Ride along"] {
      wait(250ms)
      tab.tap(control)
    }

    expect tab.is_visible("Take over") != tab.has_text(css(".remark"), "damaged")
    expect crowded_sizes(tab) == Set<(Int, Int)>()
  }

  hurry_to(tab, "240 of 240")
  expect tab.has_text(css(".remark"), "couldn't be kept")
    and crowded_sizes(tab) == Set<(Int, Int)>()
  tab.tap("Copy link")
  expect tab.is_visible("Link to this afternoon") and crowded_sizes(tab) == Set<(Int, Int)>()
  tab.tap("Show all")
  expect crowded_sizes(tab) == Set<(Int, Int)>()
}

// A cone is dropped and lifted at one place after another, with two cheers between.
fn busy_entry(k: Int) -> Entry {
  spot = to_spot(vec2(F32(30 + k / 4 % 80), 50))
  deed: Deed = match k % 4 {
    0 => :drop(spot)
    3 => :lift(spot)
    else => :cheer(k % 240)
  }

  Entry { ticks: k * 3, deed }
}

test "a link to 2,000 deeds replays them all, and if it can't be copied it's there to select"
    with Copier = Refusing {} {
  set_time_limit(15m)
  address = link_to(Diary { seed: 2, entries: List.filled_by(2000, busy_entry) })
  tab = open_page(address)
  hurry_to(tab, "240 of 240")
  tab.press_in("Copy link", "enter")
  expect tab.has_text(css(".remark"), "wouldn't copy") and tab.is_focused("Link to this afternoon")
  expect tab.value("Link to this afternoon").ends_with(address)
  tab.press("escape")
  expect tab.is_focused("Copy link")

  tab.click("Watch again")
  wait(250ms)
  expect tab.is_visible("Replay") and clock(tab) == "3:59" and tab.address() == address
  tab.back()
  wait_to_come_back(tab)
  expect tab.has_text(css(".tally"), "240 of 240")
}
