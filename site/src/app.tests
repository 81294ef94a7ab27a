// What the page shows and says as an afternoon goes by.
import shading { vec2 }
import test_tabs { BrowserTab, css, open_tab, wait }
import ./card { close_up_shows }
import ./layout { expect_room_for_everything }
import ./still_life/study { Study, Subject }
import ./tabs { hurry_to, is_painted, open_untouched, open_village, pixel_of, shows, skip, tap }
import ./village

with test_tabs

test "the address chooses the menu, and tomorrow has another" {
  tab = open_tab("/?seed=1")
  expect tab.texts(css("h1")) == ["The Colonel's Trout, with Lemon"]
  expect tab.is_visible("with buttered mash and peas, bottomless decaf, and a nervous jelly")
  tab.click("Tomorrow")
  wait(1s)
  expect tab.texts(css("h1")) == ["Somebody's Birthday Roast Chicken"]
  expect tab.address() == "/?seed=2"
}

test "the empty car park has beds of colour around it" {
  set_time_limit(15m)
  tab = open_village()
  expect shows(tab, vec2(70, 36), 0x3e3a39)
  expect shows(tab, vec2(51, -9), 0x8ab83a) and shows(tab, vec2(-9, 56), 0xc89c52)
  expect shows(tab, vec2(181.5, -1), 0x8c1f24)    // The sign is red side up.
  expect shows(tab, vec2(10.5, -15.4), 0x4c6a34)  // No garage door is out over the lawn yet.
  expect shows(tab, vec2(157, 10), 0xd05448)      // This is the first table.
}

test "at four o'clock the sign flips, the garages open, and the sketch begins" {
  set_time_limit(15m)
  tab = open_village()
  expect tab.texts(css(".tally")) == ["3:59 pm · 0 of 240 seated"]
  skip(tab, 2s)
  expect tab.texts(css(".tally")) == ["4:00 pm · 0 of 240 seated"]
  expect tab.has_text(css(".remark"), "Four o'clock!")
  expect shows(tab, vec2(181.5, -1), 0x1d7a45)
  skip(tab, 500ms)
  expect shows(tab, vec2(10.5, -15.4), 0x8fd0c0)  // This is the first garage's door.

  // The top of the sundae is outlined in pink.
  skip(tab, 30s)
  expect List.filled_by(12, k => vec2(19, 9.5 + F32(k) * 0.15)).any(at => shows(tab, at, 0xb07c76))
}

// Of forty places that are spread over a subject, how many show the colour that the study has
// there.
fn likeness_on_screen(tab: BrowserTab, dinner: Study, subject: Subject) -> Int {
  cells = List.filled_by(study.cell_count, k => k).filter(k => dinner.cells[k].subject == subject)
  List.filled_by(40, k => cells[cells.size * (2 * k + 1) / 80]).count(cell => {
    (x, y) = pixel_of(tab, study.middle_of(cell))
    seen = tab.color_at(css("canvas"), x, y)
    gap = shading.rgb(F32(seen.r), F32(seen.g), F32(seen.b)) / 255 - dinner.cells[cell].color
    [gap.r, gap.g, gap.b].all(channel => channel.abs() < 0.15)
  })
}

test "by dusk everybody is eating, and the cherry shines" {
  set_time_limit(60m)
  tab = open_village()
  tab.click("5×")
  skip(tab, 36s)
  (shine, cheek, bunker) = (vec2(17.75, 12.25), vec2(19.5, 13.5), vec2(-11, 56))
  expect shows(tab, shine, 0xcc2020) and shows(tab, cheek, 0xb01c1c)

  skip(tab, 16s)
  expect shows(tab, shine, 0xfbf6e9)
  expect not shows(tab, bunker, 0xc89c52)
  expect tab.has_text(css(".tally"), "· 240 of 240 seated")
  expect tab.is_visible("Everybody has a table. Dinner is served.")
  expect is_painted(tab, vec2(126, 24), 0x80101f)  // This is the claret.
  dinner = Menu(0).study()
  for subject in Subject.all.filter(one => one != :glint) {
    expect likeness_on_screen(tab, dinner, subject) > (if subject == :backdrop { 36 } else { 26 })
  }

  // The last seat is the slowest rider's, and the shine is the only part of the cherry that's
  // theirs.
  tab.click("Pause")
  tab.click("Pick a rider")
  tap(tab, village.seat_pose(239).place(0.95, 0))
  tab.click("Their tracks")
  skip(tab, 0s)
  expect tab.texts(css(".hand, .doing")) == ["The slowest", "Tucking in at table 40."]
  expect shows(tab, shine, 0xe8dab0) and shows(tab, cheek, 0x301010)
  tab.click("Close")

  tab.type("Rewind", "0")
  skip(tab, 0s)
  expect is_painted(tab, vec2(126, 24), 0x3e3a39)

  tab.click("Pick a rider")
  skip(tab, 0s)
  tab.click("Ride along")
  skip(tab, 4s)
  expect close_up_shows(tab, 2.1, 0xffe8c0)  // A diner has a plate, in the candlelight.
  tab.click("Show all")
  expect_room_for_everything(tab)

  tab.click("Tomorrow")
  skip(tab, 500ms)
  expect tab.texts(css(".tally")) == ["3:59 pm · 0 of 240 seated"] and shows(tab, bunker, 0xc89c52)
}

test "after 11:59 pm comes 12:00 am" {
  set_time_limit(30m)
  tab = open_untouched(8, 320, 520)
  hurry_to(tab, "11:59")
  expect tab.texts(css(".tally")) == ["11:59 pm · 240 of 240 seated"]
  while tab.has_text(css(".tally"), "11:59") { wait(250ms) }
  expect tab.texts(css(".tally")) == ["12:00 am · 240 of 240 seated"]
}
