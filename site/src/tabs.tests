// What the page's tests have in common.
import json { Json }
import shading { Vec2, vec2 }
import test_tabs { BoundingBox, BrowserTab, TestColor, css, open_blank_tab, wait }
import ./diary { Diary }
import ./link
import ./playing { chicken_cones }

// Opens an address, and lets the page start without drawing anything.
pub fn open_page(
  address: Str,
  width: Int = 820,
  height: Int = 560,
  has_touch_screen: Bool = false,
  browser: Str = "tab",
) -> BrowserTab {
  tab = open_blank_tab(browser: browser)
  tab.add_gpu()
  if has_touch_screen { tab.add_touch_screen() }
  tab.resize(width, height)
  tab.set_frame_rate(4)
  tab.visit(address)
  tab.set_gpu_drawing(false)
  wait(250ms)
  tab
}

// Opens a seed and draws it, and leaves the camera to follow the action.
pub fn open_untouched(
  seed: Int,
  width: Int,
  height: Int,
  has_touch_screen: Bool = false,
) -> BrowserTab {
  tab = open_page("/?seed={seed}", width, height, has_touch_screen: has_touch_screen)
  skip(tab, 0s)
  tab
}

pub fn open_village(seed: Int = 0, has_touch_screen: Bool = false) -> BrowserTab {
  tab = open_untouched(seed, 820, 560, has_touch_screen: has_touch_screen)
  tab.press_in(css("canvas"), "0")  // This holds the camera on the whole village.
  tab
}

// Lets time pass without drawing, which is slow in software, and then draws.
pub fn skip(tab: BrowserTab, time: Duration) {
  tab.set_gpu_drawing(false)
  wait(time)
  tab.set_gpu_drawing(true)
  wait(500ms)
  tab.set_gpu_drawing(false)
}

pub fn show_all(tab: BrowserTab) {
  tab.click("Show all")
  skip(tab, 0s)
}

// Where a place is on the canvas, while that shows the whole village.
pub fn pixel_of(tab: BrowserTab, at: Vec2) -> (F64, F64) {
  box = tab.bounding_box(css("canvas"))
  scale = min(box.width / 218, box.height / 142)
  (box.width / 2 + F64(at.x - 83) * scale, box.height / 2 + F64(at.y - 45) * scale)
}

pub fn point_at(tab: BrowserTab, at: Vec2) {
  (x, y) = pixel_of(tab, at)
  tab.point_at(css("canvas"), x, y)
}

pub type Pointer = mouse | finger

// Presses a place in the village, and waits one frame for the page to act on that.
pub fn tap(tab: BrowserTab, at: Vec2, pointer: Pointer = :mouse) {
  (x, y) = pixel_of(tab, at)
  press_on(tab, pointer, css("canvas"), x, y)
  wait(250ms)
}

// Presses whatever is at a point of the window.
pub fn press_at(tab: BrowserTab, pointer: Pointer, at: Vec2) {
  on_top = css([".confirm", ".album"].first_where(one => tab.count(css(one)) > 0) else "main")
  box = tab.bounding_box(on_top)
  press_on(tab, pointer, on_top, F64(at.x) - box.x, F64(at.y) - box.y)
}

fn press_on(tab: BrowserTab, pointer: Pointer, target: Str, x: F64, y: F64) {
  match pointer {
    :mouse => {
      tab.point_at(target, x, y)
      tab.pointer_down()
      tab.pointer_up()
    }
    :finger => {
      tab.finger_down(target, x, y)
      tab.finger_up()
    }
  }
}

// Whether a place in the village looks roughly this colour.
pub fn shows(tab: BrowserTab, at: Vec2, hex: Int) -> Bool {
  (x, y) = pixel_of(tab, at)
  pixel_shows(tab, x, y, hex)
}

// The same for most of a small patch, since a scooter may be over any one pixel.
pub fn is_painted(tab: BrowserTab, at: Vec2, hex: Int) -> Bool {
  patch = List.filled_by(9, k => at + vec2(F32(k % 3 - 1) * 2.5, F32(k / 3 - 1)))
  patch.count(place => shows(tab, place, hex)) >= 5
}

pub fn pixel_shows(tab: BrowserTab, x: F64, y: F64, hex: Int) -> Bool {
  seen = tab.color_at(css("canvas"), x, y)
  gaps = [Int(seen.r) - (hex >> 16), Int(seen.g) - ((hex >> 8) & 255), Int(seen.b) - (hex & 255)]
  gaps.all(gap => gap.abs() < 40)
}

pub fn middle_of(box: BoundingBox) -> Vec2 {
  vec2(F32(box.x + box.width / 2), F32(box.y + box.height / 2))
}

pub fn is_on(tab: BrowserTab, button: Str) -> Bool {
  tab.attribute(button, "aria-pressed") == "true"
}

// The middle of the canvas is where a rider is, when the viewer rides along.
pub fn followed_rider(tab: BrowserTab) -> BoundingBox {
  middle = middle_of(tab.bounding_box(css("canvas")))
  BoundingBox { x: middle.x - 15, y: middle.y - 15, width: 30.0, height: 30.0 }
}

pub const windows = [
  (320, 520), (390, 660), (768, 950), (568, 320), (667, 330), (844, 340), (640, 510), (1024, 600),
  (1280, 650), (820, 560),
]

// The sizes of window at which something is cut off or covered. The card always keeps off the
// middle, and during a ride so does everything else.
pub fn crowded_sizes(tab: BrowserTab) -> Set<(Int, Int)> {
  is_riding = is_on(tab, "Ride along")
  var crowded = Set<(Int, Int)>()
  for (width, height) in windows {
    tab.resize(width, height)
    rider = followed_rider(tab)
    if tab.bounding_box(css(".rider")).overlaps(rider) { crowded.add((width, height)) }

    // Some of the footer's controls lie over the village in a wide window.
    for target in [
      overlays(),
      css("{over_the_village}, footer > :not(.keepsakes), .keepsakes > *"),
    ] {
      boxes = tab.bounding_boxes(target)
      if not all_fit(boxes, width, height)
          or (is_riding and boxes.any(box => box.overlaps(rider))) {
        crowded.add((width, height))
      }
    }
  }

  crowded
}

// Whether each of these is wholly in the window, and clear of the others.
pub fn all_fit(boxes: [BoundingBox], width: Int, height: Int) -> Bool {
  for k, box in boxes {
    is_cut_off =
      min(box.x, box.y) < 0 or box.x + box.width > F64(width) or box.y + box.height > F64(height)
    if is_cut_off or boxes[..k].any(other => other.overlaps(box)) { return false }
  }

  true
}

const over_the_village = ".rider, .rewind, .view-controls button, .remark"

pub fn overlays() -> Text { css("{over_the_village}, main > footer") }

// The diner's clock runs twenty times too fast, so this is good to three seconds.
pub fn clock(tab: BrowserTab) -> Text { tab.texts(css(".tally"))[0].first_bytes(4) }

pub fn is_coming_back(tab: BrowserTab) -> Bool {
  tab.has_text(css(".remark"), "Bringing back your afternoon")
}

pub fn wait_to_come_back(tab: BrowserTab) {
  tab.set_gpu_drawing(false)
  while is_coming_back(tab) { wait(250ms) }
  wait(500ms)
}

// Plays on until these words show, which are looked for in the tally unless it's said where.
pub fn wait_for(tab: BrowserTab, words: Str, within: Str = ".tally") {
  while not tab.has_text(css(within), words) { wait(250ms) }
}

pub fn hurry_to(tab: BrowserTab, tally: Str) {
  tab.click("5×")
  wait_for(tab, tally)
}

// "My chicken" is seed 2 with three cones and a cheer for Percy. This plays it as far as the cheer.
pub fn begin_my_chicken() -> BrowserTab {
  tab = open_village(seed: 2)
  hurry_to(tab, "4:26")
  tab.click("Pause")
  for at in chicken_cones { tap(tab, at) }
  hurry_to(tab, "4:33")
  for control in ["Pause", "Pick a rider", "Someone else", "Cheer!"] {
    tab.click(control)
    wait(250ms)
  }

  expect tab.texts(css(".rider h2")) == ["Percy Higginbottom"]
  tab.click("Close")
  tab
}

// Draws the whole village, and gives the colours of a hundred places on the plate.
pub fn plate(tab: BrowserTab) -> List<TestColor> {
  show_all(tab)
  List.filled_by(100, k => {
    (x, y) = pixel_of(tab, vec2(F32(k % 10), F32(k / 10)) * vec2(7, 3) + vec2(42, 38))
    tab.color_at(css("canvas"), x, y)
  })
}

// This asks more than `shows` does, since a roast chicken is nearly the colour of a cone.
pub fn has_a_cone(tab: BrowserTab, at: Vec2) -> Bool {
  (x, y) = pixel_of(tab, at + vec2(0.75, 0.75))
  seen = tab.color_at(css("canvas"), x, y)
  seen.r > 185 and 55 < seen.g < 110 and seen.b < 30
}

// A replay of seed 2, with one cone at (90, 51) at 20 seconds.
pub const one_cone_link = "/?replay&seed=2#AgHYBACQvwW4jgM81248e14"

// Presses Copy link, and gives the address without its site.
pub fn copy_link(tab: BrowserTab) -> Text {
  tab.click("Copy link")
  whole = tab.copied() else panic("nothing was copied")
  (site, some(query)) = whole.cut('?') else panic("the link has no query")
  expect site.starts_with("http") and tab.is_visible("The link is copied.")
  "/?{query}"
}

pub fn diary_in(address: Str) -> Diary {
  link.decode(address.cut('#').1 else "") else panic("the link is damaged")
}

pub fn link_to(diary: Diary) -> Text { link.replay_address(diary.seed, link.encode(diary)) }

// A saved place, as the tests expect a tab to store it.
pub data Saved { visit: Text, code: Text, ticks: Int?, is_replay: Bool }
Saved is Json

pub fn Saved.diary(self) -> Diary { link.decode(@code) else panic("its code is damaged") }

pub fn saved_places(tab: BrowserTab) -> List<Saved> {
  tab.stored_keys(:session).map(key => {
    json.try_decode<Saved>(tab.stored(:session, key) else "") else panic("it can't be read")
  })
}

// How many cones and cheers there are in all the afternoons that a tab could bring back.
pub fn deeds_saved(tab: BrowserTab) -> Int {
  saved_places(tab).sum(place => place.diary().entries.size)
}
