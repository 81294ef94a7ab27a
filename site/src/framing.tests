// What the camera shows on the page when it's left alone. camera.tests has the views that it
// chooses.
import shading { Vec2, vec2 }
import test_tabs { BrowserTab, TestColor, css, wait }
import ./camera { Camera }
import ./playing { play_to }
import ./ride/afternoon { Afternoon }
import ./riding_along { follows_at }
import ./still_life/menu { Menu }
import ./tabs { middle_of, open_untouched, skip, wait_for }

with test_tabs

// Where the camera means to settle at this time, if nobody has touched anything.
pub fn usual_view(tab: BrowserTab, seed: Int, seconds: F32) -> Camera {
  var afternoon = Afternoon(seed)
  play_to(edit afternoon, :seconds(seconds))
  box = tab.bounding_box(css("canvas"))
  window = vec2(F32(box.width), F32(box.height))
  Camera.framing(camera.best_view(afternoon, window, 0), window)
}

// The colour where this camera would show a place, or none if that's off the screen.
fn seen_through(tab: BrowserTab, lens: Camera, at: Vec2) -> TestColor? {
  pixel = (at - lens.area().top_left) * lens.scale
  if not (0 <= pixel.x < lens.window.x and 0 <= pixel.y < lens.window.y) { return none }
  tab.color_at(css("canvas"), F64(pixel.x), F64(pixel.y))
}

// Whether all four corners of the gilded frame are where this camera would show them.
pub fn shows_the_frame(tab: BrowserTab, lens: Camera) -> Bool {
  [vec2(-1.3, -1.3), vec2(145.3, -1.3), vec2(-1.3, 91.3), vec2(145.3, 91.3)].all(corner => {
    seen_through(tab, lens, corner) is some(seen) and seen.r > seen.g > seen.b + 40
  })
}

test "in a wide window, the diner's whole sign is in view beside the whole picture" {
  set_time_limit(15m)
  tab = open_untouched(7, 1280, 800)
  for (clock, seconds) in [("4:09", F32(29)), ("4:25", 77)] {
    wait_for(tab, clock)
    skip(tab, 0s)
    lens = usual_view(tab, 7, seconds)
    expect shows_the_frame(tab, lens)
    for corner in [vec2(151.5, -22), vec2(190.5, 2.3)] {
      expect seen_through(tab, lens, corner) is not none
    }

    // These are the clock's face, and the green above the word DINER.
    expect seen_through(tab, lens, vec2(157, -13.5)) is some(face) and min(face.r, face.b) > 200
    expect seen_through(tab, lens, vec2(176, -19.5)) is some(roof) and roof.g > roof.r + 40
  }
}

// Whether the slowest rider's balloon is near enough to the middle for their table to be in view.
// Nothing else at the diner is so wide and so blue.
fn shows_the_balloon(tab: BrowserTab) -> Bool {
  middle = middle_of(tab.bounding_box(css("canvas")))
  places = List.filled_by(625, k => (vec2(F32(k % 25), F32(k / 25)) - 12) * 7)
  places.sorted_by(at => at.length().to_int_clamped()).any(at => {
    [vec2(-7, 0), vec2(7, 0), vec2(0, -7), vec2(0, 7)].all(edge => {
      pixel = middle + at + edge
      seen = tab.color_at(css("canvas"), F64(pixel.x), F64(pixel.y))
      seen.b > seen.g > seen.r + 30
    })
  })
}

fn framing(tab: BrowserTab, top_left: Vec2, size: Vec2) -> Camera {
  box = tab.bounding_box(css("canvas"))
  Camera.framing(shading.Camera2d { top_left, size }, vec2(F32(box.width), F32(box.height)))
}

test "an upright phone shows the shine, then the slowest rider's table, and then the picture" {
  set_time_limit(15m)
  tab = open_untouched(10, 390, 800)
  wait(190s)
  wait_for(tab, "is adding the shine", within: ".remark")
  skip(tab, 0s)
  cherry = Menu(10).study().cherry
  for at in [cherry + vec2(2, 0), cherry - vec2(0, 2.5)] {
    expect seen_through(tab, framing(tab, cherry - 19, vec2(38, 38)), at) is some(seen)
      and seen.r > seen.g * 3
  }

  wait_for(tab, "240 of 240")
  skip(tab, 0s)
  expect shows_the_balloon(tab)
  skip(tab, 9s)
  expect shows_the_frame(tab, framing(tab, vec2(-4, -14), vec2(152, 118)))
}

type Viewer = watching | dragged | riding

test "at 5× too, a phone follows the slowest in to dinner, unless the viewer has the camera" {
  set_time_limit(15m)
  tab = open_untouched(4, 390, 800)  // This cherry is only a moment's dash from the diner.
  viewer = each(Viewer.all)
  tab.click("5×")
  var dragged = framing(tab, vec2(-26, -26), vec2(218, 142))
  match viewer {
    :watching => {}
    :dragged => {
      tab.finger_down(css("canvas"), 200.0, 200.0)
      tab.finger_move(css("canvas"), 230.0, 300.0)
      tab.finger_up()
      dragged.drag(vec2(200, 200), vec2(230, 300), 1)
    }
    :riding => {
      tab.click("Pick a rider")
      wait(250ms)
      tab.click("Ride along")
      tab.click("Zoom in")
    }
  }

  wait(38s)
  wait_for(tab, "240 of 240")
  skip(tab, 0s)
  match viewer {
    :watching => expect shows_the_balloon(tab)
    :dragged => expect shows_the_frame(tab, dragged)
    :riding => expect follows_at(tab, 390.0 / 38 * 2)
  }
}
