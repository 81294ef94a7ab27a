import ./draw/diner
import ./draw/shapes { Pen }
import ./playing { play_to }
import ./village

test "a view is centred, and isn't stretched" {
  shown = Camera.framing(whole_village, vec2(436, 1000)).area()
  expect (shown.top_left, shown.size) == (vec2(-26, -205), vec2(218, 500))
}

test "what's dragged stays under the pointer, and zooming out stops at the whole village" {
  var camera = Camera.framing(whole_village, vec2(436, 284))
  camera.drag(vec2(100, 100), vec2(140, 120), 4)
  expect (camera.place_under(vec2(140, 120)), camera.scale) == (vec2(24, 24), 8)
  camera.drag(vec2(0, 0), vec2(9000, 9000), 0)
  expect (camera.middle, camera.scale) == (vec2(-26, -26), 2)
}

test "however the view is dragged, zoomed and resized, the village spans the window" (
  steps: List<(Bool, u8, u8, u8)>,
) {
  var camera = Camera.framing(whole_village, vec2(1, 1))
  for (is_resized, x, y, zoom) in steps {
    pixel = vec2(F32(x), F32(y)) * 16 + 1
    if is_resized { camera.resize(pixel) } else { camera.drag(vec2(0, 0), pixel, F32(zoom) / 64) }
    share = whole_village.size / camera.area().size
    expect max(share.x, share.y) > 0.999
    expect -26 <= camera.middle.x <= 192 and -26 <= camera.middle.y <= 116
  }
}

type RideStep = zoom(u8) | resize(u8, u8) | pick(RiderId) | frame(u8, u8, u8)

test "whatever happens on a ride, the rider only ever comes nearer to the middle" (
  steps: List<RideStep>,
) {
  var window = vec2(820, 444), rider: RiderId = 0, ride = Ride(), farthest: F32 = 1e6
  var camera = Camera.framing(whole_village, window)
  for step in steps {
    match step {
      :zoom(zoom) => ride.zoom(edit camera, F32(zoom) / 32)
      :resize(x, y) => window = vec2(F32(x), F32(y)) * 8 + 1
      :pick(id) => if replace(edit rider, id) != id { farthest = 1e6 }
      :frame(x, y, hundredths) => {
        at = vec2(F32(x), F32(y)) / 2
        ride.follow(edit camera, window, rider, at, F32(hundredths) / 100)
        pixels = (at - camera.middle).length() * camera.scale
        expect pixels < farthest + 0.01
        expect Camera.framing(whole_village, window).scale * 0.999 < camera.scale < 60.01
        farthest = pixels
      }
    }
  }
}

test "at the closest zoom, a cheered speed demon is in the middle of every frame until dinner" {
  set_time_limit(120s)
  var afternoon = Afternoon(0), ride = Ride()
  var camera = Camera.framing(whole_village, vec2(820, 444))
  (demon, ticks_per_frame) = (52, each(F32(0.25), 2.5, 37.5))  // These are ½×, 5× and a slow 5×.
  ride.zoom(edit camera, 100)
  ride.follow(edit camera, camera.window, demon, afternoon.riders[demon].scooter.middle_at(0), 8)
  var unspent: F32 = 0
  while afternoon.riders[demon].errand is not :seated(_) {
    unspent += ticks_per_frame
    while unspent >= 1 {
      afternoon.cheer(demon)
      afternoon.tick()
      unspent -= 1
    }

    at = afternoon.riders[demon].scooter.middle_at(unspent)
    ride.follow(edit camera, camera.window, demon, at, ticks_per_frame / 15)
    expect (camera.place_under(vec2(410, 222)) - at).length() < 0.01 and camera.scale > 59.9
  }
}

// Windows of every shape, from a narrow strip to a long one.
const windows: List<Vec2> = List.filled_by(150, k => vec2(200 + F32(k) * 16, 600))

fn has(area: Camera2d, at: Vec2) -> Bool {
  offset = at - area.top_left
  0 <= offset.x <= area.size.x and 0 <= offset.y <= area.size.y
}

// The corners of all that's drawn for the sign and its clock, apart from their shadows.
fn corners_of_the_sign() -> List<Vec2> {
  var pen = Pen {}
  diner.add_roof(edit pen)
  diner.add_sign(edit pen, 1)
  pen.shapes
    .filter(shape => shape.finish != :soft)
    .flat_map(shape => [shape.pose.at - shape.half, shape.pose.at + shape.half])
}

test "but for close-ups, each view has the whole frame, and the whole sign if it has a table" {
  set_time_limit(120s)
  var afternoon = Afternoon(7), cut_at = Set<Int>()
  (sign, frame) = (corners_of_the_sign(), [vec2(-1.9, -1.9), village.park_size + 1.9])
  table_edges = List.filled_by(seating.table_count, k => village.table_place(k) - vec2(2, 0))
  for second in 0..260 by 4 {
    play_to(edit afternoon, :seconds(F32(second)))
    for window in windows {
      chosen = best_view(afternoon, window, max(F32(second) - 240, 0))
      if chosen.size == vec2(38, 38) { continue }
      shown = Camera.framing(chosen, window).area()
      expect frame.all(corner => has(shown, corner))
      if table_edges.any(at => has(shown, at)) and not sign.all(corner => has(shown, corner)) {
        cut_at.add(second)
      }
    }
  }

  expect cut_at == Set<Int>()
}

// Plays one of a second's thirty frames, as the page would with nobody steering.
fn play_a_frame(
  edit afternoon: Afternoon,
  edit cameras: List<Camera>,
  pace: Int,
  since_served: Int,
) {
  for _ in 0..pace { afternoon.tick() }
  for edit camera in cameras {
    action = best_view(afternoon, camera.window, F32(since_served) / 30)
    camera.glide_to(action, haste(afternoon, F32(pace)) / 30)
  }
}

test "in any window, the last diner is seen to arrive and stay a moment, and then the picture is" {
  set_time_limit(120s)
  var afternoon = Afternoon(each(10, 4))  // One's cherry is far from the diner, and one's is near.
  var cameras = windows.map(window => Camera.framing(whole_village, window))
  pace = each(1, 5)
  while afternoon.seated() < 240 { play_a_frame(edit afternoon, edit cameras, pace, 0) }

  // The last seat is at the last table.
  table = village.table_place(39)
  sights = [afternoon.slowest().scooter.middle_at(1), table - 4, table + 4]
  for frame in 0..90 {
    expect cameras.count(camera => not sights.all(at => has(camera.area(), at))) == 0
    play_a_frame(edit afternoon, edit cameras, pace, frame)
  }

  for frame in 90..300 { play_a_frame(edit afternoon, edit cameras, pace, frame) }
  for camera in cameras {
    expect has(camera.area(), vec2(-1.9, -1.9)) and has(camera.area(), village.park_size + 1.9)
  }
}
