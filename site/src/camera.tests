import ./draw/diner
import ./draw/shapes { Pen }
import ./village

// Windows of every shape, from a narrow strip to a long one.
const windows: List<Vec2> = List.filled_by(150, k => vec2(200 + F32(k) * 16, 600))

fn has(area: Camera2d, at: Vec2) -> Bool {
  offset = at - area.top_left
  0 <= offset.x <= area.size.x and 0 <= offset.y <= area.size.y
}

// The corners of all that's drawn for the sign and its clock, apart from their shadows.
fn corners_of_the_sign() -> List<Vec2> {
  var pen = Pen {}
  diner.add_roof(edit pen)
  diner.add_sign(edit pen, 1)
  pen.shapes
    .filter(shape => shape.finish != :soft)
    .flat_map(shape => [shape.pose.at - shape.half, shape.pose.at + shape.half])
}

test "but for close-ups, each view has the whole frame, and the whole sign if it has a table" {
  set_time_limit(120s)
  var afternoon = Afternoon(7), cut_at = Set<Int>()
  (sign, frame) = (corners_of_the_sign(), [vec2(-1.9, -1.9), village.park_size + 1.9])
  table_edges = List.filled_by(seating.table_count, k => village.table_place(k) - vec2(2, 0))
  for second in 0..260 by 4 {
    while afternoon.seconds() < F32(second) { afternoon.tick() }
    for window in windows {
      chosen = best_view(afternoon, window, max(F32(second) - 240, 0))
      if chosen.size == vec2(38, 38) { continue }
      shown = Camera.framing(chosen, window).area()
      expect frame.all(corner => has(shown, corner))
      if table_edges.any(at => has(shown, at)) and not sign.all(corner => has(shown, corner)) {
        cut_at.add(second)
      }
    }
  }

  expect cut_at == Set<Int>()
}

// Plays one of a second's thirty frames, as the page would with nobody steering.
fn play_a_frame(
  edit afternoon: Afternoon,
  edit cameras: List<Camera>,
  pace: Int,
  since_served: Int,
) {
  for _ in 0..pace { afternoon.tick() }
  for edit camera in cameras {
    action = best_view(afternoon, camera.window, F32(since_served) / 30)
    camera.glide_to(action, haste(afternoon, F32(pace)) / 30)
  }
}

test "in any window, the last diner is seen to arrive and stay a moment, and then the picture is" {
  set_time_limit(120s)
  var afternoon = Afternoon(each(10, 4))  // One's cherry is far from the diner, and one's is near.
  var cameras = windows.map(window => Camera.framing(whole_village, window))
  pace = each(1, 5)
  while afternoon.seated() < 240 { play_a_frame(edit afternoon, edit cameras, pace, 0) }

  // The last seat is at the last table.
  table = village.table_place(39)
  sights = [afternoon.slowest().scooter.middle_at(1), table - 4, table + 4]
  for frame in 0..90 {
    expect cameras.count(camera => not sights.all(at => has(camera.area(), at))) == 0
    play_a_frame(edit afternoon, edit cameras, pace, frame)
  }

  for frame in 90..300 { play_a_frame(edit afternoon, edit cameras, pace, frame) }
  for camera in cameras {
    expect has(camera.area(), vec2(-1.9, -1.9)) and has(camera.area(), village.park_size + 1.9)
  }
}
