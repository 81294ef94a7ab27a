// Where everybody is, so that they can give each other room.
import shading { Vec2 }

const elbow_room: F32 = 3.2
const strip_count = 80

// Places are sorted into strips, so that a rider needs to look at only three of those.
pub type Traffic { strips: List<List<Vec2>> }

pub fn Traffic.new(places: [Vec2]) -> Traffic {
  var strips = List.filled(strip_count, List<Vec2>())
  for at in places { strips[strip_of(at)].push(at) }
  Traffic { strips }
}

fn strip_of(at: Vec2) -> Int { (at.x / elbow_room + 10).to_int_clamped(1, strip_count - 2) }

// Which way to lean. It's always shorter than 1, so that it can't stop anyone from arriving.
pub fn Traffic.dodge(self, at: Vec2) -> Vec2 {
  var push = Vec2.zero()
  for strip in strip_of(at) - 1..=strip_of(at) + 1 {
    for other in @strips[strip] {
      if (at.y - other.y).abs() > elbow_room { continue }
      push += (at - other).normalize_or_zero() * max(elbow_room - (at - other).length(), 0)
    }
  }

  push * (0.8 / max(push.length(), 1))
}

test "a rider leans away from a close neighbour, and ignores a distant one" {
  (me, near, far) = (shading.vec2(9, 9), shading.vec2(11, 9), shading.vec2(9, 13))
  expect Traffic([me, near, far]).dodge(me).normalize() == shading.vec2(-1, 0)
  expect Traffic([me, far]).dodge(me) == Vec2.zero()
}
