// The slowest rider's afternoon. It takes all of it to fetch some white paint and reach the cherry.
import shading { Vec2, direction, vec2 }
import ../rules/ground { Pigment }
import ../village
import ./routes
import ./scooter { Waypoint }

pub const white: Pigment = :whitewash

// This doesn't spill a drop, unlike the usual way through a bed.
pub fn to_the_fence() -> List<Waypoint> {
  fence = village.bed_pose(white)
  [fence.place(6, 0), fence.place(2, 0), fence.place(2, 2), fence.place(6, 2)].map(at => Waypoint {
    at,
  })
}

// The shine is a little comma on the side toward the window.
pub fn shine(cherry: Vec2) -> List<Waypoint> {
  path = List.filled_by(8, k => cherry + direction(3.35 + F32(k) * 0.16) * 1.75)
  routes.skid_along(path, 100)
}

// Where to wait until everybody else has gone.
pub fn beside(cherry: Vec2) -> List<Waypoint> {
  [Waypoint { at: cherry + vec2(-2.3, 2.6), approach: vec2(0, -1) }]
}
