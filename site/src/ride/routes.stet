// The ways from place to place.
import math { pi }
import shading { Vec2, cos, sin, vec2 }
import ../dice { Dice }
import ../rules/ground { Pigment }
import ../rules/seating { Booking, Seat, seats_per_table }
import ../rules/wheel { Brake }
import ../village { Pose, park_middle, park_size }
import ./scooter { Waypoint }

// Nobody uses the path. They all go straight through the bed in front of the garage.
pub fn out_of(garage: Pose, edit dice: Dice) -> List<Waypoint> {
  veer = dice.between(-3, 3)
  [
    Waypoint { at: garage.place(5, 0) },
    Waypoint { at: garage.place(12.5, veer) },
    Waypoint { at: garage.place(16.5, veer * 1.4), brake: 50 },
  ]
}

// A U-turn through a bed, which dribbles a little colour onto the lane on the way out.
pub fn through(pigment: Pigment, from: Vec2, edit dice: Dice) -> List<Waypoint> {
  bed = village.bed_pose(pigment)
  (middle, depth) = (dice.between(-4.5, 4.5), dice.between(5.5, 8.5))
  sweep: F32 = if bed.facing.cross(from - bed.at) > 0 { 3 } else { -3 }
  List.filled_by(21, k => {
    angle = F32(k) * pi / 20
    at = bed.place(6.6 - sin(angle) * depth, middle + cos(angle) * sweep)
    Waypoint {
      at,
      brake: if k > 16 { 22 } else { 0 },
      approach: if k == 0 { -bed.facing } else { Vec2.zero() },
    }
  })
}

// The next stretch of a clockwise lap, which keeps those with nothing to paint out of the way.
// Someone who shows off leaves a faint track along it.
pub fn lap(from: Vec2, shows_off: Bool, edit dice: Dice) -> List<Waypoint> {
  bearing = ((from - park_middle) / park_size).normalize() else vec2(1, 0)
  radius = park_size / 2 - dice.between(1.5, 8)
  if not shows_off { return [Waypoint { at: on_circuit(bearing, 0.4, radius) }] }
  skid_along(List.filled_by(60, k => on_circuit(bearing, 0.15 + F32(k) * 0.01, radius)), 16)
}

// The circuit is an oval with nearly square corners.
fn on_circuit(bearing: Vec2, onward: F32, radius: Vec2) -> Vec2 {
  toward = bearing.rotate(shading.direction(onward))
  park_middle + toward * radius / (toward.x.powi(6) + toward.y.powi(6)).pow(1.0 / 6)
}

// Rolls freely to the start of a path, and brakes all the way along it.
pub fn skid_along(path: [Vec2], brake: Brake) -> List<Waypoint> {
  start = Waypoint { at: path[0], approach: (path[1] - path[0]).normalize_or_zero() }
  [start] + path[1..].map(at => Waypoint { at, brake })
}

// Goes along the aisle between two rows of tables, and turns in to park.
//
// The way across the car park goes by the rider's turn and not their seat. The painters dodge
// whoever passes, so otherwise each change to the seating would repaint every link and scrapbook
// page. Someone whose seat is elsewhere then goes along the terrace's edge, out of everybody's way.
pub fn to_seat(booking: Booking) -> List<Waypoint> {
  pose = village.seat_pose(booking.seat)
  (way_in, aisle) = (aisle_of(booking.turn), aisle_of(booking.seat))
  var places: List<Vec2> = [vec2(148, way_in)]
  if aisle != way_in { places.extend([vec2(149.5, way_in), vec2(149.5, aisle)]) }
  places.extend([vec2(pose.place(-1, 0).x, aisle), pose.place(-1, 0), pose.at])
  places.map(at => Waypoint { at })
}

// How far down the terrace a seat's aisle is.
fn aisle_of(seat: Seat) -> F32 {
  table = village.table_place(seat / seats_per_table)
  table.y + (if village.seat_pose(seat).at.y > table.y + 1 { 4.6 } else { -4.6 })
}

test "the way through a bed touches no other bed" {
  var dice = Dice(each(0..5))
  pigment = each(Pigment.all)
  found = through(pigment, park_middle, edit dice)
    .filter_map(next => ground.pigment_at(village.to_spot(next.at)))
  expect found.size > 5 and found.all(one => one == pigment)
}
