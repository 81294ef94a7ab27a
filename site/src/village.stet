// The plan of the village, in metres, which both the riders and the drawing go by.
import math { tau }
import shading { Vec2, direction, vec2 }
import ./rules/ground { Pigment, Plot, Spot, car_park }
import ./rules/seating { Seat, seats_per_table }

// A place, and the way that something there faces.
pub data Pose { at: Vec2, facing: Vec2 }

pub const park_size = size_of(car_park)
pub const park_middle = middle_of(car_park)
pub const tarmac_hex: u32 = 0x3e3a39

// A lane this wide runs between the car park and the beds.
pub const lane_width: F32 = 6

// The tables stand in four columns and ten rows.
const first_table = vec2(157, 10)
const table_spacing: F32 = 9.2

// There are two garages behind each bed.
pub const garage_count = Pigment.all.size * 2

pub fn to_spot(at: Vec2) -> Spot { Spot { x: to_millimetres(at.x), y: to_millimetres(at.y) } }
pub fn to_metres(spot: Spot) -> Vec2 { vec2(F32(spot.x), F32(spot.y)) / 1000 }

fn to_millimetres(metres: F32) -> i32 {
  i32((metres * 1000).round().to_int() else panic("a place isn't a number"))
}

pub fn size_of(plot: Plot) -> Vec2 { vec2(F32(plot.width), F32(plot.height)) }
pub fn middle_of(plot: Plot) -> Vec2 { vec2(F32(plot.left), F32(plot.top)) + size_of(plot) / 2 }

// The place that's this far ahead, and this far to the right.
pub fn Pose.place(self, ahead: F32, right: F32) -> Vec2 { @at + vec2(ahead, right).rotate(@facing) }

// The middle of a bed, facing the car park.
pub fn bed_pose(pigment: Pigment) -> Pose {
  at = middle_of(pigment.bed())
  Pose {
    at,
    facing: if at.x < 0 { vec2(1, 0) } else if at.y < 0 { vec2(0, 1) } else { vec2(0, -1) },
  }
}

// The middle of a garage's door, facing out.
pub fn garage_pose(garage: Int) -> Pose {
  bed = bed_pose(Pigment.all[garage / 2])
  Pose { ..bed, at: bed.place(-6.5, if garage % 2 == 0 { -2.6 } else { 2.6 }) }
}

// Tables with neighbouring numbers are far apart, which keeps the aisles from jamming.
pub fn table_place(number: Int) -> Vec2 {
  position = (number * 17 + 33) % seating.table_count
  first_table + vec2(F32(position % 4), F32(position / 4)) * table_spacing
}

pub fn nearest_table(at: Vec2) -> Vec2 {
  position = ((at - first_table) / table_spacing).map(shading.round)
  first_table + position.max(vec2(0, 0)).min(vec2(3, 9)) * table_spacing
}

// Riders dine without getting off, so a seat is a place to park, facing the table.
pub fn seat_pose(seat: Seat) -> Pose {
  outward = direction(F32(seat) * tau / F32(seats_per_table))
  Pose { at: table_place(seat / seats_per_table) + outward * 3.9, facing: -outward }
}

test "every garage opens onto its own bed, with the car park beyond" {
  garage = each(0..garage_count)
  expect ground.pigment_at(to_spot(garage_pose(garage).place(6, 0))) == Pigment.all[garage / 2]
  expect car_park.has(to_spot(garage_pose(garage).place(17, 0)))
}
