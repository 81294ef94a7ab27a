// Traffic cones, and the limits that stop them from spoiling dinner.
import ./ground { Spot, car_park }

pub const supply = 12

// Cones stand at least this many millimetres apart, so there's always a way between two.
pub const spacing = 6000

pub type Refusal = off_the_car_park | too_near_the_cherry | too_near_a_cone | none_left

pub type Cones { pub readonly spots: List<Spot> = [], pub readonly cherry: Spot }
  claim @spots.size <= supply
  claim every spot in @spots { car_park.has(spot) and not spot.is_within(spacing, @cherry) }
  claim every later in 0..@spots.size {
    every earlier in 0..later { not @spots[later].is_within(spacing, @spots[earlier]) }
  }

pub fn Cones.new(cherry: Spot) -> Cones { Cones { cherry } }

pub fn Cones.place(edit self, spot: Spot) {
  spec has_room = every other in old @spots { not spot.is_within(spacing, other) }
  spec is_allowed = car_park.has(spot) and not spot.is_within(spacing, old @cherry)
  claim succeeds == (is_allowed and has_room and old @spots.size < supply)
  claim if fails { identical(self, old self) } else { @spots == old @spots + [spot] }
  claim @cherry == old @cherry

  if not car_park.has(spot) { fail Refusal.off_the_car_park }
  if spot.is_within(spacing, @cherry) { fail Refusal.too_near_the_cherry }
  if @spots.any(other => spot.is_within(spacing, other)) { fail Refusal.too_near_a_cone }
  if @spots.size == supply { fail Refusal.none_left }
  @spots.push(spot)
}

// Picks up the cone that stands near this spot, and returns whether there was one.
pub fn Cones.lift(edit self, near: Spot) -> Bool {
  claim @spots.size == old @spots.size - (if result { 1 } else { 0 })
  claim @cherry == old @cherry

  found = @spots.find_where(spot => spot.is_within(spacing / 2, near)) else return false
  _ = @spots.remove(found)
  true
}

test "cones are refused where they'd block the way, and can be picked up again" {
  var cones = Cones(Spot { x: 100_000, y: 20_000 })
  cones.place(Spot { x: 50_000, y: 50_000 })
  expect cones.place(Spot { x: 55_999, y: 50_000 }) fails Refusal.too_near_a_cone
  expect cones.place(Spot { x: 101_000, y: 21_000 }) fails Refusal.too_near_the_cherry
  expect cones.place(Spot { x: 144_000, y: 50_000 }) fails Refusal.off_the_car_park
  cones.place(Spot { x: 56_000, y: 50_000 })
  expect not cones.lift(Spot { x: 50_000, y: 54_000 })
  expect cones.lift(Spot { x: 51_000, y: 51_000 })
  expect cones.spots == [Spot { x: 56_000, y: 50_000 }]
}

test "there are a dozen cones" {
  var cones = Cones(Spot { x: 100_000, y: 20_000 })
  for k in 0..12 { cones.place(Spot { x: i32(k * 10_000), y: 80_000 }) }
  expect cones.place(Spot { x: 5000, y: 5000 }) fails Refusal.none_left
}
