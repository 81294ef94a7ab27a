// Traffic cones, and the limits that stop them from spoiling dinner.
import ./ground { Spot, car_park }

pub const supply = 12

// Cones stand at least this many millimetres apart, so there's always a way between two.
pub const spacing = 6000

// A tap picks up a cone that's less than this many millimetres away.
pub const reach = 3000

pub type Refusal = off_the_car_park | too_near_the_cherry | too_near_a_cone | none_left

pub type Cones { pub readonly spots: List<Spot> = [], pub readonly cherry: Spot }
  claim @spots.size <= supply
  claim every spot in @spots { car_park.has(spot) and not spot.is_within(spacing, @cherry) }
  claim every later in 0..@spots.size {
    every earlier in 0..later { not @spots[later].is_within(spacing, @spots[earlier]) }
  }

pub fn Cones.new(cherry: Spot) -> Cones {
  claim result.spots.is_empty() and result.cherry == cherry

  Cones { cherry }
}

pub fn Cones.place(edit self, spot: Spot) {
  spec has_room = every other in old @spots { not spot.is_within(spacing, other) }
  spec is_allowed = car_park.has(spot) and not spot.is_within(spacing, old @cherry)
  claim succeeds == (is_allowed and has_room and old @spots.size < supply)
  claim if fails { identical(self, old self) } else { @spots == old @spots + [spot] }
  claim @cherry == old @cherry

  if not car_park.has(spot) { fail Refusal.off_the_car_park }
  if spot.is_within(spacing, @cherry) { fail Refusal.too_near_the_cherry }
  if @spots.any(other => spot.is_within(spacing, other)) { fail Refusal.too_near_a_cone }
  if @spots.size == supply { fail Refusal.none_left }
  @spots.push(spot)
}

// Picks up the cone that stands near this spot, and returns whether there was one.
pub fn Cones.lift(edit self, near: Spot) -> Bool {
  claim result == (old @spots).any(spot => spot.is_within(reach, near))
  claim @spots == (old @spots).filter(spot => not spot.is_within(reach, near))
  claim @spots.size == old @spots.size - (if result { 1 } else { 0 })
  claim @cherry == old @cherry

  found = @spots.find_where(spot => spot.is_within(reach, near)) else return false

  // Cones stand too far apart for one tap to reach two.
  prove every k, spot in @spots { k == found or not spot.is_within(reach, near) } by {
    ground.distances_add_up(spot, reach, near, reach, @spots[found])
  }

  _ = @spots.remove(found)
  true
}

pub fn Cones.clear(edit self) {
  claim @spots.is_empty() and @cherry == old @cherry

  @spots.clear()
}

test "cones are refused where they'd block the way, and can be picked up again" {
  var cones = Cones(Spot { x: 100_000, y: 20_000 })
  cones.place(Spot { x: 50_000, y: 50_000 })
  expect cones.place(Spot { x: 55_999, y: 50_000 }) fails Refusal.too_near_a_cone
  expect cones.place(Spot { x: 101_000, y: 21_000 }) fails Refusal.too_near_the_cherry
  expect cones.place(Spot { x: 144_000, y: 50_000 }) fails Refusal.off_the_car_park
  cones.place(Spot { x: 56_000, y: 50_000 })
  expect not cones.lift(Spot { x: 50_000, y: 54_000 })
  expect cones.lift(Spot { x: 51_000, y: 51_000 })
  expect cones.spots == [Spot { x: 56_000, y: 50_000 }]
}

test "a tap between two cones picks up the nearer, and one that's exactly halfway picks up neither" {
  (left, right) = (Spot { x: 50_000, y: 50_000 }, Spot { x: 56_000, y: 50_000 })
  for x in [i32(52_999), 53_000, 53_001] {
    var cones = Cones(Spot { x: 100_000, y: 20_000 })
    cones.place(left)
    cones.place(right)
    expect cones.lift(Spot { x, y: 50_000 }) == (x != 53_000)
    expect cones.spots.has(left) == (x >= 53_000) and cones.spots.has(right) == (x <= 53_000)
  }
}

test "there are a dozen cones" {
  var cones = Cones(Spot { x: 100_000, y: 20_000 })
  for k in 0..12 { cones.place(Spot { x: i32(k * 10_000), y: 80_000 }) }
  expect cones.place(Spot { x: 5000, y: 5000 }) fails Refusal.none_left
}
