// Where things lie on the ground: the car park, and the beds of colour on three sides of it.
// The origin is the car park's top left corner, and y runs down.

// A place in whole millimetres, so that the rules about it can be proved.
pub data Spot { x: i32, y: i32 }

// A rectangle in whole metres.
pub data Plot { left: i16, top: i16, width: u8, height: u8 }

pub const car_park = Plot { left: 0, top: 0, width: 144, height: 90 }

// These are all the colours that there are to paint with. Each has one bed, whose top left corner
// is given here.
pub table Pigment | source: Str                 | hex: u32 | left: i16 | top: i16 {
  compost         | "the compost heap"          | 0x2b1a10 | -1        | -13
  geranium        | "the geraniums"             | 0xd0221f | 20        | -13
  clippings       | "the lawn clippings"        | 0x8ab83a | 41        | -13
  whitewash       | "the freshly painted fence" | 0xfbf6e9 | 62        | -13
  mulberry        | "the fallen mulberries"     | 0x560f27 | 83        | -13
  marigold        | "the marigolds"             | 0xe6861f | 104       | -13
  slate           | "the slate rockery"         | 0x4d565b | 125       | -13
  rose            | "the prize roses"           | 0xea9a92 | -13       | 4
  mud             | "the duck pond"             | 0x6c6038 | -13       | 25
  sand            | "the golf bunker"           | 0xc89c52 | -13       | 46
  tar             | "the fresh tar"             | 0x0d0a09 | -13       | 67
  ivy             | "the ivy"                   | 0x2c5420 | -1        | 96
  clay            | "the boules court"          | 0xa5532a | 20        | 96
  cornflower      | "the cornflowers"           | 0x3358a6 | 41        | 96
  primrose        | "the primroses"             | 0xefdca6 | 62        | 96
  bark            | "the bark mulch"            | 0x603317 | 83        | 96
  buttercup       | "the buttercups"            | 0xf5cf2c | 104       | 96
  cement          | "the wet cement"            | 0xa09b8e | 125       | 96
}

// A bed's long side faces the car park.
pub fn Pigment.bed(self) -> Plot {
  (width, height) = if @left == -13 { (u8(7), u8(20)) } else { (u8(20), u8(7)) }
  Plot { left: @left, top: @top, width, height }
}

pub fn Plot.has(self, spot: Spot) -> Bool {
  (x, y) = (Int(spot.x) - Int(@left) * 1000, Int(spot.y) - Int(@top) * 1000)
  0 <= x < Int(@width) * 1000 and 0 <= y < Int(@height) * 1000
}

// Whether two spots are less than this many millimetres apart.
pub fn Spot.is_within(self, distance: u16, other: Spot) -> Bool {
  spec across = @x - other.x
  spec down = @y - other.y
  claim result == (across * across + down * down < distance * distance)

  (x, y) = ((Int(@x) - other.x).abs(), (Int(@y) - other.y).abs())
  x < distance and y < distance and x * x + y * y < Int(distance) * distance
}

// Goes straight toward a goal, by less than `limit` millimetres.
pub fn Spot.toward(self, goal: Spot, limit: u16) -> Spot {
  require limit > 0

  claim never panics
  claim result.is_within(limit, self)
  claim if goal.is_within(limit, self) { result == goal }

  if goal.is_within(limit, self) { return goal }
  (x, y) = (Int(goal.x) - @x, Int(goal.y) - @y)

  // Measuring along the two sides never understates the distance, and needs no square root.
  (length, most) = (x.abs() + y.abs(), Int(limit) - 1)
  across = x.abs() * most / length
  prove length > most
  prove across <= x.abs() and most - across <= y.abs()
  down = most - across
  Spot {
    x: i32(if x < 0 { @x - across } else { @x + across }),
    y: i32(if y < 0 { @y - down } else { @y + down }),
  }
}

// The triangle inequality, for two spots that are each near a third.
pub proof fn distances_add_up(a: Spot, first: u16, middle: Spot, second: u16, b: Spot) {
  require first + second <= 65_535
  claim if a.is_within(first, middle) and b.is_within(second, middle) {
    a.is_within(first + second, b) and b.is_within(first + second, a)
  }

  if a.is_within(first, middle) and b.is_within(second, middle) {
    lengths_add_up(a.x - middle.x, a.y - middle.y, first, middle.x - b.x, middle.y - b.y, second)
  }
}

proof fn lengths_add_up(x: Int, y: Int, first: Int, u: Int, v: Int, second: Int) {
  require first >= 0, x * x + y * y < first * first
  require second >= 0, u * u + v * v < second * second
  claim (x + u) * (x + u) + (y + v) * (y + v) < (first + second) * (first + second)

  (dot, cross) = (x * u + y * v, x * v - y * u)

  // By Lagrange's identity, a dot product is no more than the product of the two lengths.
  prove dot * dot + cross * cross == (x * x + y * y) * (u * u + v * v)
  products_keep_order(x * x + y * y, first * first, u * u + v * v, second * second)
  squares_keep_order(dot, first * second)
}

proof fn products_keep_order(a: Int, above_a: Int, b: Int, above_b: Int) {
  require 0 <= a <= above_a, 0 <= b <= above_b
  claim a * b <= above_a * above_b
}

proof fn squares_keep_order(small: Int, large: Int) {
  require large >= 0, small * small <= large * large
  claim small <= large
}

// The colour that a wheel picks up here, if any.
pub fn pigment_at(spot: Spot) -> Pigment? {
  claim every pigment: Pigment { (result == pigment) == pigment.bed().has(spot) }
  claim if car_park.has(spot) { result is none }

  if car_park.has(spot) { return none }
  Pigment.all.first_where(pigment => pigment.bed().has(spot))
}

expect pigment_at(Spot { x: 20_000, y: -13_000 }) == :geranium
expect pigment_at(Spot { x: 19_999, y: -13_000 }) is none
expect pigment_at(Spot { x: -7000, y: 86_000 }) == :tar
expect Spot { x: 0, y: 0 }.is_within(501, Spot { x: -300, y: 400 })
expect not Spot { x: 0, y: 0 }.is_within(500, Spot { x: -300, y: 400 })
expect Spot { x: 5, y: 5 }.toward(Spot { x: -2995, y: 4005 }, 701) == Spot { x: -295, y: 405 }
expect Spot { x: 5, y: 5 }.toward(Spot { x: 3005, y: -3995 }, 701) == Spot { x: 305, y: -395 }
