// The diner's seating plan. Seats are handed out in the order that riders ask for them, so the
// tables fill one by one, and friends who come together sit together.

pub const rider_count = 240
pub const table_count = 40
pub const seats_per_table = 6

pub type RiderId = Int where 0 <= it < rider_count
pub type Seat = Int where 0 <= it < table_count * seats_per_table

pub type Seating { pub readonly seats: List<Seat?>, taken: Size = 0 }
  where seats.size == rider_count
  claim @taken == @seats.count(seat => seat is not none)
  claim every held in @seats {
    if held is some(seat) { seat < @taken }
  }
  // Nobody ever has to share a seat.
  claim every a in 0..rider_count {
    every b in 0..rider_count { a == b or @seats[a] is none or @seats[a] != @seats[b] }
  }

pub fn Seating.new() -> Seating { Seating { seats: List.filled(rider_count, none) } }

// Nobody is turned away, and nobody who has a seat is moved.
pub fn Seating.book(edit self, rider: RiderId) -> Seat {
  claim never panics
  claim @seats[rider] == result
  claim every id in 0..rider_count { (old @seats)[id] is none or @seats[id] == (old @seats)[id] }

  if @seats[rider] is some(booked) { return booked }
  seat: Seat = @taken
  @seats[rider] = seat
  @taken += 1
  seat
}

test "seats go in order of asking, and asking twice doesn't take two" {
  var seating = Seating()
  expect (seating.book(200), seating.book(3), seating.book(200), seating.book(7)) == (0, 1, 0, 2)
}
