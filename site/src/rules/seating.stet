// The diner's seating plan. Seats are handed out in the order that riders ask for them, so the
// tables fill one by one. Two friends who would be parted both go to the next table, and the seat
// that they pass over goes to the next rider who comes alone.

pub const rider_count = 240
pub const friend_count = 52
pub const table_count = 40
pub const seats_per_table = 6

pub type RiderId = Int where 0 <= it < rider_count
pub type Seat = Int where 0 <= it < table_count * seats_per_table

// `turn` is the rider's place in the queue, and `seat` is the same unless friends needed it
// changed.
pub data Booking { seat: Seat, turn: Seat }

// Friends come first, and each one with an even number is paired with the next.
pub fn friend_of(rider: RiderId) -> RiderId? {
  if rider >= friend_count { return none }
  if rider % 2 == 0 { rider + 1 } else { rider - 1 }
}

pub spec fn are_side_by_side(one: Seat, other: Seat) -> Bool {
  one / seats_per_table == other / seats_per_table and (one - other).abs() == 1
}

// `spare` is a seat that friends have passed over. Until it's filled, everybody is one seat further
// on.
pub type Seating { pub readonly seats: List<Seat?>, taken: Size = 0, spare: Seat? = none }
  where seats.size == rider_count
  claim @taken == @seats.count(seat => seat is not none)
  claim if @spare is some(spare) { spare <= @taken and @taken % 2 == 1 }
  claim every held in @seats {
    if held is some(seat) {
      seat < @taken + (if @spare is none { 0 } else { 1 }) and seat != @spare
    }
  }
  // Nobody ever has to share a seat.
  claim every a in 0..rider_count {
    every b in 0..rider_count { a == b or @seats[a] is none or @seats[a] != @seats[b] }
  }
  // If someone has a seat, their friend has the one beside it.
  claim every id in 0..rider_count {
    if @seats[id] is some(seat) and friend_of(id) is some(friend) {
      @seats[friend] is some(other) and are_side_by_side(seat, other)
    }
  }

pub fn Seating.new() -> Seating { Seating { seats: List.filled(rider_count, none) } }

// Nobody is turned away, and nobody who has a seat is moved. Either of two friends books for both.
pub fn Seating.book(edit self, rider: RiderId) -> Booking {
  claim never panics
  claim @seats[rider] == result.seat
  claim every id in 0..rider_count { (old @seats)[id] is none or @seats[id] == (old @seats)[id] }

  if @seats[rider] is some(booked) { return Booking { seat: booked, turn: booked } }
  turn: Seat = @taken
  var seat = turn
  if friend_of(rider) is some(friend) {
    // Neither of the two has a seat yet, so there are two left.
    prove @seats.with_item_at(friend, some(0)).count(held => held is not none) < rider_count

    // The friend is next in the queue and always gets that seat, so this rider goes on whichever
    // side of them is free and at their table.
    if @spare is none and (turn + 1) % seats_per_table == 0 { @spare = turn }
    if @spare is not none { seat = turn + 2 }
    @seats[friend] = turn + 1
    @taken += 1
  } else if @spare.take() is some(spare) {
    seat = spare
  }

  @seats[rider] = seat
  @taken += 1
  Booking { seat, turn }
}
