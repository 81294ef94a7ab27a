fn book_all(riders: [RiderId]) -> List<Booking> {
  var seating = Seating()
  riders.map(rider => seating.book(rider))
}

test "seats go in order of asking, and asking twice doesn't take two" {
  expect book_all([200, 53, 200, 57]).map(booking => booking.seat) == [0, 1, 0, 2]
}

test "friends pass over a table's last seat, which goes to the next rider who comes alone" {
  bookings = book_all([60, 61, 62, 0, 1, 2, 3, 51, 50, 63, 64])
  expect bookings.map(booking => booking.seat) == [0, 1, 2, 3, 4, 7, 6, 9, 8, 5, 10]
  expect bookings.map(booking => booking.turn) == [0, 1, 2, 3, 4, 5, 6, 7, 8, 9, 10]
}

test "the diner is filled exactly, even if the friends all come first, or all come last" {
  alone_before = each(0..=188)
  ids = List.filled_by(240, k => RiderId(k))
  var seating = Seating()
  for rider in ids[52..52 + alone_before] + ids { _ = seating.book(rider) }
  seats = seating.seats.filter_map(seat => seat)
  expect seats.sorted() == ids
  for first in 0..52 by 2 {
    expect seats[first] / 6 == seats[first + 1] / 6 and (seats[first] - seats[first + 1]).abs() == 1
  }
}
