import ../rules/cones { Cones }
import ./hand { Hand }
import ./scooter { Scooter, ticks_per_second }

// Riders on the car park dodge anyone within 3.2 metres, and a table is 1.95 metres in radius.
test "someone whose seat was changed keeps clear of the painters and the tables on the way to it" {
  set_time_limit(120s)
  (hand, hurry) = (each(Hand.friend, :demon, :parker), each(F32(1), 1.6))
  from = each(vec2(144, 0), vec2(100, 45), vec2(144, 90))
  no_cones = Cones(village.to_spot(park_middle))
  for last in 5..234 by 6 {
    for (turn, seat) in [
      (last, last + 2),
      (last + 2, last),
      (last + 4, last),
      (last + 2, last + 4),
    ] {
      var scooter = Scooter(hand, Pose { at: from, facing: vec2(1, 0) }), is_in = false
      scooter.follow(to_seat(Booking { seat, turn }))
      for _ in 0..25 * ticks_per_second {
        _ = scooter.drive(no_cones, hurry: hurry)
        at = scooter.pose.at
        is_in = is_in or (at - vec2(148, aisle_of(turn))).length() < 0.8
        expect not is_in or at.x > 147.2
        expect (at - village.nearest_table(at)).length() > 1.95
      }

      expect scooter.pose.at == village.seat_pose(seat).at
    }
  }
}
