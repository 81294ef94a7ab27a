// What one rider does with the afternoon.
import ../dice { Dice }
import ../rules/seating { RiderId, Seat, Seating }
import ../village { Pose, garage_count }
import ./hand { Hand }
import ./routes
import ./scooter { Scooter, Waypoint }
import ./timetable

pub type Errand = waiting | setting_out | racing | heading_in(Seat) | seated(Seat)

pub type Rider {
  pub readonly id: RiderId,
  pub readonly errand: Errand = :waiting,
  pub scooter: Scooter,
  leaves_at: F32,
  hungry_at: F32,
}

pub fn Rider.new(id: RiderId, hand: Hand, edit dice: Dice) -> Rider {
  door = village.garage_pose(id % garage_count)
  Rider {
    id,
    scooter: Scooter(hand, Pose { ..door, at: door.place(-3.6, 0) }),
    leaves_at: dice.between(timetable.first_away, timetable.last_away),
    hungry_at: dice.between(timetable.first_hungry, timetable.last_hungry),
  }
}

// Chooses what to do next, at the end of a route.
pub fn Rider.decide(edit self, now: F32, edit seating: Seating, edit dice: Dice) {
  match @errand {
    :waiting if now >= @leaves_at => @begin(:setting_out, routes.out_of(@scooter.pose, edit dice))
    :waiting | :seated(_) => return
    :heading_in(seat) => @errand = :seated(seat)
    _ if now >= @hungry_at => @head_in(seating.book(@id))
    else => @begin(:racing, routes.lap(@scooter.pose.at, edit dice))
  }
}

fn Rider.begin(edit self, errand: Errand, route: [Waypoint]) {
  @errand = errand
  @scooter.follow(route)
}

fn Rider.head_in(edit self, seat: Seat) { @begin(:heading_in(seat), routes.to_seat(seat)) }
