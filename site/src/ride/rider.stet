// What one rider does with the afternoon.
import ../dice { Dice }
import ../rules/ground { Pigment }
import ../still_life/study { Subject }
import ./painting { Painting }
import ../rules/seating { RiderId, Seat, Seating }
import ../village { Pose, garage_count }
import ./hand { Hand }
import ./routes
import ./scooter { Scooter, Waypoint }
import ./timetable

pub type Errand =
  | waiting
  | setting_out
  | racing
  | fetching(Pigment)
  | painting(Subject)
  | heading_in(Seat)
  | seated(Seat)

pub type Rider {
  pub readonly id: RiderId,
  pub readonly errand: Errand = :waiting,
  pub scooter: Scooter,
  leaves_at: F32,
  hungry_at: F32,
}

pub fn Rider.new(id: RiderId, hand: Hand, edit dice: Dice) -> Rider {
  door = village.garage_pose(id % garage_count)
  Rider {
    id,
    scooter: Scooter(hand, Pose { ..door, at: door.place(-3.6, 0) }),
    leaves_at: dice.between(timetable.first_away, timetable.last_away),
    hungry_at: dice.between(timetable.first_hungry, timetable.last_hungry),
  }
}

// Chooses what to do next, at the end of a route.
pub fn Rider.decide(
  edit self,
  now: F32,
  edit painting: Painting,
  edit seating: Seating,
  edit dice: Dice,
) {
  match @errand {
    :waiting if now >= @leaves_at => @begin(:setting_out, routes.out_of(@scooter.pose, edit dice))
    :waiting | :seated(_) => return
    :heading_in(seat) => @errand = :seated(seat)
    _ if now >= @hungry_at => @head_in(seating.book(@id))
    else => @find_work(edit painting, edit dice)
  }
}

// A rider goes by the colour that's really on their tyre, whichever they set out to fetch.
fn Rider.find_work(edit self, edit painting: Painting, edit dice: Dice) {
  (hand, at) = (@scooter.hand, @scooter.pose.at)
  if @scooter.pigment() is some(held)
      and painting.choose_stroke(hand, held, at, edit dice) is some(stroke) {
    subject = painting.easel.study.subject_at(stroke.path[1])
    @begin(:painting(subject), routes.skid_along(stroke.path, stroke.brake))
  } else if painting.choose_pigment(hand, at, edit dice) is some(wanted)
      and @scooter.pigment() != wanted {
    @begin(:fetching(wanted), routes.through(wanted, at, edit dice))
  } else {
    @begin(:racing, routes.lap(at, edit dice))
  }
}

fn Rider.begin(edit self, errand: Errand, route: [Waypoint]) {
  @errand = errand
  @scooter.follow(route)
}

fn Rider.head_in(edit self, seat: Seat) { @begin(:heading_in(seat), routes.to_seat(seat)) }
