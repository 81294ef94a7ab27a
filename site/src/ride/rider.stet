// What one rider does with the afternoon.
import shading { Vec2, mix }
import ../dice { Dice }
import ../rules/cones { Cones }
import ../rules/ground { Pigment }
import ../rules/seating { RiderId, Seat, Seating, friend_of }
import ../still_life/study { Subject }
import ../village { Pose, garage_count }
import ./cherry
import ./detour
import ./hand { Hand }
import ./painting { Painting }
import ./routes
import ./scooter { Scooter, Waypoint }
import ./sketch { chalks }
import ./timetable

pub type Errand =
  | waiting
  | setting_out
  | racing
  | sketching
  | fetching(Pigment)
  | painting(Subject, Pigment)
  | swirling
  | chatting
  | dawdling
  | shining
  | heading_in(Seat)
  | seated(Seat)

pub type Rider {
  pub readonly id: RiderId,
  pub readonly errand: Errand = :waiting,
  pub readonly shine_done_at: F32? = none,  // Only the slowest rider ever has one.
  pub scooter: Scooter,
  leaves_at: F32,
  hungry_at: F32,
  dizzy_until: F32 = 0,
  cheered_until: F32 = 0,
}

pub fn Rider.new(id: RiderId, hand: Hand, edit dice: Dice) -> Rider {
  door = village.garage_pose(garage_of(id, hand))
  latest = if hand is :surveyor | :slowest { timetable.first_away + 4 } else { timetable.last_away }

  // The brake tappers stay out longest, so that nobody drives over their highlights.
  patience = if hand == :dabber { dice.between(0.85, 1) } else { dice.between(0, 0.7) }
  Rider {
    id,
    scooter: Scooter(hand, Pose { ..door, at: door.place(-3.6, 0) }),
    leaves_at: dice.between(timetable.first_away, latest),
    hungry_at: mix(timetable.first_hungry, timetable.last_hungry, patience),
  }
}

// The sticklers happen to live behind the beds that make good chalk.
fn garage_of(id: RiderId, hand: Hand) -> Int {
  match hand {
    :surveyor => Int(chalks[id / 2 % chalks.size]) * 2 + id % 2
    :slowest => Int(Pigment.bark) * 2
    :friend => id / 2 % garage_count
    else => id % garage_count
  }
}

// The seat that this rider is in, or is on the way to.
pub fn Rider.seat(self) -> Seat? {
  match @errand {
    :heading_in(seat) | :seated(seat) => seat
    else => none
  }
}

// Whether this rider is adding the shine, or is the slowest and has gone in to dinner.
pub spec fn Rider.is_finishing(self) -> Bool {
  @errand == :shining or (@scooter.hand == :slowest and @seat() is not none)
}

// A stroke is given up if the tyre runs dry, or picks up another colour on the way to it.
pub fn Rider.has_finished(self) -> Bool {
  @scooter.has_arrived() or (@errand is :painting(_, pigment) and @scooter.pigment() != pigment)
}

// Chooses what to do next. `is_alone` says that all the others are seated.
pub fn Rider.decide(
  edit self,
  is_alone: Bool,
  edit painting: Painting,
  edit seating: Seating,
  edit dice: Dice,
) {
  claim if @errand == :shining {
    @scooter.hand == :slowest and is_alone and @scooter.pigment() == Pigment.whitewash
  }

  now = painting.easel.now
  match @errand {
    :waiting if now >= @leaves_at => @begin(:setting_out, routes.out_of(@scooter.pose, edit dice))
    :waiting | :seated(_) => return
    :heading_in(seat) => @errand = :seated(seat)
    _ if @scooter.hand == :slowest =>
      @dawdle(now, painting.easel.study.cherry, is_alone, edit seating)
    _ if now >= @hungry_at => @head_in(edit seating)
    else => {
      if @try_to_sketch(edit painting, edit dice) or @try_to_paint(edit painting, edit dice) {
        return
      }

      shows_off = now < timetable.first_colour and dice.chance(0.2)
      @begin(:racing, routes.lap(@scooter.pose.at, shows_off, edit dice))
    }
  }
}

// Nobody is diverted twice in quick succession, or on the way in to dinner, so cones can't trap
// anyone. Nor is a stickler who has taken a line of the sketch, since nobody else would draw it.
pub fn Rider.notice(edit self, cones: Cones, edit painting: Painting, edit dice: Dice) {
  now = painting.easel.now
  if now < @dizzy_until or now >= @hungry_at or @scooter.hand == :slowest { return }
  if @errand is not :racing | :fetching(_) | :painting(_, _) { return }
  @begin(:swirling, detour.swirl(@scooter, cones, edit painting.easel, edit dice) else return)
  @dizzy_until = now + 25
}

fn Rider.dawdle(edit self, now: F32, at_cherry: Vec2, is_alone: Bool, edit seating: Seating) {
  match @errand {
    :shining => {
      @shine_done_at = now
      @head_in(edit seating)
    }
    _ if @scooter.pigment() != cherry.white =>
      @begin(:fetching(cherry.white), cherry.to_the_fence())
    :dawdling => if is_alone { @begin(:shining, cherry.shine(at_cherry)) }
    else => @begin(:dawdling, cherry.beside(at_cherry))
  }
}

// The rider that this one rides abreast with, if any.
pub fn Rider.friend(self) -> RiderId? { friend_of(@id) }

// The second of two friends leaves all the decisions to the first, until it's time to eat.
pub fn Rider.is_tagging_along(self) -> Bool {
  @friend() == @id - 1 and @errand is :waiting | :chatting
}

pub fn Rider.tag_along(edit self, friends_errand: Errand) {
  if friends_errand != :waiting { @errand = :chatting }
}

pub fn Rider.cheer(edit self, now: F32) { @cheered_until = now + 5 }
pub fn Rider.is_cheered(self, now: F32) -> Bool { now < @cheered_until }

// With the shine done, the slowest rider finally finds the switch with the hare on it.
pub fn Rider.hurry(self, now: F32) -> F32 {
  if @scooter.hand == :slowest and @errand is :heading_in(_) { return 12 }
  if @is_cheered(now) { 1.6 } else { 1 }
}

fn Rider.try_to_sketch(edit self, edit painting: Painting, edit dice: Dice) -> Bool {
  if @scooter.hand != :surveyor or painting.easel.now > timetable.last_chalk { return false }
  chalk = @scooter.pigment() else :whitewash
  if not chalks.has(chalk) { return false }
  if @scooter.axle.wheels[0].load < sketch.enough_chalk {
    @fetch(chalk, edit dice)
    return true
  }

  (line, brake) = painting.sketch.take_line(@scooter.pose.at) else return false
  @begin(:sketching, routes.skid_along(line, brake))
  true
}

// A rider goes by the colour that's really on their tyre, whichever they set out to fetch.
fn Rider.try_to_paint(edit self, edit painting: Painting, edit dice: Dice) -> Bool {
  (hand, at, held) = (@scooter.hand, @scooter.pose.at, @scooter.pigment())
  if held is some(pigment)
      and painting.choose_stroke(hand, pigment, at, edit dice) is some(stroke) {
    subject = painting.easel.study.subject_at(stroke.path[1])
    @begin(:painting(subject, pigment), routes.skid_along(stroke.path, stroke.brake))
    return true
  }

  wanted = painting.choose_pigment(hand, at, edit dice) else return false
  @fetch(wanted, edit dice)
  true
}

fn Rider.fetch(edit self, pigment: Pigment, edit dice: Dice) {
  @begin(:fetching(pigment), routes.through(pigment, @scooter.pose.at, edit dice))
}

fn Rider.begin(edit self, errand: Errand, route: [Waypoint]) {
  @errand = errand
  @scooter.follow(route)
}

pub fn Rider.head_in(edit self, edit seating: Seating) {
  booking = seating.book(@id)
  @begin(:heading_in(booking.seat), routes.to_seat(booking))
}
