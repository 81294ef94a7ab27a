// The things that a viewer can do to an afternoon.
import shading { Vec2, vec2 }
import ./diary { Entry }
import ./ride/afternoon { Afternoon }
import ./rules/cones { Cones, Refusal }
import ./rules/ground { Spot, car_park }
import ./rules/seating { RiderId, rider_count }
import ./village { to_spot }

pub type Wish =
  | toggle_cone(Vec2)
  | clear_cones
  | pick_rider(Vec2)
  | meet_another
  | cheer
  | say_goodbye

pub table excuse(refusal: Refusal) -> Str {
  :off_the_car_park    => "Cones belong on the car park."
  :too_near_the_cherry => "Not there. That's where the cherry goes."
  :too_near_a_cone     => "Leave room for a scooter between the cones."
  :none_left           => "The village owns twelve cones. Tap one to pick it up."
}

// `share` is how far through the latest tick the viewer sees the riders.
pub fn grant(wish: Wish, edit afternoon: Afternoon, share: F32) {
  spec before = old afternoon.cones.spots
  claim afternoon.cones.spots == if fails { before } else { cones_after(wish, before) }
  claim fails == (wish is :toggle_cone(at) and is_refused(to_spot(at), old afternoon.cones))

  // The viewer can't touch the picture, move a scooter or unseat anybody.
  claim afternoon.tracks == old afternoon.tracks
  claim every id, rider in old afternoon.riders {
    identical(afternoon.riders[id].scooter, rider.scooter)
      and afternoon.riders[id].errand == rider.errand
  }

  afternoon.favourite = favourite_after(wish, afternoon, share)
  match wish {
    :toggle_cone(at) => if not afternoon.lift_cone(to_spot(at)) {
      afternoon.place_cone(to_spot(at))
    }
    :clear_cones => afternoon.clear_cones()
    :pick_rider(_) | :cheer => afternoon.cheer(afternoon.favourite else return)
    :meet_another | :say_goodbye => {}
  }
}

// This is all that a wish does in a replay.
pub fn favourite_after(wish: Wish, afternoon: Afternoon, share: F32) -> RiderId? {
  match wish {
    :pick_rider(at) => nearest_rider(afternoon, at, share)
    :meet_another => next_hand(afternoon)
    :say_goodbye => none
    :toggle_cone(_) | :clear_cones | :cheer => afternoon.favourite
  }
}

// A tap picks up the cone that's there, or else drops one. Cones move for no other wish but to be
// cleared.
spec fn cones_after(wish: Wish, before: [Spot]) -> [Spot] {
  match wish {
    :toggle_cone(at) => {
      kept = before.filter(spot => not spot.is_within(cones.reach, to_spot(at)))
      if kept.size < before.size { kept } else { before + [to_spot(at)] }
    }
    :clear_cones => []
    else => before
  }
}

// A tap on a cone is never refused, and another tap only is if its cone would break a limit.
spec fn is_refused(tap: Spot, standing: Cones) -> Bool {
  not standing.spots.any(spot => spot.is_within(cones.reach, tap))
    and (not car_park.has(tap)
      or tap.is_within(cones.spacing, standing.cherry)
      or standing.spots.any(spot => tap.is_within(cones.spacing, spot))
      or standing.spots.size == cones.supply)
}

fn nearest_rider(afternoon: Afternoon, at: Vec2, share: F32) -> RiderId? {
  afternoon.riders.min_by(rider => (rider.scooter.middle_at(share) - at).length())?.id
}

// The first rider who has the next hand after the favourite's. These are the ones that the
// commentary names.
fn next_hand(afternoon: Afternoon) -> RiderId {
  hand = afternoon.residents[afternoon.favourite else return 0].hand
  afternoon.riders.first_where(rider => Int(rider.scooter.hand) > Int(hand))?.id else 0
}

test "meeting another rider goes through every hand, and round again" {
  var afternoon = Afternoon(0), met = List<Text>()
  for _ in 0..9 {
    grant(:meet_another, edit afternoon, 1)
    met.push(afternoon.residents[afternoon.favourite else panic("nobody")].hand.name)
  }

  expect met.join(" ") == "friend demon cruiser surveyor dabber dancer parker slowest friend"
}

test "only what changes the afternoon is written down, in order and with its moment" {
  var afternoon = Afternoon(2)
  for wish in [Wish.clear_cones, :cheer, :meet_another, :meet_another] {
    grant(wish, edit afternoon, 0)
  }

  for _ in 0..7 { afternoon.tick() }
  for x in [F32(90), 91, 92] { grant(:toggle_cone(vec2(x, 51)), edit afternoon, 0) }
  expect grant(:toggle_cone(vec2(96, 51)), edit afternoon, 0) fails Refusal.too_near_a_cone
  afternoon.tick()
  for wish in [Wish.cheer, :say_goodbye, :clear_cones] { grant(wish, edit afternoon, 0) }
  expect afternoon.entries == [
    Entry { ticks: 7, deed: :drop(Spot { x: 90_000, y: 51_000 }) },
    Entry { ticks: 7, deed: :lift(Spot { x: 90_000, y: 51_000 }) },
    Entry { ticks: 7, deed: :drop(Spot { x: 92_000, y: 51_000 }) },
    Entry { ticks: 8, deed: :cheer(52) },
    Entry { ticks: 8, deed: :clear },
  ]
}

test "a rider who's picked is cheered, and hurries" {
  var cheered = Afternoon(0)
  for _ in 0..300 { cheered.tick() }
  var ignored = copy cheered
  grant(:pick_rider(cheered.slowest().scooter.middle_at(1)), edit cheered, 1)
  for _ in 0..90 {
    cheered.tick()
    ignored.tick()
  }

  expect cheered.favourite == rider_count - 1
  expect cheered.slowest().scooter.pose.at.y < ignored.slowest().scooter.pose.at.y - 1
}

test "a tap right on a rider picks them, at any time and however far through a stride" {
  set_time_limit(120s)
  var afternoon = Afternoon(0)
  for _ in 0..12 {
    for _ in 0..600 { afternoon.tick() }
    for share in [F32(0), 0.3, 0.6, 0.99] {
      for id in 0..rider_count {
        grant(:pick_rider(afternoon.riders[id].scooter.middle_at(share)), edit afternoon, share)
        expect afternoon.favourite == id
      }
    }
  }
}

test "no cone may stand by the cherry that gets painted, even after the cones are cleared" {
  // One sundae is on the left of the table, and one jelly is on the right.
  (seed, cherry) = each((0, vec2(19, 13.5)), (4, vec2(126, 13)))
  var afternoon = Afternoon(seed)
  for _ in 0..2 {
    for offset in [vec2(5.9, 0), vec2(-5.9, 0), vec2(0, 5.9), vec2(0, -5.9)] {
      expect grant(
        :toggle_cone(cherry + offset),
        edit afternoon,
        1,
      ) fails Refusal.too_near_the_cherry
      grant(:toggle_cone(cherry + offset * 1.02), edit afternoon, 1)
    }

    expect afternoon.cones.spots.size == 4
    grant(:clear_cones, edit afternoon, 1)
  }
}
