// The things that a viewer can do to an afternoon.
import shading { Vec2 }
import ./ride/afternoon { Afternoon }
import ./rules/cones { Cones, Refusal }
import ./rules/seating { RiderId, rider_count }
import ./village { to_spot }

pub type Wish =
  | toggle_cone(Vec2)
  | clear_cones
  | pick_rider(Vec2)
  | meet_another
  | cheer
  | say_goodbye

pub table excuse(refusal: Refusal) -> Str {
  :off_the_car_park    => "Cones belong on the car park."
  :too_near_the_cherry => "Not there. That's where the cherry goes."
  :too_near_a_cone     => "Leave room for a scooter between the cones."
  :none_left           => "The village owns twelve cones. Tap one to pick it up."
}

pub fn grant(wish: Wish, edit afternoon: Afternoon) {
  match wish {
    :toggle_cone(at) => if not afternoon.cones.lift(to_spot(at)) {
      afternoon.cones.place(to_spot(at))
    }
    :clear_cones => afternoon.cones = Cones(afternoon.cones.cherry)
    :pick_rider(at) => {
      afternoon.favourite = nearest_rider(afternoon, at)
      afternoon.cheer()
    }
    :meet_another => afternoon.favourite = next_hand(afternoon)
    :cheer => afternoon.cheer()
    :say_goodbye => afternoon.favourite = none
  }
}

fn nearest_rider(afternoon: Afternoon, at: Vec2) -> RiderId? {
  afternoon.riders.min_by(rider => (rider.scooter.middle_at(1) - at).length())?.id
}

// The first rider who has the next hand after the favourite's. These are the ones that the
// commentary names.
fn next_hand(afternoon: Afternoon) -> RiderId {
  hand = afternoon.residents[afternoon.favourite else return 0].hand
  afternoon.riders.first_where(rider => Int(rider.scooter.hand) > Int(hand))?.id else 0
}

test "meeting another rider goes through every hand, and round again" {
  var afternoon = Afternoon(0), met = List<Text>()
  for _ in 0..9 {
    grant(:meet_another, edit afternoon)
    met.push(afternoon.residents[afternoon.favourite else panic("nobody")].hand.name)
  }

  expect met.join(" ") == "friend demon cruiser surveyor dabber dancer parker slowest friend"
}

test "a rider who's picked is cheered, and hurries" {
  var cheered = Afternoon(0)
  for _ in 0..300 { cheered.tick() }
  var ignored = copy cheered
  grant(:pick_rider(cheered.slowest().scooter.middle_at(1)), edit cheered)
  for _ in 0..90 {
    cheered.tick()
    ignored.tick()
  }

  expect cheered.favourite == rider_count - 1
  expect cheered.slowest().scooter.pose.at.y < ignored.slowest().scooter.pose.at.y - 1
}
