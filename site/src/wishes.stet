// The things that a viewer can do to an afternoon.
import shading { Vec2 }
import ./ride/afternoon { Afternoon }
import ./rules/cones { Cones, Refusal }
import ./village { to_spot }

pub type Wish = toggle_cone(Vec2) | clear_cones

pub table excuse(refusal: Refusal) -> Str {
  :off_the_car_park    => "Cones belong on the car park."
  :too_near_the_cherry => "Not there. That's where the cherry goes."
  :too_near_a_cone     => "Leave room for a scooter between the cones."
  :none_left           => "The village owns twelve cones. Tap one to pick it up."
}

pub fn grant(wish: Wish, edit afternoon: Afternoon) {
  match wish {
    :toggle_cone(at) => if not afternoon.cones.lift(to_spot(at)) {
      afternoon.cones.place(to_spot(at))
    }
    :clear_cones => afternoon.cones = Cones(afternoon.cones.cherry)
  }
}
