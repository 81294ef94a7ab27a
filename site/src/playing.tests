// How the tests play an afternoon without a page.
import shading { vec2 }
import ./day { Day }
import ./ride/afternoon { Afternoon }
import ./rules/seating { RiderId }
import ./village { to_spot }

// An afternoon, or a day, which may have a diary to play back as it goes.
pub trait Playable {
  so_far(self) -> read Afternoon
  step(edit self)
}

Afternoon is Playable {
  fn so_far(self) -> read Afternoon { self }
  fn step(edit self) { @tick() }
}

Day is Playable {
  fn so_far(self) -> read Afternoon { @afternoon }
  fn step(edit self) { @tick() }
}

pub type Goal = seconds(F32) | shine | dinner

fn has_reached(afternoon: Afternoon, goal: Goal) -> Bool {
  match goal {
    :seconds(seconds) => afternoon.seconds() >= seconds
    :shine => afternoon.slowest().errand == :shining
    :dinner => afternoon.is_served()
  }
}

// The viewer gets a turn before every tick, as someone who kept pausing would.
pub fn play_with<T: Playable>(edit played: T, goal: Goal, viewer: fn(edit T)) {
  while not has_reached(played.so_far(), goal) {
    viewer(edit played)
    played.step()
  }
}

pub fn play_to<T: Playable>(edit played: T, goal: Goal) {
  play_with(edit played, goal, (edit _) => {})
}

// On seed 2, the first two are in the mash and the third is on the chicken.
pub const chicken_cones = [vec2(90, 51), vec2(97, 52), vec2(55, 50)]

pub fn id_of(afternoon: Afternoon, name: Str) -> RiderId {
  afternoon.residents.find_where(one => one.name == name) else panic("nobody has that name")
}

// Seed 2 with three cones, where Beryl is cheered all the way in to dinner.
pub fn beryls_dinner() -> Afternoon {
  var afternoon = Afternoon(2)
  beryl = id_of(afternoon, "Beryl Pickles")
  play_to(edit afternoon, :seconds(80))
  for cone in chicken_cones { afternoon.place_cone(to_spot(cone)) }
  play_to(edit afternoon, :seconds(150))
  play_with(edit afternoon, :dinner, (edit day) => {
    if day.ticks % 90 == 0 and day.riders[beryl].errand is not :seated(_) { day.cheer(beryl) }
  })

  afternoon
}
