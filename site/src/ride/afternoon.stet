// One afternoon in the village, from the sign's flip to the last seat.
import ../dice { Dice }
import ../rules/cones { Cones }
import ../rules/seating { RiderId, Seating, rider_count }
import ../still_life/menu { Menu }
import ../village { to_spot }
import ./painting { Painting }
import ../rules/wheel { Mark }
import ./residents { Resident }
import ./rider { Rider }
import ./scooter { ticks_per_second }
import ./traffic { Traffic }

pub data Track { mark: Mark, rider: RiderId }

// `tracks` has every mark so far, in order. The picture on the screen is made from nothing else.
pub type Afternoon {
  pub readonly menu: Menu,
  pub readonly residents: List<Resident>,
  pub readonly riders: List<Rider>,
  pub readonly painting: Painting,
  pub readonly tracks: List<Track> = [],
  pub cones: Cones,
  seating: Seating = Seating(),
  dice: Dice,
  ticks: Int = 0,
}

pub fn Afternoon.new(seed: Int) -> Afternoon {
  var dice = Dice(seed), riders = List<Rider>()
  people = residents.invent(edit dice)
  for id in 0..rider_count { riders.push(Rider(id, people[id].hand, edit dice)) }
  menu = Menu(seed)
  study = menu.study()
  cones = Cones(to_spot(study.cherry))
  Afternoon { menu, residents: people, riders, painting: Painting(study), cones, dice }
}

pub fn Afternoon.seconds(self) -> F32 { F32(@ticks) / ticks_per_second }
pub fn Afternoon.seated(self) -> Int { @riders.count(rider => rider.errand is :seated(_)) }

pub fn Afternoon.tick(edit self) {
  @ticks += 1
  now = @seconds()
  @painting.easel.now = now
  traffic = Traffic(@riders.map(rider => rider.scooter.pose.at))
  for edit rider in @riders {
    if rider.scooter.has_arrived() { rider.decide(now, edit @painting, edit @seating, edit @dice) }
    for mark in rider.scooter.drive(@cones, traffic.dodge(rider.scooter.pose.at)) {
      @painting.easel.record(mark, rider.scooter.hand.tyre_width)
      @tracks.push(Track { mark, rider: rider.id })
    }
  }
}
