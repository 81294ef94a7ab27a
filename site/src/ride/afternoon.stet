// One afternoon in the village, from the sign's flip to the last seat.
import shading { Vec2 }
import ../diary { Deed, Entry }
import ../dice { Dice }
import ../rules/axle { Axle }
import ../rules/cones { Cones }
import ../rules/ground { Spot }
import ../rules/seating { RiderId, Seating, rider_count }
import ../rules/wheel { Brake, Mark, Rut }
import ../still_life/menu { Menu }
import ../village { Pose, to_spot }
import ./hand { abreast }
import ./painting { Painting }
import ./residents { Resident }
import ./rider { Rider }
import ./scooter { ticks_per_second }
import ./traffic { Traffic }

// A mark and a rut, each with the rider whose wheel left it.
pub data Track { mark: Mark, rider: RiderId }
pub data RiderRut { rut: Rut, rider: RiderId }

// `tracks` has every mark so far, in order. The picture on the screen is made from nothing else.
// `ruts` has every rut in the beds, and `entries` has all that the viewer did to the riders
// before dinner.
pub type Afternoon {
  pub readonly menu: Menu,
  pub readonly residents: List<Resident>,
  pub readonly riders: List<Rider>,
  pub readonly painting: Painting,
  pub readonly tracks: List<Track> = [],
  pub readonly ruts: List<RiderRut> = [],
  pub readonly cones: Cones,
  pub readonly entries: List<Entry> = [],
  pub readonly ticks: Size = 0,
  pub favourite: RiderId? = none,
  seating: Seating = Seating(),
  dice: Dice,
}
  // The cones keep away from the very cherry that the riders are painting.
  claim @cones.cherry == to_spot(@painting.easel.study.cherry)
  claim @riders.size == rider_count
  // Riders make for the seats that the plan has in their names, so no two make for the same one.
  claim every id, rider in @riders { rider.id == id and rider.seat() == @seating.seats[id] }
  // The friends that the plan knows of are the riders who go abreast.
  claim every rider in @riders {
    (rider.scooter.hand == :friend) == (rider.friend() is not none)
  }
  // Two friends set off for dinner together, and for neighbouring seats at one table.
  claim every rider in @riders {
    if rider.seat() is some(seat) and rider.friend() is some(friend) {
      @riders[friend].seat() is some(other) and seating.are_side_by_side(seat, other)
    }
  }
  // The shine waits until everybody else is seated, and so does the slowest rider's own dinner.
  claim every id, rider in @riders {
    if rider.is_finishing() {
      every k, other in @riders { k == id or other.errand is :seated(_) }
    }
  }

pub fn Afternoon.new(seed: Int) -> Afternoon {
  claim result.tracks.is_empty() and result.ruts.is_empty() and result.entries.is_empty()
  claim every rider in result.riders { has_clean_tyres(rider) }

  var dice = Dice(seed), riders = List<Rider>()
  people = residents.invent(edit dice)
  for id in 0..rider_count { riders.push(Rider(id, people[id].hand, edit dice)) }
  menu = Menu(seed)
  study = menu.study()
  cones = Cones(to_spot(study.cherry))
  Afternoon { menu, residents: people, riders, painting: Painting(study), cones, dice }
}

spec fn has_clean_tyres(rider: Rider) -> Bool {
  every one in rider.scooter.axle.wheels { one.pigment is none }
}

pub fn Afternoon.seconds(self) -> F32 { F32(@ticks) / ticks_per_second }
pub fn Afternoon.seated(self) -> Int { @riders.count(rider => rider.errand is :seated(_)) }

pub fn Afternoon.is_served(self) -> Bool { @seated() == rider_count }

pub fn Afternoon.slowest(self) -> read Rider { @riders[rider_count - 1] }

pub fn Afternoon.place_cone(edit self, spot: Spot) {
  claim @entries == if fails { old @entries } else { (old self).entries_with(:drop(spot)) }

  @cones.place(spot)
  @note(:drop(spot))
}

pub fn Afternoon.lift_cone(edit self, near: Spot) -> Bool {
  claim if not result { @entries == old @entries }
  claim if result {
    any cone in old @cones.spots {
      not @cones.spots.has(cone) and @entries == (old self).entries_with(:lift(cone))
    }
  }

  cone =
    copy (@cones.spots.first_where(spot => spot.is_within(cones.reach, near)) else return false)
  @note(:lift(cone))
  @cones.lift(near)
}

pub fn Afternoon.clear_cones(edit self) {
  claim @entries
    == if old @cones.spots.is_empty() { old @entries } else { (old self).entries_with(:clear) }

  if not @cones.spots.is_empty() { @note(:clear) }
  @cones.clear()
}

// A friend shares the cheer, or one of the two would be left behind.
pub fn Afternoon.cheer(edit self, id: RiderId) {
  claim @entries == (old self).entries_with(:cheer(id))

  @note(:cheer(id))
  now = @seconds()
  @riders[id].cheer(now)
  if @riders[id].friend() is some(friend) { @riders[friend].cheer(now) }
}

fn Afternoon.note(edit self, deed: Deed) {
  if not @is_served() { @entries.push(Entry { ticks: @ticks, deed }) }
}

// A deed is written down with its moment, unless everybody is already seated.
spec fn Afternoon.entries_with(self, deed: Deed) -> [Entry] {
  if every rider in @riders { rider.errand is :seated(_) } { return @entries }
  @entries + [Entry { ticks: @ticks, deed }]
}

pub fn Afternoon.tick(edit self) {
  claim @cones == old @cones
  claim @entries == old @entries and @favourite == old @favourite and @ticks == old @ticks + 1
  claim @tracks.size >= old @tracks.size and @tracks[..old @tracks.size] == old @tracks
  claim every track in @tracks[old @tracks.size..] { is_fresh(track, old @riders, @riders) }
  claim every id, was in old @riders { axle.has_rolled(was.scooter.axle, @riders[id].scooter.axle) }
  claim every id, was in old @riders {
    has_every_skid(@tracks[old @tracks.size..], was, @riders[id])
  }

  claim keep_their_seats(old @riders, @riders)
  claim @ruts.size >= old @ruts.size and @ruts[..old @ruts.size] == old @ruts
  claim every dug in @ruts[old @ruts.size..] {
    axle.has_dug(dug.rut, (old @riders)[dug.rider].scooter.axle, @riders[dug.rider].scooter.axle)
  }

  axles = @riders.map(rider => rider.scooter.axle)
  @ticks += 1
  @painting.easel.now = @seconds()
  @painting.cones = @cones.spots.map(village.to_metres)
  traffic = @traffic()
  is_one_left = @seated() == rider_count - 1
  for id in 0..rider_count {
    invariant not is_one_left or @seated() >= rider_count - 1
    invariant every later in id..rider_count {
      @riders[later].scooter.axle == (old @riders)[later].scooter.axle
    }

    @decide(id, is_one_left)
    for mark in @move(id, traffic) {
      @painting.easel.record(mark, @residents[id].hand.tyre_width)
      @tracks.push(Track { mark, rider: id })
    }
  }

  @ruts.append(ruts_since(axles, @riders))
}

fn ruts_since(axles: [Axle], riders: [Rider]) -> List<RiderRut> {
  claim every dug in result {
    axle.has_dug(dug.rut, axles[dug.rider], riders[dug.rider].scooter.axle)
  }

  var ruts = List<RiderRut>()
  for id in 0..rider_count {
    for rut in riders[id].scooter.axle.ruts_since(axles[id]) {
      ruts.push(RiderRut { rut, rider: id })
    }
  }

  ruts
}

// Whether a track is the stride that one of its own rider's wheels has just taken.
spec fn is_fresh(track: Track, before: [Rider], after: [Rider]) -> Bool {
  before.get(track.rider) is some(was)
    and after.get(track.rider) is some(now)
    and axle.has_left(track.mark, was.scooter.axle, now.scooter.axle)
}

spec fn has_every_skid(tracks: [Track], before: Rider, after: Rider) -> Bool {
  axle.has_every_skid(tracks.map(track => track.mark), before.scooter.axle, after.scooter.axle)
}

spec fn keep_their_seats(before: [Rider], after: [Rider]) -> Bool {
  every id, rider in before {
    (if rider.seat() is some(seat) { id < after.size and after[id].seat() == seat })
      and (if rider.errand is :seated(_) { id < after.size and after[id].errand == rider.errand })
  }
}

// The second of two friends is left out. If the first dodged them, the pair would veer for ever.
fn Afternoon.traffic(self) -> Traffic {
  var places = @cones.spots.map(village.to_metres)
  for rider in @riders {
    if rider.errand != :chatting { places.push(rider.scooter.pose.at) }
  }

  Traffic(places)
}

fn Afternoon.decide(edit self, id: RiderId, is_one_left: Bool) {
  proved require not is_one_left or @seated() >= rider_count - 1

  claim every k, rider in @riders { rider.scooter.axle == (old @riders)[k].scooter.axle }
  claim keep_their_seats(old @riders, @riders)

  if @riders[id].is_tagging_along() {
    @riders[id].tag_along(@riders[id - 1].errand)
  } else if @riders[id].has_finished() {
    @riders[id].decide(is_one_left, edit @painting, edit @seating, edit @dice)

    // A booking is for both friends, so they go in together.
    if @riders[id].seat() is not none
        and @riders[id].friend() is some(friend)
        and @riders[friend].seat() is none {
      @riders[friend].head_in(edit @seating)
    }
  } else {
    @riders[id].notice(@cones, edit @painting, edit @dice)
  }
}

fn Afternoon.move(edit self, id: RiderId, traffic: Traffic) -> List<Mark> {
  claim every k, rider in @riders {
    k == id or rider.scooter.axle == (old @riders)[k].scooter.axle
  }

  claim every mark in result { is_fresh(Track { mark, rider: id }, old @riders, @riders) }
  claim axle.has_rolled((old @riders)[id].scooter.axle, @riders[id].scooter.axle)
  claim axle.has_every_skid(result, (old @riders)[id].scooter.axle, @riders[id].scooter.axle)
  claim keep_their_seats(old @riders, @riders)

  if @riders[id].errand == :chatting {
    (first, second) = (@riders[id - 1].scooter, @riders[id].scooter)
    brake: Brake = if first.pigment() == second.pigment() { first.brake() } else { 0 }
    pose = first.pose
    return @riders[id].scooter.keep_to(Pose { ..pose, at: pose.place(0, abreast) }, brake, @cones)
  }

  edit rider = @riders[id]
  if rider.errand is :seated(seat) {
    return rider.scooter.keep_to(village.seat_pose(seat), 0, @cones)
  }

  // Between the tables there's no room to dodge.
  at = rider.scooter.pose.at
  dodge = if at.x > village.park_size.x { Vec2.zero() } else { traffic.dodge(at) }
  rider.scooter.drive(@cones, dodge, rider.hurry(@painting.easel.now))
}
