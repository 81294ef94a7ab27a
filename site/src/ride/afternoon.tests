import math
import shading { vec2 }
import ../rules/ground
import ../still_life/study { Subject }
import ../playing { beryls_dinner, chicken_cones, id_of, play_to, play_with }
import ./sketch

test "nobody stirs until the garages open, and then everybody goes through a bed" {
  var afternoon = Afternoon(1)
  play_to(edit afternoon, :seconds(3))
  expect afternoon.riders.all(rider => rider.errand == :waiting)
  play_to(edit afternoon, :seconds(40))
  expect Set.of(afternoon.tracks.map(track => track.rider)).size == 240
}

fn expect_everybody_parked(afternoon: Afternoon) {
  parked = Set.of(afternoon.riders.map(rider => to_spot(rider.scooter.pose.at)))
  for seat in 0..240 { expect parked.has(to_spot(village.seat_pose(seat).at)) }
}

test "everybody ends up parked at a seat of their own" {
  set_time_limit(120s)
  var afternoon = Afternoon(1)
  play_to(edit afternoon, :seconds(270))
  expect_everybody_parked(afternoon)
  for rider in afternoon.riders {
    expect rider.errand is :seated(seat)
      and rider.scooter.pose.facing.dot(village.seat_pose(seat).facing) > 0.99
  }
}

const grounds = ground.Plot { left: -16, top: -16, width: 208, height: 122 }

test "nobody strays among the bungalows" {
  set_time_limit(120s)
  var afternoon = Afternoon(2)
  play_to(edit afternoon, :seconds(20))
  while afternoon.seconds() < 200 {
    afternoon.tick()
    for rider in afternoon.riders { expect grounds.has(to_spot(rider.scooter.pose.at)) }
  }
}

// A cone's base is drawn 2.3 metres wide.
const cone_radius = 1150

// The share of a subject whose paint is close to the study's colour. What's under the cones
// that are given is left out.
fn likeness(afternoon: Afternoon, subject: Subject, hidden_by: [Spot] = []) -> F32 {
  easel = afternoon.painting.easel
  var close = 0, total = 0
  for k, cell in easel.study.cells {
    if cell.subject != subject { continue }
    if hidden_by.any(cone => cone.is_within(cone_radius, to_spot(study.middle_of(k)))) { continue }
    gap = easel.coat[k].rgb() - cell.color
    total += 1
    if [gap.r, gap.g, gap.b].all(channel => channel.abs() < 0.15) { close += 1 }
  }

  F32(close) / F32(total)
}

// Bare tarmac passes for two thirds of the backdrop, so that has to do better than the rest. A
// dozen cones can stand on an eighth of the peas, where nobody can paint.
fn expect_a_recognisable_meal(afternoon: Afternoon) {
  expect likeness(afternoon, :backdrop) > 0.9
  for subject in [Subject.cloth, :crockery, :food, :sauce, :mash] {
    expect likeness(afternoon, subject) > 0.65
  }

  expect likeness(afternoon, :pea, hidden_by: afternoon.cones.spots) > 0.65
  expect likeness(afternoon, :pea) > 0.58
}

test "the tracks turn out to be dinner" {
  set_time_limit(120s)
  var afternoon = Afternoon(each(0..4))
  expect likeness(afternoon, :food) < 0.2
  play_to(edit afternoon, :seconds(200))
  for subject in Subject.all.filter(one => one != :glint) {
    expect likeness(afternoon, subject) > 0.7
  }

  // A glint is hardly wider than a tyre, so it can't match closely. But it has to be pale,
  // where the food under it has next to no blue.
  easel = afternoon.painting.easel
  glints =
    List.filled_by(easel.coat.size, k => k).filter(k => easel.study.cells[k].subject == :glint)
  expect glints.count(k => easel.coat[k].b > 0.45) > glints.size / 2
}

test "the sticklers draw dinner in chalk before anybody colours it" {
  var afternoon = Afternoon(0)
  play_to(edit afternoon, :seconds(20))
  plate = ground.Plot { left: 22, top: 30, width: 98, height: 45 }
  drawn = afternoon.tracks.filter(track => plate.has(track.mark.to))
  expect drawn.size > 2000
  expect drawn.all(track => afternoon.residents[track.rider].hand == :surveyor)
}

// The points of the study's outlines that no chalk has come near.
fn gaps_in_the_sketch(afternoon: Afternoon) -> List<Spot> {
  var chalked = Set<Int>()
  for track in afternoon.tracks {
    is_stickler = afternoon.residents[track.rider].hand == :surveyor
    if not is_stickler or not sketch.chalks.has(track.mark.pigment) { continue }
    for end in [track.mark.from, track.mark.to] {
      study.each_cell_near(village.to_metres(end), vec2(0.3, 0.3), cell => { chalked.add(cell) })
    }
  }

  points = afternoon.painting.easel.study.contours().flat_map(contour => contour)
  points.filter(at => study.cell_at(at) is some(cell) and not chalked.has(cell)).map(to_spot)
}

test "a cone in the mash doesn't leave a hole in the coffee pot's outline" {
  var afternoon = Afternoon(1)
  afternoon.place_cone(to_spot(vec2(93, 51)))
  play_to(edit afternoon, :seconds(45))
  expect gaps_in_the_sketch(afternoon).count(gap => gap.x > 110_000) == 0
}

test "wherever and whenever cones are dropped, every outline is drawn, except beside them" {
  set_time_limit(120s)
  count = each(0..=12)
  var afternoon = Afternoon(count), prankster = Dice(count)
  for _ in 0..count {
    play_to(edit afternoon, :seconds(afternoon.seconds() + prankster.between(0, 4)))
    afternoon.place_cone(to_spot(village.park_middle + prankster.within(40))) catch _ {}
  }

  play_to(edit afternoon, :seconds(45))
  for gap in gaps_in_the_sketch(afternoon) {
    expect afternoon.cones.spots.any(cone => cone.is_within(3000, gap))
  }
}

// The hand whose riders each put the most paint on a subject.
fn keenest_on(afternoon: Afternoon, subject: Subject) -> hand.Hand? {
  var areas = List.filled(hand.Hand.all.size, F32(0))
  for track in afternoon.tracks {
    (from, to) = (village.to_metres(track.mark.from), village.to_metres(track.mark.to))
    whose = afternoon.residents[track.rider].hand
    if afternoon.painting.easel.study.subject_at(to) == subject {
      areas[Int(whose)] += (to - from).length() * whose.tyre_width / F32(whose.count)
    }
  }

  hand.Hand.all.max_by(one => areas[Int(one)])
}

test "speed demons lay the gravy, and space hunters do the peas" {
  set_time_limit(120s)
  var afternoon = Afternoon(0)
  play_to(edit afternoon, :seconds(200))
  expect keenest_on(afternoon, :sauce) == :demon and keenest_on(afternoon, :pea) == :parker
}

test "friends skid side by side, and mostly on the tablecloth" {
  set_time_limit(120s)
  var afternoon = Afternoon(0), skids = 0, on_cloth = 0
  play_to(edit afternoon, :seconds(90))
  while afternoon.seconds() < 130 {
    afternoon.tick()
    for id in 1..52 by 2 {
      (first, second) = (afternoon.riders[id - 1].scooter, afternoon.riders[id].scooter)
      if second.brake() == 0 { continue }
      expect (first.pose.place(0, 1.6) - second.pose.at).length() < 0.01
      skids += 1
      if afternoon.painting.easel.study.subject_at(second.pose.at) == :cloth { on_cloth += 1 }
    }
  }

  expect skids > 3000 and on_cloth > skids * 6 / 10
}

test "the last mark is the slowest rider's shine on the cherry, once all the others are seated" {
  set_time_limit(120s)
  var afternoon = Afternoon(each(0, 2))
  play_to(edit afternoon, :shine)
  before = afternoon.tracks.size
  expect afternoon.seated() == 239 and afternoon.seconds() < 230

  play_to(edit afternoon, :seconds(270))
  cherry = to_spot(afternoon.painting.easel.study.cherry)
  expect afternoon.seated() == 240 and afternoon.tracks.size > before + 50
  for track in afternoon.tracks[before..] {
    expect afternoon.residents[track.rider].hand == :slowest
    expect track.mark.pigment == :whitewash and track.mark.to.is_within(2500, cherry)
  }
}

test "a cone in the mash gets a clockwise swirl around it" {
  set_time_limit(120s)
  var afternoon = Afternoon(0), clockwise: F32 = 0, total: F32 = 0
  play_to(edit afternoon, :seconds(80))
  (cone, before) = (vec2(94, 51), afternoon.tracks.size)
  afternoon.place_cone(to_spot(cone))
  play_to(edit afternoon, :seconds(95))
  for track in afternoon.tracks[before..] {
    (from, to) = (village.to_metres(track.mark.from), village.to_metres(track.mark.to))
    if (from - cone).length() > 6 { continue }
    total += (to - from).length()
    clockwise += (from - cone).normalize_or_zero().cross(to - from)
  }

  expect total > 100 and clockwise > total * 0.7
}

// The places where a cone's swirl should show, on twelve circles round it.
fn places_round(cone: Vec2) -> List<Vec2> {
  List.filled_by(12 * 72, k => {
    cone + shading.direction(F32(k) * math.tau / 72) * (2.5 + F32(k / 72) * 0.4)
  })
}

// How much the finished picture's colour changes, on average, over a tyre's width outward from a
// cone. Rings only show if they differ from each other.
fn contrast_of_rings(afternoon: Afternoon, cone: Vec2) -> F32 {
  (coat, places) = (afternoon.painting.easel.coat, places_round(cone))
  total = places.sum(at => {
    inner = study.cell_at(at) else panic("off the car park")
    outer = study.cell_at(at + (at - cone).normalize_or_zero() * 0.7) else panic("off the car park")
    gap = coat[outer].rgb() - coat[inner].rgb()
    gap.r.abs() + gap.g.abs() + gap.b.abs()
  })

  total / F32(places.size)
}

// The share of the paint that shows there which was laid by a wheel going clockwise round the cone.
// Each mark hides what's under it as far as its braking does.
fn share_of_rings(afternoon: Afternoon, cone: Vec2) -> F32 {
  places = places_round(cone)
  var shares = List.filled(places.size, F32(0))
  for track in afternoon.tracks.filter(one => one.mark.to.is_within(9000, to_spot(cone))) {
    (from, to) = (village.to_metres(track.mark.from), village.to_metres(track.mark.to))
    (length, ahead) = ((to - from).length(), (to - from).normalize_or_zero())
    width = afternoon.residents[track.rider].hand.tyre_width
    is_ring = (from - cone).normalize_or_zero().cross(ahead) > 0.95
    opacity = F32(track.mark.to_brake) / 100
    for k, at in places {
      if 0 <= ahead.dot(at - from) < length and ahead.cross(at - from).abs() < width / 2 {
        shares[k] = shading.mix(shares[k], if is_ring { 1 } else { 0 }, opacity)
      }
    }
  }

  shares.sum(share => share) / F32(places.size)
}

// A tick's difference changes all the later strokes, so the contrast is averaged over five
// afternoons. Each cone's least is just under what it gets, and skids a fifth lighter fall short.
test "swirls show plainly in the finished picture, in the mash and on the chicken" {
  set_time_limit(5m)
  var untouched = Afternoon(2), contrasts = [F32(0); 3]
  for second in 78..=82 {
    play_to(edit untouched, :seconds(F32(second)))
    var afternoon = copy untouched
    for cone in chicken_cones { afternoon.place_cone(to_spot(cone)) }
    play_to(edit afternoon, :seconds(270))
    for k, cone in chicken_cones {
      expect share_of_rings(afternoon, cone) > 0.5
      contrasts[k] += contrast_of_rings(afternoon, cone) / 5
    }
  }

  for k, least in [F32(0.21), 0.26, 0.14] { expect contrasts[k] > least }
}

// Plays an afternoon to its end, and expects all of README.md's rules to hold. The viewer gets a
// turn before every tick, as someone who kept pausing would.
fn play_by_the_rules(edit afternoon: Afternoon, viewer: fn(edit Afternoon)) {
  var visited = Set<(Int, ground.Pigment)>(), before_shine = 0
  while afternoon.seconds() < 270 {
    viewer(edit afternoon)
    tick_honestly(edit afternoon, edit visited)
    match afternoon.slowest().errand {
      :shining | :heading_in(_) => expect afternoon.seated() == 239
      :seated(_) => expect afternoon.seated() == 240
      else => before_shine = afternoon.tracks.size
    }
  }

  expect_everybody_parked(afternoon)
  expect_friends_side_by_side(afternoon)
  expect_a_recognisable_meal(afternoon)
  expect_the_shine(afternoon, afternoon.tracks[before_shine..])
}

// `visited` has each bed that each rider has been in.
fn tick_honestly(edit afternoon: Afternoon, edit visited: Set<(Int, ground.Pigment)>) {
  (before, poses) = (afternoon.tracks.size, afternoon.riders.map(rider => rider.scooter.pose))
  afternoon.tick()
  for track in afternoon.tracks[before..] {
    expect visited.has((track.rider, track.mark.pigment))
    expect track.mark.from.is_within(560, to_spot(poses[track.rider].at))
    expect track.mark.to.is_within(560, to_spot(afternoon.riders[track.rider].scooter.pose.at))
  }

  for rider in afternoon.riders {
    (pose, was) = (rider.scooter.pose, poses[rider.id])
    expect afternoon.seconds() < 20 or grounds.has(to_spot(pose.at))

    // A cone can be dropped on somebody, but nobody drives into one.
    for cone in afternoon.cones.spots {
      if cone.is_within(1790, rider.scooter.axle.middle) {
        expect cone.is_within(1790, to_spot(was.at))
      }
    }

    for k, tyre in rider.scooter.axle.wheels {
      right = (F32(k) - 0.5) * rider.scooter.hand.gauge
      expect tyre.at.is_within(2, to_spot(pose.place(0, right)))
      expect tyre.at.is_within(3000, to_spot(was.place(0, right)))
      if ground.pigment_at(tyre.at) is some(pigment) { visited.add((rider.id, pigment)) }
    }
  }
}

// The marks have to make one whole white comma, which shows up on a red cherry.
fn expect_the_shine(afternoon: Afternoon, marks: [Track]) {
  easel = afternoon.painting.easel
  var length: F32 = 0
  for track in marks {
    expect afternoon.residents[track.rider].hand == :slowest and track.mark.pigment == :whitewash
    expect track.mark.to.is_within(2500, to_spot(easel.study.cherry))
    length += (village.to_metres(track.mark.to) - village.to_metres(track.mark.from)).length()
  }

  expect 1.9 < length < 2.2
  expect paint_on_the_cherry(afternoon, [vec2(-1.25, -1.25)])[0].b > 0.8

  // The shine takes a tenth of the cherry, and its dark side up to a fifth.
  square = List.filled_by(225, k => (vec2(F32(k % 15), F32(k / 15)) - 7) / 3)
  fruit = paint_on_the_cherry(afternoon, square.filter(offset => offset.length() < 2.5))
  expect fruit.count(paint => paint.r > 2 * paint.g) > fruit.size * 6 / 10
}

fn paint_on_the_cherry(afternoon: Afternoon, offsets: [Vec2]) -> List<shading.Rgba> {
  easel = afternoon.painting.easel
  offsets.filter_map(offset => study.cell_at(easel.study.cherry + offset)).map(k => easel.coat[k])
}

test "the meal survives all twelve cones on the main course" {
  set_time_limit(120s)
  var afternoon = Afternoon(each(0..4))
  for k in 0..12 {
    afternoon.place_cone(to_spot(vec2(F32(33 + k % 4 * 12), F32(41 + k / 4 * 10))))
  }

  play_by_the_rules(edit afternoon, just_watch)
}

fn just_watch(edit _: Afternoon) {}

// Each seed is among those on which its layout does most harm.
test "the peas, the mash and the sauce each survive twelve cones packed onto them" {
  set_time_limit(120s)
  (seed, corner, columns) = each(
    (21, vec2(80, 56), 4),  // peas and mash
    (28, vec2(80, 56), 4),
    (13, vec2(75, 63), 6),  // peas
    (10, vec2(84, 44), 4),  // mash
    (28, vec2(42, 63), 6),  // sauce
  )
  var afternoon = Afternoon(seed)
  for k in 0..12 {
    afternoon.place_cone(to_spot(corner + vec2(F32(k % columns), F32(k / columns)) * 6.1))
  }

  play_by_the_rules(edit afternoon, just_watch)
}

test "however the cones are moved about, every mark is honest and everybody gets a table" {
  set_time_limit(120s)
  seed = each(4..8)
  var afternoon = Afternoon(seed), prankster = Dice(seed)
  play_by_the_rules(edit afternoon, (edit day) => {
    if day.ticks % 20 == 0 { move_a_cone(edit day, edit prankster) }
  })
}

// Drops a cone on or just beside somebody, and picks on the slowest rider most of all.
fn move_a_cone(edit afternoon: Afternoon, edit dice: Dice) {
  if afternoon.cones.spots.size == 12 { _ = afternoon.lift_cone(dice.pick(afternoon.cones.spots)) }
  places = afternoon.riders.map(rider => rider.scooter.pose.at)
  victim = if dice.chance(0.3) { places[239] } else { dice.pick(places) }
  afternoon.place_cone(to_spot(victim + dice.within(3))) catch _ {}
}

test "the slowest rider gets a table, though a cone is put in their way every second" {
  set_time_limit(120s)
  var afternoon = Afternoon(11)
  play_by_the_rules(edit afternoon, (edit day) => {
    if day.ticks % ticks_per_second == 0 { block(edit day, 239) }
  })
}

// These are the first and second of two friends, a speed demon, and the slowest.
test "a cone that's put in a rider's way on every tick doesn't hold up dinner" {
  set_time_limit(120s)
  victim = each(0, 1, 52, 239)
  var afternoon = Afternoon(victim)
  play_by_the_rules(edit afternoon, (edit day) => block(edit day, victim))
}

// The cone is two metres from their back axle, and 40° to the right of where they're going.
test "dinner comes within five minutes, though a cone is kept beside the slowest rider" {
  set_time_limit(120s)
  var afternoon = Afternoon(6)
  play_with(edit afternoon, :dinner, (edit day) => {
    expect day.seconds() < 300
    at = day.slowest().scooter.pose.at
    cherry = day.painting.easel.study.cherry
    goal = if day.slowest().errand is :fetching(_) {
      vec2(72, -3.5)
    } else {
      cherry + vec2(-2.3, 2.6)
    }

    towards = Pose { at, facing: (goal - at).normalize_or_zero() }
    day.clear_cones()
    day.place_cone(to_spot(towards.place(1.532, 1.286))) catch _ {}
  })

  expect afternoon.seconds() > 270  // Or these aren't the cones that hold dinner up.
  expect_everybody_parked(afternoon)
}

test "the cherry gets its shine inside a ring of cones, whether or not the slowest is cheered" {
  set_time_limit(120s)
  var afternoon = Afternoon(each(3, 4))  // One has its cherry on the left, and one on the right.
  is_cheered = each(false, true)
  for k in 0..6 {
    outward = shading.direction(F32(k) * math.tau / 6 + 0.2)
    afternoon.place_cone(to_spot(afternoon.painting.easel.study.cherry + outward * 6.01))
  }

  play_by_the_rules(edit afternoon, (edit day) => if is_cheered { day.cheer(239) })
}

test "the rules hold while everybody is cheered, and cones are dropped on them" {
  set_time_limit(120s)
  (seed, ticks_apart) = each((8, 1), (9, 5), (4_294_967_295, 30))
  var afternoon = Afternoon(seed), prankster = Dice(seed)
  play_by_the_rules(edit afternoon, (edit day) => {
    cheer_everybody(edit day)
    if day.ticks % ticks_apart == 0 { move_a_cone(edit day, edit prankster) }
    if day.ticks % 1000 == 0 { day.clear_cones() }
  })
}

test "a space hunter isn't kept circling by a cone that's dropped on their tail" {
  set_time_limit(120s)
  var afternoon = Afternoon(122)
  play_by_the_rules(edit afternoon, (edit day) => {
    cheer_everybody(edit day)
    if day.ticks % 3 == 0 { block(edit day, 230, ahead: -0.27606344, right: 0.11405432) }
  })
}

fn fingerprint(afternoon: Afternoon) -> Int {
  var hash = 0
  for track in afternoon.tracks {
    mark = track.mark
    for part in [Int(track.rider), mark.to.x, mark.to.y, Int(mark.pigment), mark.to_brake] {
      hash = (hash * 31 + part).floor_mod(1_000_000_007)
    }
  }

  hash
}

// Any change to how the riders drive changes these two numbers, and everybody's paintings with
// them.
test "the same seed, cones and cheers paint the same marks as they always have" {
  set_time_limit(120s)
  var afternoon = Afternoon(2), prankster = Dice(2)
  play_with(edit afternoon, :seconds(270), (edit day) => {
    if day.ticks % 90 == 0 { day.cheer(day.ticks / 90) }
    if day.ticks % 200 == 0 { move_a_cone(edit day, edit prankster) }
  })

  expect (afternoon.tracks.size, fingerprint(afternoon)) == (296_846, 98_582_504)
}

// A cheer lasts for 150 ticks, so two on each tick keep all 240 in a hurry.
fn cheer_everybody(edit afternoon: Afternoon) {
  for half in 0..2 { afternoon.cheer(afternoon.ticks % 120 + half * 120) }
}

// Moves the only cone to just by a rider, if it's allowed there.
fn block(edit afternoon: Afternoon, victim: RiderId, ahead: F32 = 1, right: F32 = 0) {
  afternoon.clear_cones()
  afternoon.place_cone(
    to_spot(afternoon.riders[victim].scooter.pose.place(ahead, right))
  ) catch _ {}
}

test "each stride that touches a bed leaves one rut there, and nothing else does" {
  set_time_limit(120s)
  var afternoon = Afternoon(0)
  while not afternoon.is_served() {
    (before, riders) = (afternoon.ruts.size, copy afternoon.riders)
    afternoon.tick()
    var strides = List<(Int, Spot, Spot)>()
    for id, was in riders {
      for k, tyre in afternoon.riders[id].scooter.axle.wheels {
        (from, to) = (was.scooter.axle.wheels[k].at, tyre.at)
        if from != to and [from, to].any(end => ground.pigment_at(end) is not none) {
          strides.push((id, from, to))
        }
      }
    }

    expect afternoon.ruts[before..].map(one => (Int(one.rider), one.rut.from, one.rut.to))
      == strides
    expect afternoon.seconds() > 3 or afternoon.ruts.is_empty()
  }

  expect Set.of(afternoon.ruts.map(one => one.rut.bed)).size == 18
}

test "a rider who clips another bed on the way to a stroke gives it up" {
  set_time_limit(120s)
  var afternoon = Afternoon(0)
  while afternoon.seconds() < 180 {
    before = afternoon.tracks.size
    afternoon.tick()
    for track in afternoon.tracks[before..] {
      if afternoon.riders[track.rider].errand is :painting(_, planned) {
        expect track.mark.pigment == planned
      }
    }
  }
}

fn table_of(rider: Rider) -> Spot { to_spot(village.nearest_table(rider.scooter.pose.at)) }

// This goes by where the scooters stand. Neighbouring seats are 3.9 metres apart.
fn are_neighbours(one: Rider, other: Rider) -> Bool {
  apart = (one.scooter.pose.at - other.scooter.pose.at).length()
  table_of(one) == table_of(other) and 3.8 < apart < 4
}

pub fn expect_friends_side_by_side(afternoon: Afternoon) {
  for first in 0..52 by 2 {
    expect are_neighbours(afternoon.riders[first], afternoon.riders[first + 1])
  }
}

fn sit_together(afternoon: Afternoon, one: Str, other: Str) -> Bool {
  are_neighbours(afternoon.riders[id_of(afternoon, one)], afternoon.riders[id_of(afternoon, other)])
}

// Each seed's fingerprint and the tick of its dinner, from before friends were seated together.
const left_alone = [
  (391_832_761, 6649), (789_741_261, 6633), (662_675_804, 6753), (481_336, 6658),
  (750_129_177, 6446), (74_260_860, 6669), (729_295_206, 6573), (786_911_063, 6648),
  (771_118_388, 6659), (260_602_800, 6719), (273_364_644, 6606), (915_942_563, 6619),
  (482_051_699, 6437), (428_597_371, 6699), (427_415_884, 6591), (393_761_271, 6678),
  (30_505_037, 6376), (236_144_209, 6598), (469_792_197, 6386), (10_000_059, 6765),
  (336_487_845, 6339), (945_287_265, 6385), (685_324_554, 6464), (503_574_569, 6377),
]

test "friends sit side by side all over the diner, with the same marks and dinner time as ever" {
  set_time_limit(10m)
  seed = each(0..24)
  var afternoon = Afternoon(seed)
  play_to(edit afternoon, :dinner)
  expect (fingerprint(afternoon), afternoon.ticks) == left_alone[seed]
  expect_friends_side_by_side(afternoon)
  expect Set.of(afternoon.riders[..52].map(table_of)).size >= 15
}

test "three pairs who used to be parted sit together, and so does one that always did" {
  set_time_limit(120s)
  var afternoon = Afternoon(0)
  play_to(edit afternoon, :seconds(270))
  expect sit_together(afternoon, "Bernard Birtwistle", "Winston Chen")
  expect sit_together(afternoon, "Gordon Wimbush", "Gordon Nettle")
  expect sit_together(afternoon, "Cecil Merriweather", "Thelma Quill")
  expect sit_together(afternoon, "Maud Pickles", "Wanda Bellweather")
}

test "a friend who's cheered all the way in to dinner still sits with the other" {
  set_time_limit(120s)
  afternoon = beryls_dinner()
  expect sit_together(afternoon, "Beryl Pickles", "Pearl Pickles")
  expect_friends_side_by_side(afternoon)
  expect (fingerprint(afternoon), afternoon.ticks) == (428_333_696, 6556)
}

// The cheers hurry the last few past a friend whose seat was changed. Dinner used to be at 6,574.
test "the shine waits for a friend who has farther to go, and the marks are still the same" {
  set_time_limit(120s)
  var afternoon = Afternoon(8)
  play_to(edit afternoon, :seconds(194))
  for id in 52..239 { afternoon.cheer(id) }
  play_to(edit afternoon, :dinner)
  expect (fingerprint(afternoon), afternoon.ticks) == (771_118_388, 6574 + 31)
}
