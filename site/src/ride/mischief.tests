// The rules for marks, tables, friends, the meal and the shine hold, whatever the viewer does with
// cones and cheers.
import math
import shading { Vec2, vec2 }
import ../dice { Dice }
import ../playing { play_with }
import ../rules/ground
import ../rules/seating { RiderId }
import ../still_life/study
import ../village { Pose, to_spot }
import ./afternoon { Afternoon, Track, expect_everybody_parked, grounds }
import ./friends { expect_friends_side_by_side }
import ./meal { expect_a_recognisable_meal }
import ./scooter { ticks_per_second }

// Plays an afternoon to its end, and expects all of README.md's rules to hold. The viewer gets a
// turn before every tick, as someone who kept pausing would.
fn play_by_the_rules(edit afternoon: Afternoon, viewer: fn(edit Afternoon)) {
  var visited = Set<(Int, ground.Pigment)>(), before_shine = 0
  while afternoon.seconds() < 270 {
    viewer(edit afternoon)
    tick_honestly(edit afternoon, edit visited)
    match afternoon.slowest().errand {
      :shining | :heading_in(_) => expect afternoon.seated() == 239
      :seated(_) => expect afternoon.seated() == 240
      else => before_shine = afternoon.tracks.size
    }
  }

  expect_everybody_parked(afternoon)
  expect_friends_side_by_side(afternoon)
  expect_a_recognisable_meal(afternoon)
  expect_the_shine(afternoon, afternoon.tracks[before_shine..])
}

// `visited` has each bed that each rider has been in.
fn tick_honestly(edit afternoon: Afternoon, edit visited: Set<(Int, ground.Pigment)>) {
  (before, poses) = (afternoon.tracks.size, afternoon.riders.map(rider => rider.scooter.pose))
  afternoon.tick()
  for track in afternoon.tracks[before..] {
    expect visited.has((track.rider, track.mark.pigment))
    expect track.mark.from.is_within(560, to_spot(poses[track.rider].at))
    expect track.mark.to.is_within(560, to_spot(afternoon.riders[track.rider].scooter.pose.at))
  }

  for rider in afternoon.riders {
    (pose, was) = (rider.scooter.pose, poses[rider.id])
    expect afternoon.seconds() < 20 or grounds.has(to_spot(pose.at))

    // A cone can be dropped on somebody, but nobody drives into one.
    for cone in afternoon.cones.spots {
      if cone.is_within(1790, rider.scooter.axle.middle) {
        expect cone.is_within(1790, to_spot(was.at))
      }
    }

    for k, tyre in rider.scooter.axle.wheels {
      right = (F32(k) - 0.5) * rider.scooter.hand.gauge
      expect tyre.at.is_within(2, to_spot(pose.place(0, right)))
      expect tyre.at.is_within(3000, to_spot(was.place(0, right)))
      if ground.pigment_at(tyre.at) is some(pigment) { visited.add((rider.id, pigment)) }
    }
  }
}

// The marks have to make one whole white comma, which shows up on a red cherry.
fn expect_the_shine(afternoon: Afternoon, marks: [Track]) {
  easel = afternoon.painting.easel
  var length: F32 = 0
  for track in marks {
    expect afternoon.residents[track.rider].hand == :slowest and track.mark.pigment == :whitewash
    expect track.mark.to.is_within(2500, to_spot(easel.study.cherry))
    length += (village.to_metres(track.mark.to) - village.to_metres(track.mark.from)).length()
  }

  expect 1.9 < length < 2.2
  expect paint_on_the_cherry(afternoon, [vec2(-1.25, -1.25)])[0].b > 0.8

  // The shine takes a tenth of the cherry, and its dark side up to a fifth.
  square = List.filled_by(225, k => (vec2(F32(k % 15), F32(k / 15)) - 7) / 3)
  fruit = paint_on_the_cherry(afternoon, square.filter(offset => offset.length() < 2.5))
  expect fruit.count(paint => paint.r > 2 * paint.g) > fruit.size * 6 / 10
}

fn paint_on_the_cherry(afternoon: Afternoon, offsets: [Vec2]) -> List<shading.Rgba> {
  easel = afternoon.painting.easel
  offsets.filter_map(offset => study.cell_at(easel.study.cherry + offset)).map(k => easel.coat[k])
}

fn just_watch(edit _: Afternoon) {}

test "the meal survives all twelve cones on the main course" {
  set_time_limit(120s)
  var afternoon = Afternoon(each(0..4))
  for k in 0..12 {
    afternoon.place_cone(to_spot(vec2(F32(33 + k % 4 * 12), F32(41 + k / 4 * 10))))
  }

  play_by_the_rules(edit afternoon, just_watch)
}

// Each seed is among those on which its layout does most harm.
test "the peas, the mash and the sauce each survive twelve cones packed onto them" {
  set_time_limit(120s)
  (seed, corner, columns) = each(
    (21, vec2(80, 56), 4),  // peas and mash
    (28, vec2(80, 56), 4),
    (13, vec2(75, 63), 6),  // peas
    (10, vec2(84, 44), 4),  // mash
    (28, vec2(42, 63), 6),  // sauce
  )
  var afternoon = Afternoon(seed)
  for k in 0..12 {
    afternoon.place_cone(to_spot(corner + vec2(F32(k % columns), F32(k / columns)) * 6.1))
  }

  play_by_the_rules(edit afternoon, just_watch)
}

// Drops a cone on or just beside somebody, and picks on the slowest rider most of all.
pub fn move_a_cone(edit afternoon: Afternoon, edit dice: Dice) {
  if afternoon.cones.spots.size == 12 { _ = afternoon.lift_cone(dice.pick(afternoon.cones.spots)) }
  places = afternoon.riders.map(rider => rider.scooter.pose.at)
  victim = if dice.chance(0.3) { places[239] } else { dice.pick(places) }
  afternoon.place_cone(to_spot(victim + dice.within(3))) catch _ {}
}

test "however the cones are moved about, every mark is honest and everybody gets a table" {
  set_time_limit(120s)
  seed = each(4..8)
  var afternoon = Afternoon(seed), prankster = Dice(seed)
  play_by_the_rules(edit afternoon, (edit day) => {
    if day.ticks % 20 == 0 { move_a_cone(edit day, edit prankster) }
  })
}

// Moves the only cone to just by a rider, if it's allowed there.
fn block(edit afternoon: Afternoon, victim: RiderId, ahead: F32 = 1, right: F32 = 0) {
  afternoon.clear_cones()
  afternoon.place_cone(
    to_spot(afternoon.riders[victim].scooter.pose.place(ahead, right))
  ) catch _ {}
}

test "the slowest rider gets a table, though a cone is put in their way every second" {
  set_time_limit(120s)
  var afternoon = Afternoon(11)
  play_by_the_rules(edit afternoon, (edit day) => {
    if day.ticks % ticks_per_second == 0 { block(edit day, 239) }
  })
}

// These are the first and second of two friends, a speed demon, and the slowest.
test "a cone that's put in a rider's way on every tick doesn't hold up dinner" {
  set_time_limit(120s)
  victim = each(0, 1, 52, 239)
  var afternoon = Afternoon(victim)
  play_by_the_rules(edit afternoon, (edit day) => block(edit day, victim))
}

// The cone is two metres from their back axle, and 40° to the right of where they're going.
test "dinner comes within five minutes, though a cone is kept beside the slowest rider" {
  set_time_limit(120s)
  var afternoon = Afternoon(6)
  play_with(edit afternoon, :dinner, (edit day) => {
    expect day.seconds() < 300
    at = day.slowest().scooter.pose.at
    cherry = day.painting.easel.study.cherry
    goal = if day.slowest().errand is :fetching(_) {
      vec2(72, -3.5)
    } else {
      cherry + vec2(-2.3, 2.6)
    }

    towards = Pose { at, facing: (goal - at).normalize_or_zero() }
    day.clear_cones()
    day.place_cone(to_spot(towards.place(1.532, 1.286))) catch _ {}
  })

  expect afternoon.seconds() > 270  // Or these aren't the cones that hold dinner up.
  expect_everybody_parked(afternoon)
}

test "the cherry gets its shine inside a ring of cones, whether or not the slowest is cheered" {
  set_time_limit(120s)
  var afternoon = Afternoon(each(3, 4))  // One has its cherry on the left, and one on the right.
  is_cheered = each(false, true)
  for k in 0..6 {
    outward = shading.direction(F32(k) * math.tau / 6 + 0.2)
    afternoon.place_cone(to_spot(afternoon.painting.easel.study.cherry + outward * 6.01))
  }

  play_by_the_rules(edit afternoon, (edit day) => if is_cheered { day.cheer(239) })
}

// A cheer lasts for 150 ticks, so two on each tick keep all 240 in a hurry.
fn cheer_everybody(edit afternoon: Afternoon) {
  for half in 0..2 { afternoon.cheer(afternoon.ticks % 120 + half * 120) }
}

test "the rules hold while everybody is cheered, and cones are dropped on them" {
  set_time_limit(120s)
  (seed, ticks_apart) = each((8, 1), (9, 5), (4_294_967_295, 30))
  var afternoon = Afternoon(seed), prankster = Dice(seed)
  play_by_the_rules(edit afternoon, (edit day) => {
    cheer_everybody(edit day)
    if day.ticks % ticks_apart == 0 { move_a_cone(edit day, edit prankster) }
    if day.ticks % 1000 == 0 { day.clear_cones() }
  })
}

test "a space hunter isn't kept circling by a cone that's dropped on their tail" {
  set_time_limit(120s)
  var afternoon = Afternoon(122)
  play_by_the_rules(edit afternoon, (edit day) => {
    cheer_everybody(edit day)
    if day.ticks % 3 == 0 { block(edit day, 230, ahead: -0.27606344, right: 0.11405432) }
  })
}
