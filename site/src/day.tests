import shading { vec2 }
import ./dice { Dice }
import ./link
import ./ride/friends { expect_friends_side_by_side }
import ./playing { chicken_cones, play_to, play_with }
import ./rules/ground { Spot }
import ./rules/wheel { Mark }
import ./village { to_spot }

fn afresh(seed: u32) -> Day {
  var day = Day(Diary { seed })
  day.take_over()
  day
}

fn my_chicken() -> Day {
  var day = afresh(2)
  play_to(edit day, :seconds(80))
  for at in chicken_cones { day.grant(:toggle_cone(at), 0) }
  play_to(edit day, :seconds(100))
  for wish in [Wish.meet_another, :meet_another, :cheer] { day.grant(wish, 0) }
  play_to(edit day, :dinner)
  day
}

fn expect_the_same(one: Day, other: Day) {
  expect one.diary() == other.diary()
  expect one.afternoon.tracks.size == other.afternoon.tracks.size
  for k, track in one.afternoon.tracks { expect track == other.afternoon.tracks[k] }
}

test "a replay has the marks and the cones that there were at dinner, whatever its viewer tries" {
  set_time_limit(120s)
  var mine = my_chicken()
  for wish in [Wish.clear_cones, :cheer, :toggle_cone(vec2(70, 70))] { mine.grant(wish, 0) }
  expect mine.diary().entries.size == 4

  var replay = Day(mine.diary())
  play_with(edit replay, :dinner, (edit day) => {
    for wish in [Wish.toggle_cone(vec2(90, 51)), :clear_cones, :pick_rider(vec2(90, 51)), :cheer] {
      if day.afternoon.ticks % 50 == 0 { day.grant(wish, 0) }
    }
  })

  expect_the_same(replay, mine)
  expect replay.afternoon.cones.spots.size == 3
  replay.grant(:clear_cones, 0)
  expect replay.afternoon.cones.spots.is_empty()
}

test "a replay's cheer hurries its rider at that very moment, and the viewer keeps their own" {
  var replay = Day(Diary { seed: 2, entries: [Entry { ticks: 30, deed: :cheer(52) }] })
  replay.grant(:meet_another, 0)
  for ticks in 1..=30 {
    replay.tick()
    expect replay.afternoon.riders[52].is_cheered(replay.afternoon.seconds()) == (ticks == 30)
  }

  expect replay.afternoon.favourite == 0
}

test "taking over before the first cone paints the seed as if it had been left alone" {
  set_time_limit(120s)
  var day = Day(my_chicken().diary())
  play_to(edit day, :seconds(60))
  day.take_over()
  play_to(edit day, :dinner)
  expect day.diary() == Diary { seed: 2 } and day.afternoon.tracks.size == 290_651
}

test "taking over keeps the cones that are standing, even one that has only just been dropped" {
  spots = [Spot { x: 90_000, y: 51_000 }, Spot { x: 97_000, y: 52_000 }]
  entries = List.filled_by(2, k => Entry { ticks: k, deed: :drop(spots[k]) })
  var day = Day(Diary { seed: 2, entries })
  day.take_over()
  play_to(edit day, :seconds(1))
  expect day.afternoon.cones.spots == spots[..1] and day.diary().entries == entries[..1]
}

// The viewer may do several things between two ticks, as they might while paused.
fn meddle(edit day: Day, edit dice: Dice) {
  while dice.chance(0.4) {
    at = village.park_middle + dice.within(20)
    wish = if dice.chance(0.03) {
      Wish.clear_cones
    } else {
      dice.pick([Wish.toggle_cone(at), :toggle_cone(at), :pick_rider(at), :meet_another, :cheer])
    }

    day.grant(wish, dice.between(0, 1)) catch _ {}
  }
}

test "an afternoon of over 2,000 cones and cheers is brought back midway, and then replayed" {
  set_time_limit(120s)
  seed = each(u32(2), 4_294_967_295)
  var mine = afresh(seed), dice = Dice(seed)
  while mine.afternoon.seconds() < 120 {
    mine.tick()
    meddle(edit mine, edit dice)
  }

  var back = Day(mine.diary()), same_dice = copy dice
  play_to(edit back, :seconds(120))
  back.take_over()
  back.afternoon.favourite = mine.afternoon.favourite
  while not mine.afternoon.is_served() {
    meddle(edit mine, edit dice)
    meddle(edit back, edit same_dice)
    mine.tick()
    back.tick()
  }

  expect mine.diary().entries.size > 2000
  expect_the_same(back, mine)
  var replay = Day(mine.diary())
  play_to(edit replay, :dinner)
  expect_the_same(replay, mine)
}

// The tick of dinner, the number of marks, and a hash of every part of each.
fn painting_of(day: Day) -> (Int, Int, Int) {
  var hash = 0
  for track in day.afternoon.tracks {
    Mark { before, from, to, pigment, from_brake, to_brake } = track.mark
    places = [before, from, to].flat_map(spot => [Int(spot.x), spot.y])
    for part in places + [track.rider, Int(pigment), from_brake, to_brake] {
      hash = (hash * 31 + part).floor_mod(1_000_000_007)
    }
  }

  (day.afternoon.ticks, day.afternoon.tracks.size, hash)
}

fn through_a_link(diary: Diary) -> Day {
  Day(link.decode(link.encode(diary)) else panic("the link is damaged"))
}

// The figures in these two tests are those of links that are out in the world, so they can't
// change.
test "a link whose cheers meet the shine keeps exactly the marks that it had" {
  set_time_limit(120s)
  hurried = List.filled_by(187, k => Entry { ticks: 5820, deed: :cheer(52 + k) })
  entries = hurried + [Entry { ticks: 6000, deed: :cheer(239) }]
  var replay = through_a_link(Diary { seed: 8, entries })
  play_to(edit replay, :dinner)
  expect painting_of(replay) == (6565, 277_197, 889_000_044)
  expect_friends_side_by_side(replay.afternoon)
}

// Cheers somebody who's still on their way, and the slowest rider most of all.
fn cheer_a_straggler(edit day: Day, edit dice: Dice) {
  stragglers = day.afternoon.riders.filter(rider => rider.errand is not :seated(_))
  day.afternoon.favourite = if dice.chance(0.2) {
    239
  } else {
    dice.pick(stragglers.map(one => one.id))
  }

  day.grant(:cheer, 0)
}

test "cheers near dinner paint the marks that they always have, live, brought back or replayed" {
  set_time_limit(5m)
  (seed, chance, expected) = each(
    (u32(8), F32(0.5), (6440, 277_065, 617_107_327)),
    (u32(8), F32(0.02), (6584, 277_173, 495_381_872)),
    (u32(2), F32(0.1), (6559, 290_610, 113_086_732)),
    (u32(4), F32(1), (6145, 273_255, 163_214_847)),
    (u32(4_294_967_295), F32(0.05), (6571, 282_090, 660_900_588)),
  )
  var mine = afresh(seed), dice = Dice(seed)
  play_to(edit mine, :seconds(180))
  play_with(edit mine, :shine, (edit day) => {
    if dice.chance(chance) { cheer_a_straggler(edit day, edit dice) }
  })

  var back = through_a_link(mine.diary())
  play_to(edit back, :seconds(mine.afternoon.seconds()))
  back.take_over()
  while not mine.afternoon.is_served() {
    if dice.chance(chance) {
      var same_dice = copy dice
      cheer_a_straggler(edit mine, edit dice)
      cheer_a_straggler(edit back, edit same_dice)
    }

    mine.tick()
    back.tick()
  }

  var replay = through_a_link(mine.diary())
  play_to(edit replay, :dinner)
  expect_the_same(back, mine)
  expect_the_same(replay, mine)
  expect painting_of(mine) == expected
}

test "a diary that's made by hand gets no cone that a viewer would be refused" {
  row = List.filled_by(13, k => Spot { x: i32(k * 10_000), y: 80_000 })
  (cherry, far_away) = (to_spot(vec2(19, 13.5)), Spot { x: i32.min_value(), y: i32.max_value() })
  asked = [cherry, far_away, row[0]][..] + row
  day = Day(Diary { seed: 0, entries: asked.map(spot => Entry { ticks: 0, deed: :drop(spot) }) })
  expect day.afternoon.cones.spots == row[..12] and day.diary().entries.size == 12
}

test "entries that are out of order are played late, and any that come after dinner aren't" {
  set_time_limit(120s)
  entries =
    [(9, 1), (4, 2), (9000, 3)].map(((ticks, rider)) => Entry { ticks, deed: :cheer(rider) })
  var day = Day(Diary { seed: 2, entries })
  play_to(edit day, :seconds(305))
  expect day.diary().entries == [entries[0], Entry { ticks: 9, deed: :cheer(2) }]
  expect not day.afternoon.riders[3].is_cheered(301)
}
