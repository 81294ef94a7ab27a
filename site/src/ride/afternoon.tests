// The course of an afternoon that's left alone, from the garages to the shine and the tables.
import ../playing { play_to }
import ../rules/ground

test "nobody stirs until the garages open, and then everybody goes through a bed" {
  var afternoon = Afternoon(1)
  play_to(edit afternoon, :seconds(3))
  expect afternoon.riders.all(rider => rider.errand == :waiting)
  play_to(edit afternoon, :seconds(40))
  expect Set.of(afternoon.tracks.map(track => track.rider)).size == 240
}

pub fn expect_everybody_parked(afternoon: Afternoon) {
  parked = Set.of(afternoon.riders.map(rider => to_spot(rider.scooter.pose.at)))
  for seat in 0..240 { expect parked.has(to_spot(village.seat_pose(seat).at)) }
}

test "everybody ends up parked at a seat of their own" {
  set_time_limit(120s)
  var afternoon = Afternoon(1)
  play_to(edit afternoon, :seconds(270))
  expect_everybody_parked(afternoon)
  for rider in afternoon.riders {
    expect rider.errand is :seated(seat)
      and rider.scooter.pose.facing.dot(village.seat_pose(seat).facing) > 0.99
  }
}

pub const grounds = ground.Plot { left: -16, top: -16, width: 208, height: 122 }

test "nobody strays among the bungalows" {
  set_time_limit(120s)
  var afternoon = Afternoon(2)
  play_to(edit afternoon, :seconds(20))
  while afternoon.seconds() < 200 {
    afternoon.tick()
    for rider in afternoon.riders { expect grounds.has(to_spot(rider.scooter.pose.at)) }
  }
}

test "the last mark is the slowest rider's shine on the cherry, once all the others are seated" {
  set_time_limit(120s)
  var afternoon = Afternoon(each(0, 2))
  play_to(edit afternoon, :shine)
  before = afternoon.tracks.size
  expect afternoon.seated() == 239 and afternoon.seconds() < 230

  play_to(edit afternoon, :seconds(270))
  cherry = to_spot(afternoon.painting.easel.study.cherry)
  expect afternoon.seated() == 240 and afternoon.tracks.size > before + 50
  for track in afternoon.tracks[before..] {
    expect afternoon.residents[track.rider].hand == :slowest
    expect track.mark.pigment == :whitewash and track.mark.to.is_within(2500, cherry)
  }
}
