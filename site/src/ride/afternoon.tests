import ../rules/ground
import ../still_life/study { Subject }

fn run_until(edit afternoon: Afternoon, seconds: F32) {
  while afternoon.seconds() < seconds { afternoon.tick() }
}

test "nobody stirs until the garages open, and then everybody goes through a bed" {
  var afternoon = Afternoon(1)
  run_until(edit afternoon, 3)
  expect afternoon.riders.all(rider => rider.errand == :waiting)
  run_until(edit afternoon, 40)
  expect Set.of(afternoon.tracks.map(track => track.rider)).size == 240
}

test "everybody ends up parked at a seat of their own" {
  set_time_limit(120s)
  var afternoon = Afternoon(1)
  run_until(edit afternoon, 450)
  parked = Set.of(afternoon.riders.map(rider => to_spot(rider.scooter.pose.at)))
  for seat in 0..240 { expect parked.has(to_spot(village.seat_pose(seat).at)) }
}

// The share of a subject whose paint is close to the study's colour.
fn likeness(afternoon: Afternoon, subject: Subject) -> F32 {
  easel = afternoon.painting.easel
  var close = 0, total = 0
  for k, cell in easel.study.cells {
    if cell.subject != subject { continue }
    gap = easel.coat[k].rgb() - cell.color
    total += 1
    if [gap.r, gap.g, gap.b].all(channel => channel.abs() < 0.15) { close += 1 }
  }

  F32(close) / F32(total)
}

test "the tracks turn out to be dinner" {
  set_time_limit(120s)
  var afternoon = Afternoon(0)
  expect likeness(afternoon, :food) < 0.2
  run_until(edit afternoon, 200)
  for subject in Subject.all { expect likeness(afternoon, subject) > 0.7 }
}

test "the sticklers draw dinner in chalk before anybody colours it" {
  var afternoon = Afternoon(0)
  run_until(edit afternoon, 20)
  plate = ground.Plot { left: 22, top: 30, width: 98, height: 45 }
  drawn = afternoon.tracks.filter(track => plate.has(track.mark.to))
  expect drawn.size > 2000
  expect drawn.all(track => afternoon.residents[track.rider].hand == :surveyor)
}
