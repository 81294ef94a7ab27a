// The tracks make a recognisable meal, and each way of driving has its part in that.
import ../playing { play_to }
import ../rules/ground { Spot }
import ../still_life/study { Subject }
import ../village { to_spot }
import ./afternoon { Afternoon }
import ./hand

// A cone's base is drawn 2.3 metres wide.
const cone_radius = 1150

// The share of a subject whose paint is close to the study's colour. What's under the cones
// that are given is left out.
fn likeness(afternoon: Afternoon, subject: Subject, hidden_by: [Spot] = []) -> F32 {
  easel = afternoon.painting.easel
  var close = 0, total = 0
  for k, cell in easel.study.cells {
    if cell.subject != subject { continue }
    if hidden_by.any(cone => cone.is_within(cone_radius, to_spot(study.middle_of(k)))) { continue }
    gap = easel.coat[k].rgb() - cell.color
    total += 1
    if [gap.r, gap.g, gap.b].all(channel => channel.abs() < 0.15) { close += 1 }
  }

  F32(close) / F32(total)
}

// Bare tarmac passes for two thirds of the backdrop, so that has to do better than the rest. A
// dozen cones can stand on an eighth of the peas, where nobody can paint.
pub fn expect_a_recognisable_meal(afternoon: Afternoon) {
  expect likeness(afternoon, :backdrop) > 0.9
  for subject in [Subject.cloth, :crockery, :food, :sauce, :mash] {
    expect likeness(afternoon, subject) > 0.65
  }

  expect likeness(afternoon, :pea, hidden_by: afternoon.cones.spots) > 0.65
  expect likeness(afternoon, :pea) > 0.58
}

test "the tracks turn out to be dinner" {
  set_time_limit(120s)
  var afternoon = Afternoon(each(0..4))
  expect likeness(afternoon, :food) < 0.2
  play_to(edit afternoon, :seconds(200))
  for subject in Subject.all.filter(one => one != :glint) {
    expect likeness(afternoon, subject) > 0.7
  }

  // A glint is hardly wider than a tyre, so it can't match closely. But it has to be pale,
  // where the food under it has next to no blue.
  easel = afternoon.painting.easel
  glints =
    List.filled_by(easel.coat.size, k => k).filter(k => easel.study.cells[k].subject == :glint)
  expect glints.count(k => easel.coat[k].b > 0.45) > glints.size / 2
}

// The hand whose riders each put the most paint on a subject.
fn keenest_on(afternoon: Afternoon, subject: Subject) -> hand.Hand? {
  var areas = List.filled(hand.Hand.all.size, F32(0))
  for track in afternoon.tracks {
    (from, to) = (village.to_metres(track.mark.from), village.to_metres(track.mark.to))
    whose = afternoon.residents[track.rider].hand
    if afternoon.painting.easel.study.subject_at(to) == subject {
      areas[Int(whose)] += (to - from).length() * whose.tyre_width / F32(whose.count)
    }
  }

  hand.Hand.all.max_by(one => areas[Int(one)])
}

test "speed demons lay the gravy, and space hunters do the peas" {
  set_time_limit(120s)
  var afternoon = Afternoon(0)
  play_to(edit afternoon, :seconds(200))
  expect keenest_on(afternoon, :sauce) == :demon and keenest_on(afternoon, :pea) == :parker
}

test "friends skid side by side, and mostly on the tablecloth" {
  set_time_limit(120s)
  var afternoon = Afternoon(0), skids = 0, on_cloth = 0
  play_to(edit afternoon, :seconds(90))
  while afternoon.seconds() < 130 {
    afternoon.tick()
    for id in 1..52 by 2 {
      (first, second) = (afternoon.riders[id - 1].scooter, afternoon.riders[id].scooter)
      if second.brake() == 0 { continue }
      expect (first.pose.place(0, 1.6) - second.pose.at).length() < 0.01
      skids += 1
      if afternoon.painting.easel.study.subject_at(second.pose.at) == :cloth { on_cloth += 1 }
    }
  }

  expect skids > 3000 and on_cloth > skids * 6 / 10
}

test "a rider who clips another bed on the way to a stroke gives it up" {
  set_time_limit(120s)
  var afternoon = Afternoon(0)
  while afternoon.seconds() < 180 {
    before = afternoon.tracks.size
    afternoon.tick()
    for track in afternoon.tracks[before..] {
      if afternoon.riders[track.rider].errand is :painting(_, planned) {
        expect track.mark.pigment == planned
      }
    }
  }
}
