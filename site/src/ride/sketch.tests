// The chalk sketch comes first, and is whole except beside the cones.
import ../playing { play_to }
import ../dice { Dice }
import ../rules/ground { Spot }
import ../village { to_spot }
import ./afternoon { Afternoon }

test "the sticklers draw dinner in chalk before anybody colours it" {
  var afternoon = Afternoon(0)
  play_to(edit afternoon, :seconds(20))
  plate = ground.Plot { left: 22, top: 30, width: 98, height: 45 }
  drawn = afternoon.tracks.filter(track => plate.has(track.mark.to))
  expect drawn.size > 2000
  expect drawn.all(track => afternoon.residents[track.rider].hand == :surveyor)
}

// The points of the study's outlines that no chalk has come near.
fn gaps_in_the_sketch(afternoon: Afternoon) -> List<Spot> {
  var chalked = Set<Int>()
  for track in afternoon.tracks {
    is_stickler = afternoon.residents[track.rider].hand == :surveyor
    if not is_stickler or not chalks.has(track.mark.pigment) { continue }
    for end in [track.mark.from, track.mark.to] {
      study.each_cell_near(village.to_metres(end), vec2(0.3, 0.3), cell => { chalked.add(cell) })
    }
  }

  points = afternoon.painting.easel.study.contours().flat_map(contour => contour)
  points.filter(at => study.cell_at(at) is some(cell) and not chalked.has(cell)).map(to_spot)
}

test "a cone in the mash doesn't leave a hole in the coffee pot's outline" {
  var afternoon = Afternoon(1)
  afternoon.place_cone(to_spot(vec2(93, 51)))
  play_to(edit afternoon, :seconds(45))
  expect gaps_in_the_sketch(afternoon).count(gap => gap.x > 110_000) == 0
}

test "wherever and whenever cones are dropped, every outline is drawn, except beside them" {
  set_time_limit(120s)
  count = each(0..=12)
  var afternoon = Afternoon(count), prankster = Dice(count)
  for _ in 0..count {
    play_to(edit afternoon, :seconds(afternoon.seconds() + prankster.between(0, 4)))
    afternoon.place_cone(to_spot(village.park_middle + prankster.within(40))) catch _ {}
  }

  play_to(edit afternoon, :seconds(45))
  for gap in gaps_in_the_sketch(afternoon) {
    expect afternoon.cones.spots.any(cone => cone.is_within(3000, gap))
  }
}
