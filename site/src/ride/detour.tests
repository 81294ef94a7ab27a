// Detours put swirls in the mash.
import math
import shading { vec2 }
import ../playing { chicken_cones, play_to }
import ../still_life/study
import ../village { to_spot }
import ./afternoon { Afternoon }

test "a cone in the mash gets a clockwise swirl around it" {
  set_time_limit(120s)
  var afternoon = Afternoon(0), clockwise: F32 = 0, total: F32 = 0
  play_to(edit afternoon, :seconds(80))
  (cone, before) = (vec2(94, 51), afternoon.tracks.size)
  afternoon.place_cone(to_spot(cone))
  play_to(edit afternoon, :seconds(95))
  for track in afternoon.tracks[before..] {
    (from, to) = (village.to_metres(track.mark.from), village.to_metres(track.mark.to))
    if (from - cone).length() > 6 { continue }
    total += (to - from).length()
    clockwise += (from - cone).normalize_or_zero().cross(to - from)
  }

  expect total > 100 and clockwise > total * 0.7
}

// The places where a cone's swirl should show, on twelve circles round it.
fn places_round(cone: Vec2) -> List<Vec2> {
  List.filled_by(12 * 72, k => {
    cone + shading.direction(F32(k) * math.tau / 72) * (2.5 + F32(k / 72) * 0.4)
  })
}

// How much the finished picture's colour changes, on average, over a tyre's width outward from a
// cone. Rings only show if they differ from each other.
fn contrast_of_rings(afternoon: Afternoon, cone: Vec2) -> F32 {
  (coat, places) = (afternoon.painting.easel.coat, places_round(cone))
  total = places.sum(at => {
    inner = study.cell_at(at) else panic("off the car park")
    outer = study.cell_at(at + (at - cone).normalize_or_zero() * 0.7) else panic("off the car park")
    gap = coat[outer].rgb() - coat[inner].rgb()
    gap.r.abs() + gap.g.abs() + gap.b.abs()
  })

  total / F32(places.size)
}

// The share of the paint that shows there which was laid by a wheel going clockwise round the cone.
// Each mark hides what's under it as far as its braking does.
fn share_of_rings(afternoon: Afternoon, cone: Vec2) -> F32 {
  places = places_round(cone)
  var shares = List.filled(places.size, F32(0))
  for track in afternoon.tracks.filter(one => one.mark.to.is_within(9000, to_spot(cone))) {
    (from, to) = (village.to_metres(track.mark.from), village.to_metres(track.mark.to))
    (length, ahead) = ((to - from).length(), (to - from).normalize_or_zero())
    width = afternoon.residents[track.rider].hand.tyre_width
    is_ring = (from - cone).normalize_or_zero().cross(ahead) > 0.95
    opacity = F32(track.mark.to_brake) / 100
    for k, at in places {
      if 0 <= ahead.dot(at - from) < length and ahead.cross(at - from).abs() < width / 2 {
        shares[k] = shading.mix(shares[k], if is_ring { 1 } else { 0 }, opacity)
      }
    }
  }

  shares.sum(share => share) / F32(places.size)
}

// A tick's difference changes all the later strokes, so the contrast is averaged over five
// afternoons. Each cone's least is just under what it gets, and skids a fifth lighter fall short.
test "swirls show plainly in the finished picture, in the mash and on the chicken" {
  set_time_limit(5m)
  var untouched = Afternoon(2), contrasts = [F32(0); 3]
  for second in 78..=82 {
    play_to(edit untouched, :seconds(F32(second)))
    var afternoon = copy untouched
    for cone in chicken_cones { afternoon.place_cone(to_spot(cone)) }
    play_to(edit afternoon, :seconds(270))
    for k, cone in chicken_cones {
      expect share_of_rings(afternoon, cone) > 0.5
      contrasts[k] += contrast_of_rings(afternoon, cone) / 5
    }
  }

  for k, least in [F32(0.21), 0.26, 0.14] { expect contrasts[k] > least }
}
