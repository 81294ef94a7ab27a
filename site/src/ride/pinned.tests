// Links and scrapbook pages have to keep their marks, so no figure here may change. There are more
// in day.tests, and one in friends.tests.
import ../dice { Dice }
import ../playing { play_to, play_with }
import ./afternoon { Afternoon }
import ./friends { expect_friends_side_by_side, table_of }
import ./mischief { move_a_cone }

pub fn fingerprint(afternoon: Afternoon) -> Int {
  var hash = 0
  for track in afternoon.tracks {
    mark = track.mark
    for part in [Int(track.rider), mark.to.x, mark.to.y, Int(mark.pigment), mark.to_brake] {
      hash = (hash * 31 + part).floor_mod(1_000_000_007)
    }
  }

  hash
}

// Any change to how the riders drive changes these two numbers, and everybody's paintings with
// them.
test "the same seed, cones and cheers paint the same marks as they always have" {
  set_time_limit(120s)
  var afternoon = Afternoon(2), prankster = Dice(2)
  play_with(edit afternoon, :seconds(270), (edit day) => {
    if day.ticks % 90 == 0 { day.cheer(day.ticks / 90) }
    if day.ticks % 200 == 0 { move_a_cone(edit day, edit prankster) }
  })

  expect (afternoon.tracks.size, fingerprint(afternoon)) == (296_846, 98_582_504)
}

// Each seed's fingerprint, and the tick of its dinner.
const left_alone = [
  (391_832_761, 6649), (789_741_261, 6633), (662_675_804, 6753), (481_336, 6658),
  (750_129_177, 6446), (74_260_860, 6669), (729_295_206, 6573), (786_911_063, 6648),
  (771_118_388, 6659), (260_602_800, 6719), (273_364_644, 6606), (915_942_563, 6619),
  (482_051_699, 6437), (428_597_371, 6699), (427_415_884, 6591), (393_761_271, 6678),
  (30_505_037, 6376), (236_144_209, 6598), (469_792_197, 6386), (10_000_059, 6765),
  (336_487_845, 6339), (945_287_265, 6385), (685_324_554, 6464), (503_574_569, 6377),
]

test "friends sit side by side all over the diner, and each seed keeps its marks and dinner time" {
  set_time_limit(10m)
  seed = each(0..24)
  var afternoon = Afternoon(seed)
  play_to(edit afternoon, :dinner)
  expect (fingerprint(afternoon), afternoon.ticks) == left_alone[seed]
  expect_friends_side_by_side(afternoon)
  expect Set.of(afternoon.riders[..52].map(table_of)).size >= 15
}

// The cheers hurry the last few past a friend whose seat was changed.
// The marks are those of seed 8 when it's left alone.
test "the shine waits for a friend who has farther to go, and the marks are still the same" {
  set_time_limit(120s)
  var afternoon = Afternoon(8)
  play_to(edit afternoon, :seconds(194))
  for id in 52..239 { afternoon.cheer(id) }
  play_to(edit afternoon, :dinner)
  expect (fingerprint(afternoon), afternoon.ticks) == (771_118_388, 6605)
}
