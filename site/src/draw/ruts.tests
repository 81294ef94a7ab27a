import shading { vec2 }
import test_tabs { BrowserTab, css }
import ../playing { play_to }
import ../rules/ground { Pigment }
import ../tabs { hurry_to, open_untouched, pixel_of, show_all, wait_to_come_back }

// Some places in a bed, each with how bright its red and its green are on the screen. They're 1 for
// the bed's own colour, in the light at this time.
fn look_at(tab: BrowserTab, pigment: Pigment, seconds: F32) -> List<(Vec2, Vec2)> {
  List.filled_by(180, k => {
    at = village.middle_of(pigment.bed()) + vec2(F32(k % 45 - 22) * 0.4, F32(k / 45) * 1.4 - 2.1)
    (x, y) = pixel_of(tab, at)
    seen = tab.color_at(css("canvas"), x, y)
    light = colors.to_light(shading.rgb(F32(seen.r), F32(seen.g), 0) / 255)
    plain = colors.to_light(from_hex(pigment.hex)) * daylight.falling_on(at, daylight.sky(seconds))
    (at, vec2(light.r / plain.r, light.g / plain.g))
  })
}

// The places in the lawn clippings that are under half as bright as any that are undisturbed.
fn troughs(tab: BrowserTab, seconds: F32) -> List<Vec2> {
  show_all(tab)
  look_at(tab, :clippings, seconds).filter(((_, light)) => light.y < 0.35).map(((at, _)) => at)
}

test "the beds get ruts where wheels went and keep their colours, and each afternoon has its own"
    with test_tabs {
  set_time_limit(60m)
  tab = open_untouched(0, 1280, 800)
  tab.click("Pause")
  expect troughs(tab, 0).is_empty()
  neat = look_at(tab, :geranium, 0)

  hurry_to(tab, "240 of 240")
  tab.click("Pause")
  var afternoon = Afternoon(0)
  play_to(edit afternoon, :dinner)
  rutted = troughs(tab, afternoon.seconds())
  expect rutted.size > 25
  for at in rutted {
    expect afternoon.ruts.any(one => one.rut.to.is_within(800, village.to_spot(at)))
  }

  // A trough is dark and has no leaves in it, and most of the bed is still bright red.
  ploughed = look_at(tab, :geranium, afternoon.seconds())
  expect count_troughs(ploughed) > count_troughs(neat) + 25
  expect ploughed.count(((_, light)) => light.x > 0.4) > ploughed.size / 2

  tab.click("Tomorrow")
  tab.click("Pause")
  expect troughs(tab, 0).is_empty()
  tab.back()
  wait_to_come_back(tab)
  expect troughs(tab, afternoon.seconds()) == rutted
}

fn count_troughs(geraniums: [(Vec2, Vec2)]) -> Int {
  geraniums.count(((_, light)) => light.x < 0.4 and light.y < 1.1)
}
