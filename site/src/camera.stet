// The part of the village that the window shows.
import shading { Camera2d, Vec2, vec2 }

// `scale` is how many of the page's pixels there are to a metre.
pub data Camera { middle: Vec2, scale: F32 }

pub const whole_village = Camera2d { top_left: vec2(-26, -26), size: vec2(218, 142) }

// The closest view that shows all of an area, in a window of this size.
pub fn Camera.framing(area: Camera2d, window: Vec2) -> Camera {
  fit = window / area.size
  Camera { middle: area.top_left + area.size / 2, scale: min(fit.x, fit.y) }
}

pub fn Camera.area(self, window: Vec2) -> Camera2d {
  Camera2d { top_left: @middle - window / (2 * @scale), size: window / @scale }
}

test "a view is centred, and isn't stretched" {
  shown = Camera.framing(whole_village, vec2(436, 1000)).area(vec2(436, 1000))
  expect (shown.top_left, shown.size) == (vec2(-26, -205), vec2(218, 500))
}
