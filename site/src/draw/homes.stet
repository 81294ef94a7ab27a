// The bungalows, their garages, and the trees behind them.
import shading { vec2 }
import ../dice { Dice }
import ../village { garage_count, garage_pose }
import ./shapes { Pen }

const roof_colors: [u32] = [0xb4664a, 0x9c5a48, 0x77808c, 0xb98a5e, 0x8a6f6a]
const door_colors: [u32] = [0x8fd0c0, 0xf3c9d0, 0xf6e3a1, 0xa9c4ee, 0xf5f1e6]

// These are drawn over the riders, who wait under the garages' roofs.
pub fn add_roofs(edit pen: Pen) {
  var dice = Dice(2)
  for garage in 0..garage_count {
    pen.pose = garage_pose(garage)
    add_bungalow(edit pen, edit dice, if garage % 2 == 0 { -4.7 } else { 4.7 })
  }
}

// The house stands at `side`, to the left or the right of its garage.
fn add_bungalow(edit pen: Pen, edit dice: Dice, side: F32) {
  pen.box(-3.2, 0, 5.6, 4, 0xb3ada2, :domed, corner: 0.25)
  pen.raise(0.5)
  pen.box(-3.2, 0, 5, 3.4, 0x8d8880, :rough)

  roof = dice.pick(roof_colors)
  depth = dice.between(7, 8.4)
  pen.box(-0.9 - depth / 2, side, depth, 5.6, roof, :tiled)
  pen.raise(0.9)
  pen.box(-0.9 - depth / 4, side, depth / 2, 5.6, 0x201018, opacity: 0.3)
  pen.box(-0.9 - depth / 2, side, 0.35, 5.7, roof, :domed, corner: 0.17)
  pen.box(-depth + 0.8, side * 1.25, 0.9, 1.1, 0xd9c7ae)
  pen.raise(0.4)
  pen.disc(-depth + 0.8, side * 1.25, 0.26, 0x40302a)
  pen.disc(-7.6, dice.between(-1, 1), 1.5, dice.pick([u32(0x4d7a35), 0xb87fa8, 0x7d8fc4]), :leafy)
  pen.raise(0.3)
}

// An up-and-over door sticks out farther as `openness` goes from 0 to 1.
pub fn add_door(edit pen: Pen, garage: Int, openness: F32) {
  pen.pose = garage_pose(garage)
  reach = 0.3 + openness * 1.3
  pen.box(reach / 2 - 0.45, 0, reach, 3.5, door_colors[garage % door_colors.size], :tiled)
  pen.raise(0.3)
}

pub fn add_trees(edit pen: Pen) {
  var dice = Dice(3)
  for row in -14..26 {
    for column in -10..30 {
      at = vec2(F32(column), F32(row)) * 8.5 + dice.within(3.4)
      is_in_corner = at.x < -8 and (at.y < -5 or at.y > 95)
      is_in_village = -29 < at.x < 196 and -29 < at.y < 119 and not is_in_corner
      if is_in_village or dice.chance(0.3) { continue }

      pen.move_to(at)
      leaves = dice.pick([u32(0x3c6230), 0x476e31, 0x355a34, 0x5a7a33, 0x41692f])
      pen.disc(0, 0, dice.between(3.4, 5.6), leaves, :leafy)
      pen.raise(1.1)
    }
  }
}
