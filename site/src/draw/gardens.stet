// The eighteen beds that the colours come from.
import shading { Vec2, vec2 }
import ../dice { Dice }
import ../rules/ground { Pigment }
import ../village
import ./shapes { Finish, Pen }

pub fn add_beds(edit pen: Pen) {
  var dice = Dice(1)
  for pigment in Pigment.all {
    pen.pose = village.bed_pose(pigment)
    pen.box(0, 0, 7.6, 20.6, 0xc9b99c, :rough, corner: 0.7)
    pen.box(0, 0, 7, 20, soil_under(pigment) else pigment.hex, :rough, corner: 0.4)
    plant(edit pen, edit dice, pigment)
  }
}

table soil_under(pigment: Pigment) -> u32? {
  :geranium or :marigold or :rose or :cornflower or :primrose or :buttercup => 0x2e3d1e
  else => none
}

fn plant(edit pen: Pen, edit dice: Dice, pigment: Pigment) {
  match pigment {
    :geranium | :marigold | :rose | :cornflower | :primrose | :buttercup => {
      scatter(edit pen, edit dice, 90, 0.8, 0x47712f, :leafy)
      scatter(edit pen, edit dice, 230, 0.62, pigment.hex, :petals)
    }
    :compost => scatter(edit pen, edit dice, 60, 1.1, 0x3c2818, :leafy)
    :ivy => scatter(edit pen, edit dice, 240, 0.6, 0x3b6b2b, :petals)
    :slate => scatter(edit pen, edit dice, 130, 0.75, 0x5a646a, :domed)
    :clippings => strew(edit pen, edit dice, 0.12, [0xa5cf52, 0x6f9c2c])
    :bark => strew(edit pen, edit dice, 0.3, [0x794521, 0x4a2610])
    :whitewash => add_fence(edit pen)
    :mulberry => add_mulberries(edit pen, edit dice)
    :mud => add_ducks(edit pen)
    :sand => add_flag(edit pen)
    :tar => scatter(edit pen, edit dice, 40, 0.45, 0x17141a, :glossy)
    :clay => scatter(edit pen, edit dice, 9, 0.42, 0xb9bec4, :glossy)
    :cement => add_paw_prints(edit pen)
  }
}

fn anywhere(edit dice: Dice) -> Vec2 {
  x = dice.between(-2.9, 2.9)
  vec2(x, dice.between(-9.4, 9.4))
}

fn scatter(edit pen: Pen, edit dice: Dice, count: Int, radius: F32, hex: u32, finish: Finish) {
  for _ in 0..count {
    at = anywhere(edit dice)
    pen.disc(at.x, at.y, radius * dice.between(0.6, 1), hex, finish)
  }
}

fn strew(edit pen: Pen, edit dice: Dice, width: F32, hexes: [u32]) {
  for _ in 0..400 {
    at = anywhere(edit dice)
    tip = at + dice.direction() * 0.5
    pen.line(at, tip, width, dice.pick(hexes))
  }
}

// The fence has been laid flat to dry, which was optimistic.
fn add_fence(edit pen: Pen) {
  for rail in 0..2 { pen.box(F32(rail) * 3 - 1.5, 0, 0.6, 19.4, 0xe4ddcc) }
  for picket in -7..=7 {
    pen.box(0, F32(picket) * 1.28, 5.8, 0.85, Pigment.whitewash.hex, corner: 0.35)
    pen.raise(0.15)
  }

  pen.disc(-2.9, 9.1, 0.75, 0x7d858c)
  pen.disc(-2.9, 9.1, 0.58, Pigment.whitewash.hex, :glossy)
}

fn add_mulberries(edit pen: Pen, edit dice: Dice) {
  scatter(edit pen, edit dice, 260, 0.3, 0x7a1a3c, :glossy)
  for side in [-1, 1] {
    pen.disc(-3, F32(side) * 8, 2.6, 0x40682c, :leafy)
    pen.raise(0.7)
  }
}

fn add_ducks(edit pen: Pen) {
  pen.box(-1.7, 0, 3, 17, 0x5d8180, :rough, corner: 1.5)
  for duck in 0..4 {
    (y, size): (F32, F32) = (7.4 - F32(duck) * 1.05, if duck == 0 { 0.5 } else { 0.27 })
    plumage: u32 = if duck == 0 { 0xf6f1e4 } else { 0xf3d353 }
    pen.disc(-1.8, y, size, plumage)
    pen.disc(-1.8, y + size * 1.5, size * 0.3, 0xe6861f)
    pen.disc(-1.8, y + size * 0.8, size * 0.55, plumage)
  }
}

fn add_flag(edit pen: Pen) {
  for furrow in -4..=4 { pen.box(F32(furrow) * 0.7, 0, 0.12, 18.6, 0xb58a45) }
  pen.disc(-1.4, -7.6, 0.35, 0x2b1a10)
  pen.line(vec2(-1.4, -7.6), vec2(-1.4, -10), 0.14, 0xfbf6e9)
  pen.box(-0.7, -9.6, 1.3, 0.85, 0xd0221f)
  pen.disc(0.6, 6.8, 0.22, 0xffffff)
}

fn add_paw_prints(edit pen: Pen) {
  for paw in -9..=9 {
    (x, y) = (F32(paw) * 0.2 + F32(paw.floor_mod(2)) * 0.6, F32(paw))
    pen.disc(x, y, 0.18, 0x7a766b, :flat)
    for toe in -1..=1 {
      pen.disc(x + F32(toe) * 0.17, y + 0.27, 0.07, 0x7a766b, :flat)
    }
  }
}

test "each bed is drawn where its colour is picked up, with plenty of that colour in it" {
  var pen = Pen {}
  add_beds(edit pen)
  for pigment in Pigment.all {
    (middle, half) = (village.middle_of(pigment.bed()), village.size_of(pigment.bed()) / 2)
    expect pen.shapes.any(
      one => one.pose.at == middle and one.half.rotate(one.pose.facing).abs() == half
    )

    var area: F32 = 0
    for one in pen.shapes {
      if one.hex == pigment.hex and pigment.bed().has(village.to_spot(one.pose.at)) {
        area += one.half.x * one.half.y * 4
      }
    }

    expect area >= 140
  }
}
