// A retiree on a scooter, from above. The pen's origin is the middle of the back axle.
import shading { sin, vec2 }
import ../ride/residents { Resident }
import ../ride/scooter { Scooter }
import ./shapes { Pen }

const rubber: u32 = 0x242226
const chrome: u32 = 0xcfd4d8

pub fn add_scooter(edit pen: Pen, scooter: Scooter, resident: Resident) {
  pen.box(1.55, 0, 0.6, 1.4, rubber, corner: 0.15)
  pen.box(1.15, 0, 2.1, 1.1, resident.paintwork, :glossy, corner: 0.5)
  pen.raise(0.4)

  // Each tyre shows the colour that it's carrying.
  for k, offset in scooter.hand.wheel_offsets() {
    width = scooter.hand.tyre_width
    pen.box(0, offset, 0.95, width + 0.06, rubber, corner: 0.18)
    pen.box(
      0,
      offset,
      0.8,
      width - 0.08,
      scooter.axle.wheels[k].pigment?.hex else rubber,
      :domed,
      corner: 0.12,
    )
  }

  pen.box(0.55, 0, 0.9, 1.4, resident.paintwork, :glossy, corner: 0.35)
  pen.box(1.62, 0, 0.12, 1.25, chrome)
  if scooter.hand == :demon {
    pen.box(2, 0, 0.5, 0.22, 0xfbf6e9)
  } else {
    pen.box(2.15, 0, 0.45, 0.7, 0xc9a063, :gingham, corner: 0.1)
  }
}

// `glance` turns the head, from -1 for the left to 1 for the right.
pub fn add_resident(edit pen: Pen, resident: Resident, glance: F32) {
  for side in [F32(-1), 1] {
    pen.line(vec2(0.8, side * 0.42), vec2(1.5, side * 0.5), 0.25, resident.cardigan)
    pen.disc(1.62, side * 0.5, 0.13, resident.skin)
  }

  pen.box(0.72, 0, 0.66, 1.12, resident.cardigan, :domed, corner: 0.32)
  pen.disc(1.02, glance * 0.16, 0.3, resident.skin)
  pen.disc(1.32 - glance.abs() * 0.1, glance * 0.36, 0.08, resident.skin)
  add_hat(edit pen, resident, glance)
}

fn add_hat(edit pen: Pen, resident: Resident, glance: F32) {
  match resident.hat {
    :perm => pen.disc(0.84, 0, 0.44, resident.hair, :petals)
    :flat_cap => pen.box(0.94, glance * 0.08, 0.74, 0.62, 0x8d7f66, :gingham, corner: 0.28)
    :sun_hat => {
      pen.disc(0.88, 0, 0.53, 0xf0dca0)
      pen.disc(0.88, 0, 0.33, resident.paintwork)
      pen.disc(0.88, 0, 0.25, 0xf0dca0)
    }
    :bald => {
      pen.disc(0.86, 0, 0.36, resident.hair)
      pen.disc(0.96, glance * 0.08, 0.29, resident.skin, :glossy)
    }
    :bun => {
      pen.disc(0.9, 0, 0.34, resident.hair)
      pen.disc(0.58, -glance * 0.18, 0.2, resident.hair)
    }
    :helmet => {
      pen.disc(0.92, 0, 0.39, 0xfbf6e9, :glossy)
      pen.box(0.92, 0, 0.76, 0.16, resident.paintwork)
    }
  }
}

// A speed demon's scarf streams out farther, the faster they go.
pub fn add_scarf(edit pen: Pen, stride: F32, seconds: F32) {
  var from = vec2(0.55, 0)
  for k in 1..=4 {
    to = vec2(from.x - stride * 0.7, sin(seconds * 17 - F32(k) * 1.4) * F32(k) * stride * 0.12)
    pen.line(from, to, 0.2, 0xfbf6e9)
    from = to
  }
}
