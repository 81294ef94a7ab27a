// Everything that moves, which is put together afresh for each frame.
import shading { Vec2, sin, smoothstep }
import ./flourishes
import ../ride/afternoon { Afternoon }
import ../ride/rider { Rider }
import ../ride/timetable
import ../rules/seating { Seat }
import ../village
import ./diner
import ./homes
import ./riders
import ./shapes { Pen, Shape }

// `share` is how far the frame is between the last tick but one and the last.
pub fn on_the_ground(afternoon: Afternoon, share: F32) -> List<Shape> {
  var pen = Pen {}
  now = afternoon.seconds()
  for spot in afternoon.cones.spots { add_cone(edit pen, village.to_metres(spot)) }
  for rider in afternoon.riders {
    resident = afternoon.residents[rider.id]
    if rider.errand is :seated(seat) { add_helping(edit pen, seat, afternoon.menu.main.hex) }
    pen.pose = rider.scooter.pose_at(share)
    riders.add_scooter(edit pen, rider.scooter, resident)
    if resident.hand == :demon { riders.add_scarf(edit pen, rider.scooter.stride(), now) }
    riders.add_resident(edit pen, resident, glance(rider, now))
  }

  pen.shapes
}

pub fn overhead(afternoon: Afternoon, share: F32) -> List<Shape> {
  var pen = Pen {}
  now = afternoon.seconds()
  for garage in 0..village.garage_count {
    delay = shading.random(garage) * 0.5
    homes.add_door(edit pen, garage, smoothstep(0, 0.7, now - timetable.garages_open - delay))
  }

  diner.add_sign(edit pen, smoothstep(-0.4, 0.4, now - timetable.sign_flips))
  diner.add_clock_hands(edit pen, timetable.minutes_past_four(now))
  for rider in afternoon.riders {
    pen.move_to(rider.scooter.pose_at(share).place(0.95, 0))
    if afternoon.favourite == rider.id { flourishes.add_halo(edit pen) }
    if rider.is_cheered(now) { flourishes.add_hearts(edit pen, now) }
  }

  pen.shapes
}

// Friends look at each other and never at the road, and diners talk to both neighbours.
fn glance(rider: Rider, now: F32) -> F32 {
  sway = sin(now * 1.3 + F32(rider.id))
  if rider.errand is :seated(_) or rider.scooter.hand == :parker { return sway }
  if rider.scooter.hand != :friend { return 0 }
  if rider.id % 2 == 0 { 1 } else { -1 }
}

fn add_helping(edit pen: Pen, seat: Seat, main: u32) {
  pen.pose = village.seat_pose(seat)
  pen.disc(2.85, 0, 0.5, 0xfbf6e9)
  pen.box(2.72, 0, 0.3, 0.6, main, corner: 0.14)
  pen.disc(3.02, -0.16, 0.16, 0xefd48a)
  pen.disc(3.02, 0.17, 0.16, 0x6fa52e, :petals)
}

fn add_cone(edit pen: Pen, at: Vec2) {
  pen.move_to(at)
  pen.box(0, 0, 2.3, 2.3, 0xe04e12, :domed, corner: 0.45)
  pen.raise(0.6)
  pen.disc(0, 0, 0.98, 0xff6a1a)
  pen.disc(-0.06, -0.08, 0.7, 0xfdf8ee)
  pen.disc(-0.12, -0.16, 0.45, 0xff6a1a)
  pen.disc(-0.17, -0.23, 0.15, 0x7a2808, :flat)
}
