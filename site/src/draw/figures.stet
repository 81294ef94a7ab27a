// Everything that moves, which is put together afresh for each frame. In each function, `share` is
// how far the frame is through the latest tick.
import shading { Vec2, modulo, sin, smoothstep, vec2 }
import ../ride/afternoon { Afternoon }
import ../ride/rider { Rider }
import ../ride/scooter { ticks_per_second }
import ../ride/timetable
import ../rules/ground { pigment_at }
import ../rules/seating { Seat, seats_per_table }
import ../village
import ./diner
import ./flourishes
import ./homes
import ./riders
import ./shapes { Pen, Shape }

pub fn on_the_ground(afternoon: Afternoon, share: F32) -> List<Shape> {
  var pen = Pen {}
  now = afternoon.seconds() + share / ticks_per_second
  for rider in afternoon.riders {
    if rider.errand is :seated(seat) { add_helping(edit pen, seat, afternoon.menu.main.hex) }
  }

  for rider in afternoon.riders {
    resident = afternoon.residents[rider.id]
    pen.pose = rider.scooter.pose_at(share)
    riders.add_scooter(edit pen, rider.scooter, resident)
    if resident.hand == :demon { riders.add_scarf(edit pen, rider.scooter.stride(), now) }
    riders.add_resident(edit pen, resident, glance(rider, now))
    if pigment_at(rider.scooter.axle.wheels[0].at) is some(bed) {
      flourishes.add_spray(edit pen, bed.hex, now)
    }
  }

  for spot in afternoon.cones.spots { add_cone(edit pen, village.to_metres(spot)) }
  pen.shapes
}

pub fn overhead(afternoon: Afternoon, share: F32) -> List<Shape> {
  var pen = Pen {}
  now = afternoon.seconds() + share / ticks_per_second
  for garage in 0..village.garage_count {
    delay = shading.random(garage) * 0.5
    homes.add_door(edit pen, garage, smoothstep(0, 0.7, now - timetable.garages_open - delay))
  }

  diner.add_sign(edit pen, smoothstep(-0.4, 0.4, now - timetable.sign_flips))
  diner.add_clock_hands(edit pen, timetable.minutes_past_four(now))
  for rider in afternoon.riders {
    pen.move_to(rider.scooter.middle_at(share))
    if afternoon.favourite == rider.id { flourishes.add_halo(edit pen) }
    add_flourishes(edit pen, rider, now)
  }

  if afternoon.slowest().shine_done_at is some(finished) {
    pen.move_to(afternoon.painting.easel.study.cherry - vec2(1.25, 1.25))
    flourishes.add_twinkle(edit pen, modulo(now - finished, 7))
  }

  pen.shapes
}

fn add_flourishes(edit pen: Pen, rider: Rider, now: F32) {
  if rider.is_cheered(now) { flourishes.add_hearts(edit pen, now) }
  if rider.errand == :waiting { return }
  if rider.scooter.hand == :slowest { flourishes.add_balloon(edit pen, now) }

  is_talkative = rider.scooter.hand == :friend or (rider.errand is :seated(_) and rider.id % 5 == 0)
  if is_talkative and modulo(now + F32(rider.id) * 1.5, 13) < 1.5 {
    flourishes.add_chatter(edit pen, now)
  }

  // Whoever has a table's first seat lights its candle.
  if rider.errand is :seated(seat) and seat % seats_per_table == 0 {
    diner.add_candle(edit pen, seat / seats_per_table, now)
  }
}

// Friends look at each other and never at the road, and diners talk to both neighbours.
fn glance(rider: Rider, now: F32) -> F32 {
  sway = sin(now * 1.3 + F32(rider.id))
  if rider.errand is :seated(_) or rider.scooter.hand == :parker { return sway }
  if rider.scooter.hand != :friend { return 0 }
  if rider.id % 2 == 0 { 1 } else { -1 }
}

fn add_helping(edit pen: Pen, seat: Seat, main: u32) {
  pen.pose = village.seat_pose(seat)
  pen.disc(2.85, 0, 0.5, 0xfbf6e9)
  pen.box(2.72, 0, 0.3, 0.6, main, corner: 0.14)
  pen.disc(3.02, -0.16, 0.16, 0xefd48a)
  pen.disc(3.02, 0.17, 0.16, 0x6fa52e, :petals)
}

fn add_cone(edit pen: Pen, at: Vec2) {
  pen.move_to(at)
  pen.box(0, 0, 2.3, 2.3, 0xe04e12, :domed, corner: 0.45)
  pen.raise(0.6)
  pen.disc(0, 0, 0.98, 0xff6a1a)
  pen.disc(-0.06, -0.08, 0.7, 0xfdf8ee)
  pen.disc(-0.12, -0.16, 0.45, 0xff6a1a)
  pen.disc(-0.17, -0.23, 0.15, 0x7a2808, :flat)
}
