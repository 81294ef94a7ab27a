// What the page says about the afternoon.
import ./ride/afternoon { Afternoon }
import ./ride/hand { Hand }
import ./ride/residents { Resident }
import ./ride/timetable
import ./rules/seating { RiderId, Seat, rider_count, seats_per_table }
import ./still_life/study { Subject }

pub data Profile { resident: Resident, doing: Text }

pub data Bulletin {
  clock: Text = "3:59 pm",
  remark: Text = "",
  seated: Int = 0,
  cones: Int = 0,
  favourite: Profile? = none,
}

pub fn bulletin(afternoon: Afternoon, is_replay: Bool) -> Bulletin {
  claim if afternoon.favourite is some(id) {
    result.favourite is some(card)
      and card.resident == afternoon.residents[id]
      and tells_of_dinner(card.doing, id, afternoon)
  }

  Bulletin {
    clock: clock(afternoon.seconds()),
    remark: remark(afternoon, is_replay),
    seated: afternoon.seated(),
    cones: afternoon.cones.spots.size,
    favourite: afternoon.favourite.map(id => Profile {
      resident: afternoon.residents[id],
      doing: doing(id, afternoon),
    }),
  }
}

pub fn Bulletin.is_served(self) -> Bool { @seated == rider_count }

fn clock(seconds: F32) -> Text {
  since_midnight = (timetable.minutes_past_four(seconds) + 16 * 60).to_int_clamped()
  (hour, minute) = (since_midnight / 60 % 24, since_midnight % 60)
  half = if hour < 12 { "am" } else { "pm" }
  "{(hour + 11) % 12 + 1}:{minute.zero_pad(2)} {half}"
}

expect [F32(0), 2, 182, 1500, 1622].map(clock)
  == ["3:59 pm", "4:00 pm", "5:00 pm", "12:19 am", "1:00 am"]

fn remark(afternoon: Afternoon, is_replay: Bool) -> Text {
  last = someone(afternoon, :slowest)
  match afternoon.slowest().errand {
    :seated(_) => "Everybody has a table. Dinner is served."
    :heading_in(_) => "There. And now {last} finds the switch with the hare on it."
    :shining => "Hush. {last} is adding the shine on the cherry."
    _ if afternoon.seated() > rider_count * 3 / 4 => "Has anybody seen {last}?"
    else => remark_on_the_race(afternoon, is_replay)
  }
}

fn remark_on_the_race(afternoon: Afternoon, is_replay: Bool) -> Text {
  match afternoon.seconds().to_int_clamped() {
    0..=1 => "It's one minute to four, and not a curtain is still."
    2..=8 => "Four o'clock! The diner flips its sign, and nobody uses the path."
    9..=17 if is_replay => "This is a replay, and everybody remembers their part."
    9..=17 => "Tap the car park to drop a cone, or pick a rider to cheer."
    18..=29 => "{someone(afternoon, :surveyor)} and the other sticklers keep strictly to the line."
    30..=47 =>
      "{someone(afternoon, :demon)} has been told about the speed limit. That looks like gravy."
    48..=65 => "{someone(afternoon, :parker)} is circling for a space. Are those peas?"
    66..=83 => "It would be a shame if somebody dropped a cone in that mash."
    84..=101 => "{someone(afternoon, :friend)} and {someone(afternoon, :friend, 1)} have a lot to catch up on, and a whole tablecloth."
    102..=119 => "{someone(afternoon, :slowest)} is making excellent time, thank you."
    120..=135 => "{someone(afternoon, :dancer)} is still counting: one, two, three."
    136..=153 => "{someone(afternoon, :dabber)} taps the brake, and something glistens."
    else => "Somebody has smelled dinner, and word is getting round."
  }
}

// The name of a rider who has this hand.
fn someone(afternoon: Afternoon, hand: Hand, position: Int = 0) -> Text {
  first = afternoon.residents.find_where(one => one.hand == hand) else panic("nobody has that hand")
  afternoon.residents[first + position].name
}

// A diner's card has their own table, and names their friend, who has a seat at that same table.
spec fn tells_of_dinner(line: Str, id: RiderId, afternoon: Afternoon) -> Bool {
  rider = afternoon.riders[id]
  seat = rider.seat() else return true
  number = seat / seats_per_table + 1
  start = if rider.errand is :seated(_) { "Tucking in at" } else { "On the way to" }
  friend = rider.friend() else return line == "{start} table {number}."
  afternoon.residents.get(friend) is some(companion)
    and line == "{start} table {number} with {companion.name}."
    and afternoon.riders[friend].seat() is some(theirs)
    and theirs / seats_per_table + 1 == number
}

fn doing(id: RiderId, afternoon: Afternoon) -> Text {
  claim tells_of_dinner(result, id, afternoon)

  rider = afternoon.riders[id]
  load = if rider.scooter.pigment() is some(held) { ", fresh from {held.source}" } else { "" }
  match rider.errand {
    :waiting => "Waiting in the garage, with the motor running."
    :setting_out => "Not using the path."
    :racing => "Doing a lap{load}."
    :sketching => "Sketching{load}."
    :fetching(pigment) => "Making straight for {pigment.source}."
    :painting(subject, _) => "Skidding across {describe(subject)}{load}."
    :swirling => "Looking for the second exit from a cone."
    :chatting => "Telling {afternoon.residents[rider.id - 1].name} everything."
    :dawdling => "Getting there."
    :shining => "Adding the shine on the cherry."
    :heading_in(seat) => "On the way to {table_for(id, seat, afternoon)}."
    :seated(seat) => "Tucking in at {table_for(id, seat, afternoon)}."
  }
}

// An afternoon has two friends at one table from the moment that they head in.
fn table_for(id: RiderId, seat: Seat, afternoon: Afternoon) -> Text {
  number = seat / seats_per_table + 1
  friend = afternoon.riders[id].friend() else return "table {number}"
  "table {number} with {afternoon.residents[friend].name}"
}

table describe(subject: Subject) -> Str {
  :backdrop => "the background"
  :cloth    => "the tablecloth"
  :crockery => "the best china"
  :food     => "dinner"
  :sauce    => "the sauce"
  :mash     => "the mash"
  :pea      => "a pea"
  :glint    => "a highlight"
}
