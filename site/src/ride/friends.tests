// Each pair of friends ends up side by side. pinned.tests checks that on 24 seeds, and
// mischief.tests does with cones.
import ../playing { beryls_dinner, id_of, play_to }
import ../rules/ground { Spot }
import ../village { to_spot }
import ./afternoon { Afternoon }
import ./pinned { fingerprint }
import ./rider { Rider }

pub fn table_of(rider: Rider) -> Spot { to_spot(village.nearest_table(rider.scooter.pose.at)) }

// This goes by where the scooters stand. Neighbouring seats are 3.9 metres apart.
fn are_neighbours(one: Rider, other: Rider) -> Bool {
  apart = (one.scooter.pose.at - other.scooter.pose.at).length()
  table_of(one) == table_of(other) and 3.8 < apart < 4
}

pub fn expect_friends_side_by_side(afternoon: Afternoon) {
  for first in 0..52 by 2 {
    expect are_neighbours(afternoon.riders[first], afternoon.riders[first + 1])
  }
}

fn sit_together(afternoon: Afternoon, one: Str, other: Str) -> Bool {
  are_neighbours(afternoon.riders[id_of(afternoon, one)], afternoon.riders[id_of(afternoon, other)])
}

test "four pairs of friends sit together, though three of them come in as a table is filling up" {
  set_time_limit(120s)
  var afternoon = Afternoon(0)
  play_to(edit afternoon, :seconds(270))
  expect sit_together(afternoon, "Bernard Birtwistle", "Winston Chen")
  expect sit_together(afternoon, "Gordon Wimbush", "Gordon Nettle")
  expect sit_together(afternoon, "Cecil Merriweather", "Thelma Quill")
  expect sit_together(afternoon, "Maud Pickles", "Wanda Bellweather")
}

test "a friend who's cheered all the way in to dinner still sits with the other" {
  set_time_limit(120s)
  afternoon = beryls_dinner()
  expect sit_together(afternoon, "Beryl Pickles", "Pearl Pickles")
  expect_friends_side_by_side(afternoon)
  expect (fingerprint(afternoon), afternoon.ticks) == (428_333_696, 6556)
}
