import ./playing { beryls_dinner, id_of, play_to }
import ./village

fn card_of(name: Str, edit afternoon: Afternoon) -> Text {
  afternoon.favourite = id_of(afternoon, name)
  bulletin(afternoon, false).favourite?.doing else panic("there's no card")
}

// The number of the table that a rider's scooter stands at.
fn table_beside(id: RiderId, afternoon: Afternoon) -> Int {
  at = afternoon.riders[id].scooter.pose.at
  numbers = List.filled_by(40, k => k + 1)
  numbers.first_where(n => (village.table_place(n - 1) - at).length() < 4) else panic("not parked")
}

test "from heading in until dinner, each card has the table where its rider and any friend park" {
  set_time_limit(120s)
  var afternoon = Afternoon(8), dinner = Afternoon(8), ahead_of_a_friend = Set<Int>()
  play_to(edit dinner, :dinner)
  tables = List.filled_by(240, id => table_beside(id, dinner))
  while not afternoon.is_served() {
    afternoon.tick()
    for id, rider in afternoon.riders {
      start = match rider.errand {
        :heading_in(_) => "On the way to"
        :seated(_) => "Tucking in at"
        else => continue
      }

      if id >= 52 {
        expect doing(id, afternoon) == "{start} table {tables[id]}."
        continue
      }

      friend = id ^ 1
      expect doing(id, afternoon)
        == "{start} table {tables[id]} with {afternoon.residents[friend].name}."
      expect tables[friend] == tables[id]
      if rider.errand is :seated(_) and afternoon.riders[friend].errand is :heading_in(_) {
        ahead_of_a_friend.add(id % 2)
      }
    }
  }

  expect ahead_of_a_friend.size == 2  // Sometimes the first parks sooner, and sometimes the second.
}

test "at the dinner where Beryl was cheered in, only friends' cards name anybody" {
  set_time_limit(120s)
  var afternoon = beryls_dinner()
  (hers, his) = (table_beside(0, afternoon), table_beside(52, afternoon))
  expect card_of("Beryl Pickles", edit afternoon)
    == "Tucking in at table {hers} with Pearl Pickles."
  expect card_of("Percy Higginbottom", edit afternoon) == "Tucking in at table {his}."
  expect card_of("Gladys Crumb", edit afternoon) == "Tucking in at table 40."
}

test "the clock goes through every minute of the day in order, for a week" {
  var day = List<Text>()
  for half in ["am", "pm"] {
    for hour in [12, 1, 2, 3, 4, 5, 6, 7, 8, 9, 10, 11] {
      for minute in 0..60 { day.push("{hour}:{minute.zero_pad(2)} {half}") }
    }
  }

  start = day.find("3:59 pm") else panic("there's no such time")
  for minutes in 0..7 * day.size {
    expect clock(F32(minutes * 3)) == day[(start + minutes) % day.size]
  }
}
