import ./plan { Positive }
import ./samples { village }

// With a slack of 10, January's feed is 172 kg for 10 m³, and 159 for 14 m³. Smaller tanks have
// none.
fn with_january_dung(kg: Positive) -> Plan {
  var plan = Plan { ..village(), tank_sizes_m3: [14.0, 8.0, 10.0, 8.0] }
  plan.feed.dung_kg_per_day = :by_month(List.filled_by(12, i => if i == 0 { kg } else { 400.0 }))
  plan
}

test "a month is met if it has the dung for its feed, and is otherwise given all that it has" {
  (dung, is_met, fed) = each((171.9, false, 171.9), (172.0, true, 172.0), (400.0, true, 172.0))
  tank = schedule_tank(with_january_dung(dung), 10.0, 10)
  (feeding, january) = (tank.feedings[0], tank.year.months[0])
  expect feeding.range?.feed == 172
  expect feeding.is_met == is_met and january.conditions.dung_kg_per_day == fed
  expect january.outcome is :working(_)
}

test "a month with no feed is labeled by what all of its dung would do" {
  tank = schedule_tank(with_january_dung(400.0), 8.0, 10)
  (feeding, january) = (tank.feedings[0], tank.year.months[0])
  expect feeding.range is none and not feeding.is_met and january.outcome == :washed_out
}

test "the smallest tank that's met in every month is recommended" {
  (dung, expected) = each((400.0, some(10.0)), (171.0, some(14.0)), (158.0, none))
  schedules = schedule_tanks(with_january_dung(dung), 10)
  expect schedules.tanks.map(tank => tank.year.tank_m3) == [8.0, 10.0, 14.0]
  expect schedules.recommended()?.year.tank_m3 == expected
}
