import ./examples { job, required }
import ./seeker_json { read_seeker }

const by_bus = `{"sleep": {"from": "23:00", "to": "07:00"}, "travel": {"site": {`
  + `"there": {"bus": {"walk_to_stop": 11, "walk_from_stop": 12, "services": [`
  + `{"weekdays": ["mon"], "ride_minutes": 18, "departures": ["07:30"]}]}}, `
  + `"back": {"bus": {"walk_to_stop": 15, "walk_from_stop": 16, "services": [`
  + `{"weekdays": ["mon"], "ride_minutes": 19, "departures": ["18:15"]}]}}}}}`

test "a job still fits when any one walk or ride gets shorter" {
  posting = job(7, [required(0, 9, 17)])
  expect assess(read_seeker(by_bus), posting) is :fit(_)

  minutes = each(11, 12, 18, 15, 16, 19)
  quicker = by_bus.replace(": {minutes},", ": 5,")
  expect quicker != by_bus
  expect assess(read_seeker(quicker), posting) is :fit(_)
}
