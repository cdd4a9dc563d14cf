// Tests of staying on site between two shifts.
import ./dice { Dice }
import ./posting { Posting, Rota, Shift }
import ./timeline { Hours }
import ./verdict { Verdict, assess }
import ./written_case { draw_case }
import ./written_examples {
  board, commitments, daily_buses, fixed_travel, outcome, route, seeker, shift, weekly,
}

fn by_bus(there: Str, back: [Text]) -> Text {
  route(daily_buses([there], ride_minutes: 30), daily_buses(back, ride_minutes: 30))
}

fn one_bus_each_way(more: [Text] = []) -> Text { seeker(by_bus("08:20", ["17:10"]), more) }

fn staying(minutes: Int) -> Text { "\"longest_stay\": {minutes}" }

test "a double shift needs no bus between its halves" {
  person = each(one_bus_each_way(), one_bus_each_way([staying(0)]))
  expect outcome(person, board([shift("09:00", "13:00"), shift("13:00", "17:00")])) == [
    "Job (job): 8.00 paid hours a week",
    "Mon 2027-01-11 09:00-13:00  required shift, leaving at 08:20 and staying on site",
    "Mon 2027-01-11 13:00-17:00  required shift, already on site and home at 17:40",
  ]
}

test "overtime straight after a shift needs no bus there" {
  shifts: List<Text> = [shift("09:00", "17:00"), shift("17:00", "19:00", is_optional: true)]
  expect outcome(seeker(by_bus("08:20", ["17:10", "19:10"])), board(shifts)) == [
    "Job (job): 10.00 paid hours a week, 2.00 of them optional",
    "Mon 2027-01-11 09:00-17:00  required shift, leaving at 08:20 and staying on site",
    "Mon 2027-01-11 17:00-19:00  optional shift, already on site and home at 19:40",
  ]
}

test "the seeker waits two hours between shifts, unless they say otherwise" {
  expect outcome(one_bus_each_way(), board([shift("09:00", "13:00"), shift("15:00", "17:00")]))[0]
    == "Job (job): 6.00 paid hours a week"

  shifts: List<Text> = [shift("09:00", "13:00"), shift("15:01", "17:00")]
  [headline, first, second] =
    outcome(one_bus_each_way(), board(shifts)) else panic("each has one reason")
  expect headline == "Job (job): clashes on 2 of 2 required shifts"
  expect first.starts_with("Mon 2027-01-11 09:00-13:00  no bus home")
  expect second.starts_with("Mon 2027-01-11 15:01-17:00  no bus there")
  expect outcome(one_bus_each_way([staying(121)]), board(shifts))[0]
    == "Job (job): 5.98 paid hours a week"
}

test "a stay can't take time from a commitment that the seeker could go home for" {
  school = commitments([weekly("the school run", ["mon"], "13:15", "13:45")])
  shifts: List<Text> = [shift("09:00", "13:00"), shift("14:00", "17:00")]
  expect outcome(one_bus_each_way([school]), board(shifts)) == [
    "Job (job): clashes on 2 of 2 required shifts",
    "Mon 2027-01-11 09:00-13:00  overlaps the school run: you'd be away for 30 min of Mon 13:15-13:45",
    "Mon 2027-01-11 14:00-17:00  overlaps the school run: you'd be away for 30 min of Mon 13:15-13:45",
  ]
  expect outcome(seeker(fixed_travel(15), [school]), board(shifts)) == [
    "Job (job): 7.00 paid hours a week",
    "Mon 2027-01-11 09:00-13:00  required shift, leaving at 08:45 and home at 13:15",
    "Mon 2027-01-11 14:00-17:00  required shift, leaving at 13:45 and home at 17:15",
  ]
}

test "a stay can't take time from sleep" {
  shifts: List<Text> = [shift("15:00", "22:00"), shift("08:00", "12:00", day: 2)]
  expect outcome(seeker(by_bus("14:20", ["12:10"]), [staying(600)]), board(shifts)) == [
    "Job (job): clashes on 2 of 2 required shifts",
    "Mon 2027-01-11 15:00-22:00  too little sleep: at most 0 min unbroken in Mon 23:00-Tue 07:00",
    "Tue 2027-01-12 08:00-12:00  too little sleep: at most 0 min unbroken in Mon 23:00-Tue 07:00",
  ]
}

test "an optional shift saves no other shift a journey" {
  overtime = shift("17:00", "19:00", is_optional: true)
  both: List<Text> = [shift("09:00", "17:00", is_optional: true), overtime]
  expect outcome(seeker(by_bus("08:20", ["17:10", "19:10"])), board(both))[0]
    == "Job (job): 8.00 paid hours a week, 8.00 of them optional"
  expect outcome(seeker(by_bus("08:20", ["19:10"])), board([shift("09:00", "17:00"), overtime]))[1]
    .contains("no bus home")
}

test "a stay can cross midnight, but not into the rota's next turn" {
  person = seeker(by_bus("19:20", ["04:10"]), sleep: `{"from": "08:00", "to": "16:00"}`)
  expect outcome(person, board([shift("20:00", "00:00"), shift("00:00", "04:00", day: 2)]))[0]
    == "Job (job): 8.00 paid hours a week"

  lines = outcome(person, board([shift("20:00", "00:00", day: 7), shift("00:00", "04:00")]))
  [headline, first, last] = lines else panic("each has one reason")
  expect headline == "Job (job): clashes on 2 of 2 required shifts"
  expect first.starts_with("Mon 2027-01-11 00:00-04:00  no bus there")
  expect last.starts_with("Sun 2027-01-17 20:00-00:00  no bus home")
}

test "both shifts show a stay that replaces only one's journey" {
  travel = each(
    `{"there": {"minutes": 90}, "back": {"minutes": 0}}`,
    `{"there": {"minutes": 0}, "back": {"minutes": 90}}`,
  )
  lines = outcome(seeker(travel), board([shift("09:00", "13:00"), shift("14:00", "17:00")]))
  expect lines[1].ends_with("staying on site") and lines[2].contains("already on site")
}

test "a stay lasts until the required shift, past an optional one that has a bus home" {
  travel = `{"there": {"minutes": 10}, "back": {"bus": {"longest_journey": 15, "services": [`
    + `{"weekdays": ["mon"], "ride_minutes": 10, "departures": ["14:00", "17:00"]}]}}}`
  shifts: List<Text> = [
    shift("15:00", "17:00"),
    shift("13:30", "14:00", is_optional: true),
    shift("09:00", "13:00"),
  ]
  expect outcome(seeker(travel), board(shifts))[1..] == [
    "Mon 2027-01-11 09:00-13:00  required shift, leaving at 08:50 and staying on site",
    "Mon 2027-01-11 13:30-14:00  optional shift, already on site and staying on site",
    "Mon 2027-01-11 15:00-17:00  required shift, already on site and home at 17:10",
  ]
}

// Posts a shift's hours as two shifts, unless the second would begin in the rota's next turn.
fn cut_in_two(whole: Shift, minutes: Int, cycle_days: Int) -> List<Shift> {
  cut = whole.day * 1440 + whole.hours.start + minutes
  if minutes == whole.hours.minutes or cut >= cycle_days * 1440 { return [whole] }
  unpaid_minutes = min(whole.unpaid_minutes, minutes)
  [
    Shift { ..whole, hours: Hours { ..whole.hours, minutes }, unpaid_minutes },
    Shift {
      day: cut / 1440,
      hours: Hours { start: cut % 1440, minutes: whole.hours.minutes - minutes },
      unpaid_minutes: whole.unpaid_minutes - unpaid_minutes,
    },
  ]
}

fn starts_and_pay(verdict: Verdict) -> (List<Int>, Int)? {
  :fit(fit) = verdict else return none
  (fit.starts, fit.plan.paid_minutes())
}

test "required hours fit and pay the same, however they're cut into shifts" {
  set_time_limit(120s)
  for seed in 0..1000 {
    case = draw_case(seed)
    var dice = Dice.new(seed)
    for posting in case.board.value {
      var shifts = posting.rota.shifts.filter(one => not one.is_required)
      for whole in posting.rota.shifts.filter(one => one.is_required) {
        shifts += cut_in_two(whole, dice.length(whole.hours.minutes), posting.rota.cycle_days)
      }

      in_pieces = Posting { ..posting, rota: Rota { ..posting.rota, shifts } }
      expect starts_and_pay(assess(case.seeker.value, in_pieces))
        == starts_and_pay(assess(case.seeker.value, posting))
    }
  }
}
