// Tests of staying on site between two shifts.
import ./dice { Dice }
import ./posting { Posting, Rota, Shift }
import ./timeline { Hours }
import ./verdict { Verdict, assess }
import ./written_case { draw_case }
import ./written_examples { board, by_bus, explained, seeker, shift }

fn one_bus_each_way(more: [Text] = []) -> Text { seeker(by_bus("08:20", ["17:10"]), more) }

// Gives the headline of `explain`, and its lines about shifts.
fn outcome(seeker_json: Str, shifts: [Text]) -> List<Text> {
  explained(seeker_json, board(shifts)).filter(
    line => line.starts_with("Job")
      or (line.contains("  ") and not line.ends_with("kept for sleep"))
  )
}

test "a double shift needs no bus between its halves" {
  expect outcome(one_bus_each_way(), [shift("09:00", "13:00"), shift("13:00", "17:00")]) == [
    "Job (job): 8.00 paid hours a week",
    "Mon 2027-01-11 09:00-13:00  required shift, leaving at 08:20 and staying on site",
    "Mon 2027-01-11 13:00-17:00  required shift, already on site and home at 17:40",
  ]
}

test "overtime straight after a shift needs no bus there" {
  shifts: List<Text> = [shift("09:00", "17:00"), shift("17:00", "19:00", is_optional: true)]
  expect outcome(seeker(by_bus("08:20", ["17:10", "19:10"])), shifts) == [
    "Job (job): 10.00 paid hours a week, 2.00 of them optional",
    "Mon 2027-01-11 09:00-17:00  required shift, leaving at 08:20 and staying on site",
    "Mon 2027-01-11 17:00-19:00  optional shift, already on site and home at 19:40",
  ]
}

// Posts a shift's hours as two shifts, unless the second would begin in the rota's next turn.
fn cut_in_two(whole: Shift, minutes: Int, cycle_days: Int) -> List<Shift> {
  cut = whole.day * 1440 + whole.hours.start + minutes
  if minutes == whole.hours.minutes or cut >= cycle_days * 1440 { return [whole] }
  unpaid_minutes = min(whole.unpaid_minutes, minutes)
  [
    Shift { ..whole, hours: Hours { ..whole.hours, minutes }, unpaid_minutes },
    Shift {
      day: cut / 1440,
      hours: Hours { start: cut % 1440, minutes: whole.hours.minutes - minutes },
      unpaid_minutes: whole.unpaid_minutes - unpaid_minutes,
    },
  ]
}

fn starts_and_pay(verdict: Verdict) -> (List<Int>, Int)? {
  :fit(fit) = verdict else return none
  (fit.starts, fit.plan.paid_minutes())
}

test "required hours fit and pay the same, however they're cut into shifts" {
  set_time_limit(120s)
  for seed in 0..1000 {
    case = draw_case(seed)
    var dice = Dice.new(seed)
    for posting in case.board.value {
      var shifts = posting.rota.shifts.filter(one => not one.is_required)
      for whole in posting.rota.shifts.filter(one => one.is_required) {
        shifts += cut_in_two(whole, dice.length(whole.hours.minutes), posting.rota.cycle_days)
      }

      in_pieces = Posting { ..posting, rota: Rota { ..posting.rota, shifts } }
      expect starts_and_pay(assess(case.seeker.value, in_pieces))
        == starts_and_pay(assess(case.seeker.value, posting))
    }
  }
}
