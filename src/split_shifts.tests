// Examples of staying on site between two shifts, from the JSON to what's printed.
import ./written_examples { board, by_bus, explained, seeker, shift }

fn one_bus_each_way(more: [Text] = []) -> Text { seeker(by_bus("08:20", ["17:10"]), more) }

// Gives the headline of `explain`, and its lines about shifts.
fn outcome(seeker_json: Str, shifts: [Text]) -> List<Text> {
  explained(seeker_json, board(shifts)).filter(
    line => line.starts_with("Job")
      or (line.contains("  ") and not line.ends_with("kept for sleep"))
  )
}

test "a double shift needs no bus between its halves" {
  expect outcome(one_bus_each_way(), [shift("09:00", "13:00"), shift("13:00", "17:00")]) == [
    "Job (job): 8.00 paid hours a week",
    "Mon 2027-01-11 09:00-13:00  required shift, leaving at 08:20 and staying on site",
    "Mon 2027-01-11 13:00-17:00  required shift, already on site and home at 17:40",
  ]
}

test "overtime straight after a shift needs no bus there" {
  shifts: List<Text> = [shift("09:00", "17:00"), shift("17:00", "19:00", is_optional: true)]
  expect outcome(seeker(by_bus("08:20", ["17:10", "19:10"])), shifts) == [
    "Job (job): 10.00 paid hours a week, 2.00 of them optional",
    "Mon 2027-01-11 09:00-17:00  required shift, leaving at 08:20 and staying on site",
    "Mon 2027-01-11 17:00-19:00  optional shift, already on site and home at 19:40",
  ]
}
