// Short ways to write a seeker and a job board as JSON, and to read what's printed about them.
import json
import ./postings_json { read_postings }
import ./ranking { rank }
import ./report
import ./seeker_json { read_seeker }
import ./verdict { assess }

pub const movable_sleep = `{"from": "22:00", "to": "08:00", "unbroken_minutes": 420}`

// `travel` is the route to "site", and `more` has any other fields.
pub fn seeker(
  travel: Str,
  more: [Text] = [],
  sleep: Str = `{"from": "23:00", "to": "07:00"}`,
) -> Text {
  others = more.map(field => ", {field}").join("")
  `{"sleep": ` + sleep + `, "travel": {"site": ` + travel + "}" + others + "}"
}

pub fn commitments(entries: [Text]) -> Text { "\"commitments\": [{entries.join(", ")}]" }

pub fn weekly(name: Str, weekdays: [Text], from: Str, to: Str, is_work: Bool = false) -> Text {
  "\{\"name\": \"{name}\", \"weekdays\": {json.encode(weekdays)}, "
    + "\"from\": \"{from}\", \"to\": \"{to}\", \"is_work\": {is_work}}"
}

pub fn route(there: Str, back: Str) -> Text { "\{\"there\": {there}, \"back\": {back}}" }

// One way of a route. `walk` is the minutes that it takes to walk all the way, if that's offered.
pub fn daily_buses(
  departures: [Text],
  walk: Int? = none,
  longest_journey: Int? = none,
  ride_minutes: Int = 20,
) -> Text {
  `{"bus": {"services": [{"weekdays": ["mon", "tue", "wed", "thu", "fri", "sat", "sun"], `
    + "\"ride_minutes\": {ride_minutes}, \"departures\": {json.encode(departures)}}]"
    + (walk.map(minutes => ", \"walk_all_the_way\": {minutes}") else "")
    + (longest_journey.map(minutes => ", \"longest_journey\": {minutes}") else "")
    + "}}"
}

// Each way takes this long at any hour.
pub fn fixed_travel(minutes: Int) -> Text {
  leg = "\{\"minutes\": {minutes}}"
  route(leg, leg)
}

pub fn shift(
  from: Str,
  to: Str,
  day: Int = 1,
  is_optional: Bool = false,
  unpaid_minutes: Int = 0,
) -> Text {
  "\{\"days\": [{day}], \"from\": \"{from}\", \"to\": \"{to}\", "
    + "\"optional\": {is_optional}, \"unpaid_minutes\": {unpaid_minutes}}"
}

pub fn on_days(
  days: [Int],
  from: Str,
  to: Str,
  is_optional: Bool = false,
  unpaid_minutes: Int = 0,
) -> List<Text> {
  days.map(day => shift(from, to, day, is_optional, unpaid_minutes))
}

pub fn days_up_to(last: Int) -> List<Int> { List.filled_by(last, index => index + 1) }

// Unless it's given another date, the job can start on Mon 2027-01-11.
pub fn posting(
  id: Str,
  shifts: [Text],
  cycle_days: Int = 7,
  site: Str = "site",
  earliest_start: Str = "2027-01-11",
  latest_start: Str? = none,
) -> Text {
  "\{\"id\": {json.quote(id)}, \"title\": \"Job\", \"site\": \"{site}\", "
    + "\"earliest_start\": \"{earliest_start}\", "
    + (latest_start.map(latest => "\"latest_start\": \"{latest}\", ") else "")
    + "\"cycle_days\": {cycle_days}, \"shifts\": [{shifts.join(", ")}]}"
}

pub fn board_of(postings: [Text]) -> Text { "\{\"postings\": [{postings.join(", ")}]}" }

// A board with just one job.
pub fn board(shifts: [Text], cycle_days: Int = 7) -> Text {
  board_of([posting("job", shifts, cycle_days)])
}

pub fn explained(seeker_json: Str, board_json: Str) -> List<Text> {
  job = read_postings(board_json)[0]
  report.explain(job, assess(read_seeker(seeker_json), job)).lines().map(line => "{line}")
}

pub fn ranked(seeker_json: Str, board_json: Str) -> List<Text> {
  postings = read_postings(board_json)
  report.summarize(rank(read_seeker(seeker_json), postings)).lines().map(line => "{line}")
}

// Gives the lines of `explain` about pay, walks, shifts and clashes.
pub fn outcome(seeker_json: Str, board_json: Str) -> List<Text> {
  left_out = ["Start on", "This repeats", "In the", "kept for sleep"]
  explained(seeker_json, board_json).filter(line => not left_out.any(words => line.contains(words)))
}

// Gives the first line of `explain`, without the job's name.
pub fn headline(seeker_json: Str, board_json: Str) -> Text {
  explained(seeker_json, board_json)[0].trim_prefix("Job (job): ")
}
