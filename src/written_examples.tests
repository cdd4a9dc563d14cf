// Short ways to write a seeker and one job as JSON, and to read what's printed about them.
import ./postings_json { read_postings }
import ./ranking { rank }
import ./report
import ./seeker_json { read_seeker }
import ./verdict { assess }

// `more` has any other fields.
pub fn seeker(
  route: Str,
  more: [Text] = [],
  sleep: Str = `{"from": "23:00", "to": "07:00"}`,
) -> Text {
  others = more.map(field => ", {field}").join("")
  `{"sleep": ` + sleep + `, "travel": {"site": ` + route + "}" + others + "}"
}

pub fn by_bus(there: Str, back: [Text]) -> Text {
  `{"there": ` + daily_buses([there]) + `, "back": ` + daily_buses(back) + "}"
}

fn daily_buses(departures: [Text]) -> Text {
  `{"bus": {"services": [{"weekdays": ["mon", "tue", "wed", "thu", "fri", "sat", "sun"], `
    + `"ride_minutes": 30, "departures": ["`
    + departures.join(`", "`)
    + `"]}]}}`
}

pub fn on_foot(minutes: Int) -> Text {
  leg = `{"minutes": ` + "{minutes}}"
  `{"there": ` + leg + `, "back": ` + leg + "}"
}

pub fn shift(from: Str, to: Str, day: Int = 1, is_optional: Bool = false) -> Text {
  "\{\"days\": [{day}], \"from\": \"{from}\", \"to\": \"{to}\", \"optional\": {is_optional}}"
}

// The job can start on Mon 2027-01-11.
pub fn board(shifts: [Text], cycle_days: Int = 7) -> Text {
  `{"postings": [{"id": "job", "title": "Job", "site": "site", "earliest_start": "2027-01-11", `
    + "\"cycle_days\": {cycle_days}, \"shifts\": [{shifts.join(", ")}]}]}"
}

pub fn explained(seeker_json: Str, board_json: Str) -> List<Text> {
  posting = read_postings(board_json)[0]
  report.explain(posting, assess(read_seeker(seeker_json), posting)).lines().map(line => "{line}")
}

pub fn ranked(seeker_json: Str, board_json: Str) -> List<Text> {
  postings = read_postings(board_json)
  report.summarize(rank(read_seeker(seeker_json), postings)).lines().map(line => "{line}")
}
