// These tests run the real main on a simulated machine.
import server/scenarios { CommandResult, run_command }
import ./written_examples { board_of, movable_sleep, fixed_travel, posting, shift }

const demo_seeker: [u8] = embed "../demo/seeker.json"
const demo_postings: [u8] = embed "../demo/postings.json"
const demo_ranking: [u8] = embed "../test/ranking.txt"

fn with_tool(scene: fn()) {
  scenarios.run(
    main,
    autostart: false,
    files: [("seeker", demo_seeker), ("postings", demo_postings)],
    scene,
  )
}

test "the demo's jobs are ranked and explained" with scenarios {
  with_tool(() => {
    expect run_command("rank seeker postings")
      == CommandResult { stdout: demo_ranking.utf8_lossy() }
    expect run_command("explain seeker postings care").stdout
      .lines()
      .has("Thu 2027-01-28 22:00-07:00  optional shift, leaving at 21:40 and home at 07:20")
  })
}

test "bad input exits with 2, and says what's wrong" with scenarios {
  (arguments, message) = each(
    ("rank x postings", "x: no such file or folder"),
    ("explain seeker postings x", "no posting has the id x"),
  )
  with_tool(() => {
    expect run_command(arguments) == CommandResult { exit_code: 2, stderr: "shifts: {message}\n" }
  })
}

// Runs a command on these two files, which it knows as "seeker" and "postings".
fn run_on(arguments: Str, seeker_json: Str, board_json: Str) -> CommandResult {
  var result = CommandResult {}
  files = [("seeker", seeker_json.bytes), ("postings", board_json.bytes)]
  scenarios.run(main, autostart: false, files: files, () => { result = run_command(arguments) })
  result
}

test "jobs that can't be checked are listed in the board's order, and are no error" with scenarios {
  person = written_examples.seeker(fixed_travel(20), sleep: movable_sleep)
  shifts: List<Text> = [shift("09:00", "17:00")]
  jobs = board_of([posting("long", shifts, 365_249), posting("far", shifts, site: "airport")])
  long = "Job (long): the cycles take over 365,250 days to line up\n"
  far = "Job (far): no travel is given for the site airport\n"
  (arguments, stdout) = each(
    ("rank seeker postings", "NOT CHECKED\n1. {long}2. {far}"),
    ("explain seeker postings long", long),
  )
  expect run_on(arguments, person, jobs) == CommandResult { stdout }
}

fn refusal(seeker_json: Str, board_json: Str, arguments: Str = "rank seeker postings") -> Text {
  result = run_on(arguments, seeker_json, board_json)
  expect result.exit_code == 2 and result.stdout == ""
  result.stderr
}

fn board_with_ids(ids: [Text]) -> Text { board_of(ids.map(id => posting(id, []))) }

test "a refusal names the first id that repeats" with scenarios {
  jobs = board_with_ids(["bakery", "depot", "clinic", "depot", "bakery"])
  message = refusal(demo_seeker.utf8_lossy(), jobs)
  expect message.contains("depot") and not message.contains("bakery")
}

test "a repeated id refuses the board, even to explain another job" with scenarios {
  jobs = board_with_ids(["depot", "clinic", "depot"])
  expect refusal(demo_seeker.utf8_lossy(), jobs, "explain seeker postings clinic")
    .contains("two postings have the same id, depot")
}

test "a refusal names the site of a bad route" with scenarios {
  person = `{"sleep": {"from": "22:00", "to": "08:00"}, "travel": {`
    + `"high-street": {"there": {"minutes": 20}, "back": {"minutes": 20}}, `
    + `"retail-park": {"there": {"minutes": 20}, "back": {"minutes": -1}}}}`
  message = refusal(person, board_of([]))
  expect message.contains("retail-park") and message.contains("minutes")
}

const odd_names: List<Text> = ["a", "Retail Park, gate 2", "café", "*"]

test "whatever is wrong with a route, the refusal names its site and the field" with scenarios {
  site = each(odd_names)
  (right, wrong, field) = each(
    (`"minutes": 20`, `"minutes": 1441`, "minutes"),
    (`"minutes"`, `"mintues"`, "mintues"),
    (`"there"`, `"their"`, "their"),
    (`"there": {"minutes": 20}, `, "", "there"),
    ("50", "0", "walk_all_the_way"),
    (`"mon"`, `"monday"`, "weekdays"),
    ("17:10", "25:00", "departures"),
    (`"ride_minutes": 30, `, "", "ride_minutes"),
  )
  route = `{"there": {"minutes": 20}, "back": {"bus": {"walk_all_the_way": 50, "services": [`
    + `{"weekdays": ["mon"], "ride_minutes": 30, "departures": ["17:10"]}]}}}`
  travel = "\"sound\": {route}, {json.quote(site)}: {route.replace(right, wrong)}"
  message =
    refusal(`{"sleep": {"from": "22:00", "to": "08:00"}, "travel": {` + travel + "}}", board_of([]))
  expect message.contains("travel.{site}")
    and message.contains(field)
    and not message.contains("sound")
}

test "whichever ids repeat, the refusal names the first to come again" (picks: List<u8>)
    with scenarios {
  ids = (picks + [0, 0]).map(pick => "<{odd_names[pick % 4]}>")
  again = List.filled_by(ids.size, at => at).first_where(at => ids[..at].has(ids[at]))
    else panic("one repeats")
  message = refusal(demo_seeker.utf8_lossy(), board_with_ids(ids))
  for id in ids { expect message.contains(id) == (id == ids[again]) }
}

test "a name in a refusal can't add a line, or control the terminal" with scenarios {
  name = "a\nb\u{1b}[2J"
  travel = `{"sleep": {"from": "22:00", "to": "08:00"}, "travel": {` + json.quote(name) + ": 1}}"
  message = refusal(each(travel, demo_seeker.utf8_lossy()), board_with_ids([name, name]))
  expect message.lines().size == 1 and not message.contains("\u{1b}")
}

type Digit = u8 where '0' <= it <= '9'

// Only digits are changed, so that the result often still reads, with odd times, days and dates.
fn with_digits(source: [u8], changes: [(u16, Digit)]) -> List<u8> {
  var changed = copy source, places = List<Int>()
  for at, byte in source {
    if byte.is_digit() { places.push(at) }
  }

  for (place, digit) in changes { changed[places[Int(place) % places.size]] = digit }
  changed
}

test "any input that's accepted can be ranked and explained" (
  first: (u16, Digit),
  second: (u16, Digit),
) {
  seeker = read_seeker(with_digits(demo_seeker, [first, second])) catch _ { return }
  postings = read_postings(with_digits(demo_postings, [first, second])) catch _ { return }
  jobs = rank(seeker, postings)
  summary = report.summarize(jobs)
  for job in jobs {
    expect summary.contains(report.explain(job.posting, assess(seeker, job.posting)).lines()[0])
  }
}
