// These tests run the real main on a simulated machine.
import server/scenarios { CommandResult, run_command }

const demo_seeker: [u8] = embed "../demo/seeker.json"
const demo_postings: [u8] = embed "../demo/postings.json"
const demo_ranking: [u8] = embed "../test/ranking.txt"

fn with_tool(scene: fn()) {
  scenarios.run(
    main,
    autostart: false,
    files: [("seeker", demo_seeker), ("postings", demo_postings)],
    scene,
  )
}

test "the demo's jobs are ranked and explained" with scenarios {
  with_tool(() => {
    expect run_command("rank seeker postings")
      == CommandResult { stdout: demo_ranking.utf8_lossy() }
    expect run_command("explain seeker postings care").stdout
      .lines()
      .has("Thu 2027-01-28 22:00-07:00  optional shift, leaving at 21:40 and home at 07:20")
  })
}

test "bad input exits with 2, and says what's wrong" with scenarios {
  (arguments, message) = each(
    ("rank x postings", "x: no such file or folder"),
    ("explain seeker postings x", "no posting has the id x"),
  )
  with_tool(() => {
    expect run_command(arguments) == CommandResult { exit_code: 2, stderr: "shifts: {message}\n" }
  })
}

fn refusal(seeker_json: Str, board_json: Str) -> Text {
  var message = ""
  files = [("seeker", seeker_json.bytes), ("postings", board_json.bytes)]
  scenarios.run(main, autostart: false, files: files, () => {
    result = run_command("rank seeker postings")
    expect result.exit_code == 2 and result.stdout == ""
    message = result.stderr
  })

  message
}

fn board_of(ids: [Text]) -> Text {
  rest =
    `"title": "Job", "site": "site", "cycle_days": 7, "earliest_start": "2027-01-11", "shifts": []`
  entries = ids.map(id => "\{\"id\": {json.quote(id)}, {rest}}")
  "\{\"postings\": [{entries.join(", ")}]}"
}

test "a refusal names the first id that repeats" with scenarios {
  message =
    refusal(demo_seeker.utf8_lossy(), board_of(["bakery", "depot", "clinic", "depot", "bakery"]))
  expect message.contains("depot") and not message.contains("bakery")
}

test "a refusal names the site of a bad route" with scenarios {
  person = `{"sleep": {"from": "22:00", "to": "08:00"}, "travel": {`
    + `"high-street": {"there": {"minutes": 20}, "back": {"minutes": 20}}, `
    + `"retail-park": {"there": {"minutes": 20}, "back": {"minutes": -1}}}}`
  message = refusal(person, board_of([]))
  expect message.contains("retail-park") and message.contains("minutes")
}

type Digit = u8 where '0' <= it <= '9'

// Only digits are changed, so that the result often still reads, with odd times, days and dates.
fn with_digits(source: [u8], changes: [(u16, Digit)]) -> List<u8> {
  var changed = copy source, places = List<Int>()
  for at, byte in source {
    if byte.is_digit() { places.push(at) }
  }

  for (place, digit) in changes { changed[places[Int(place) % places.size]] = digit }
  changed
}

test "any input that's accepted can be ranked and explained" (
  first: (u16, Digit),
  second: (u16, Digit),
) {
  seeker = read_seeker(with_digits(demo_seeker, [first, second])) catch _ { return }
  postings = read_postings(with_digits(demo_postings, [first, second])) catch _ { return }
  jobs = rank(seeker, postings)
  summary = report.summarize(jobs)
  for job in jobs {
    expect summary.contains(report.explain(job.posting, assess(seeker, job.posting)).lines()[0])
  }
}
