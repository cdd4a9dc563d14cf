// Tests of the limits on a week and on a working day, from JSON to the printed report.
import ./seeker_json { read_seeker }
import ./written_examples {
  board, board_of, commitments, explained, fixed_travel, headline, on_days, outcome, posting,
  ranked, seeker, shift, weekly,
}

fn person(fields: [Text]) -> Text {
  seeker(fixed_travel(15), fields, `{"from": "22:00", "to": "07:00", "unbroken_minutes": 420}`)
}

fn week(minutes: Int) -> Text { "\"longest_week\": {minutes}" }
fn day(minutes: Int) -> Text { "\"longest_day\": {minutes}" }
fn rest(minutes: Int) -> Text { "\"shortest_rest\": {minutes}" }

fn three_days(unpaid_minutes: Int = 0) -> List<Text> {
  on_days([1, 3, 5], "09:00", "16:00", unpaid_minutes: unpaid_minutes)
}

test "the shift that takes a week over its limit clashes, and breaks don't count" {
  expect outcome(person([week(1200)]), board(three_days())) == [
    "Job (job): clashes on 1 of 3 required shifts",
    "Fri 2027-01-15 09:00-16:00  too many hours: 21 h of work in the week of Mon 2027-01-11, 1 h over your limit",
  ]
  expect headline(person([week(1200)]), board(three_days(unpaid_minutes: 20)))
    == "20.00 paid hours a week"
}

test "with a limit of nothing every shift clashes, and the ranking groups them" {
  reason = "too many hours: 21 h of work in the week of Mon 2027-01-11, 21 h over your limit"
  expect outcome(person([week(0)]), board(three_days())) == [
    "Job (job): clashes on 3 of 3 required shifts",
    "Mon 2027-01-11 09:00-16:00  {reason}",
    "Wed 2027-01-13 09:00-16:00  {reason}",
    "Fri 2027-01-15 09:00-16:00  {reason}",
  ]
  expect ranked(person([week(0)]), board(three_days()))[3..]
    == ["   Mon 2027-01-11 09:00-16:00  {reason} (+2 more)"]
}

const as_work = `"is_work": true, `

// `flags` has any other fields, each with a comma after it.
fn every_other_saturday(name: Str, from: Str, to: Str, flags: Str = as_work) -> Text {
  "\{\"name\": \"{name}\", \"from\": \"{from}\", \"to\": \"{to}\", {flags}"
    + `"travel_minutes": 20, "cycle": {"length": 14, "starts": "2027-01-11", "days": [6]}}`
}

fn with_two_other_jobs(flags: Str) -> Text {
  cafe = every_other_saturday("the cafe", "10:00", "16:00", flags)
  bar = every_other_saturday("the bar", "12:00", "17:00", flags)
  person([week(1200), commitments([cafe, bar])])
}

test "other work counts first, each minute once and without its travel, from every starting week" {
  cafe = every_other_saturday("the cafe", "10:00", "16:00")
  shifts = on_days([1, 2, 3, 8], "09:00", "14:00")
  expect explained(person([week(1200), commitments([cafe])]), board(shifts, 14))[..2] == [
    "Job (job): 10.00 paid hours a week",
    "Start on Mon 2027-01-18. It fits from 1 of 2 starting weeks.",
  ]

  tied = board_of([posting("job", shifts, 14, latest_start: "2027-01-11")])
  expect outcome(person([week(1200), commitments([cafe])]), tied) == [
    "Job (job): clashes on 1 of 4 required shifts",
    "Wed 2027-01-13 09:00-14:00  too many hours: 21 h of work in the week of Mon 2027-01-11, 1 h over your limit",
  ]

  expect outcome(with_two_other_jobs(as_work), tied) == [
    "Job (job): clashes on 1 of 4 required shifts",
    "Wed 2027-01-13 09:00-14:00  too many hours: 22 h of work in the week of Mon 2027-01-11, 2 h over your limit",
  ]
  expect headline(with_two_other_jobs(each("", `"is_work": false, `)), tied)
    == "10.00 paid hours a week"
}

fn day_sleeper(fields: [Text]) -> Text {
  seeker(fixed_travel(15), fields, `{"from": "09:00", "to": "16:00"}`)
}

test "each minute counts in the week in which it falls, and a break is a shift's first minutes" {
  rota = board([shift("22:00", "06:00", 7, unpaid_minutes: 60), shift("22:00", "06:00", 9)], 14)
  expect headline(day_sleeper([week(840)]), rota) == "7.50 paid hours a week"
  expect outcome(day_sleeper([week(839)]), rota) == [
    "Job (job): clashes on 1 of 2 required shifts",
    "Tue 2027-01-19 22:00-06:00  too many hours: 14 h of work in the week of Mon 2027-01-18, 1 min over your limit",
  ]
}

test "a shift can be over the limit in two weeks" {
  expect outcome(day_sleeper([week(60)]), board([shift("22:00", "06:00", 7)], 14))[1..] == [
    "Sun 2027-01-17 22:00-06:00  too many hours: 2 h of work in the week of Mon 2027-01-11, 1 h over your limit",
    "Sun 2027-01-17 22:00-06:00  too many hours: 6 h of work in the week of Mon 2027-01-18, 5 h over your limit",
  ]
}

test "a week runs from Monday, and has the rota's shifts from before its start" {
  from_thursday = board_of([posting("job", three_days(), earliest_start: "2027-01-14")])
  expect outcome(person([week(1200)]), from_thursday)[1..] == [
    "Sat 2027-01-16 09:00-16:00  too many hours: 21 h of work in the week of Mon 2027-01-11, 1 h over your limit",
  ]
}

test "a sleep-in is work, and a job fits if it adds nothing to the week that this overfills" {
  sleep_in = every_other_saturday("sleep-in", "20:00", "08:00", `"allows_sleep": true, ` + as_work)
  carer = person([week(600), commitments([sleep_in])])
  expect explained(carer, board([shift("09:00", "17:00")], 14))[1]
    == "Start on Mon 2027-01-18. It fits from 1 of 2 starting weeks."
  expect outcome(carer, board([shift("09:00", "10:00")]))[1..] == [
    "Mon 2027-01-11 09:00-10:00  too many hours: 13 h of work in the week of Mon 2027-01-11, 3 h over your limit",
  ]
  expect headline(carer, board([shift("09:00", "10:00", unpaid_minutes: 60)]))
    == "0.00 paid hours a week"
}

test "a close and the next open are one working day, unless there's a rest between them" {
  rota = board([shift("14:00", "22:00", 1), shift("06:00", "14:00", 2)])
  expect outcome(person([day(780)]), rota) == [
    "Job (job): clashes on 2 of 2 required shifts",
    "Mon 2027-01-11 14:00-22:00  too long a day: 24 h, Mon 14:00-Tue 14:00, with no rest of 11 h",
    "Tue 2027-01-12 06:00-14:00  too long a day: 24 h, Mon 14:00-Tue 14:00, with no rest of 11 h",
  ]
  expect headline(person([day(780), rest(480)]), rota) == "16.00 paid hours a week"
  expect headline(person([day(780), rest(481)]), rota) == "clashes on 2 of 2 required shifts"
}

test "a working day runs across turns of the rota" {
  rota = board([shift("14:00", "22:00", 7), shift("06:00", "14:00", 1)])
  expect outcome(person([day(780)]), rota) == [
    "Job (job): clashes on 2 of 2 required shifts",
    "Mon 2027-01-11 06:00-14:00  too long a day: 24 h, Sun 14:00-Mon 14:00, with no rest of 11 h",
    "Sun 2027-01-17 14:00-22:00  too long a day: 24 h, Sun 14:00-Mon 14:00, with no rest of 11 h",
  ]
}

test "a working day includes its gaps" {
  expect headline(person([day(780)]), board([shift("07:00", "10:00"), shift("16:00", "20:00")]))
    == "7.00 paid hours a week"
  expect outcome(person([day(780)]), board([shift("07:00", "10:00"), shift("16:00", "20:01")])) == [
    "Job (job): clashes on 2 of 2 required shifts",
    "Mon 2027-01-11 07:00-10:00  too long a day: 13 h 1 min, Mon 07:00-20:01, with no rest of 11 h",
    "Mon 2027-01-11 16:00-20:01  too long a day: 13 h 1 min, Mon 07:00-20:01, with no rest of 11 h",
  ]
}

fn the_pub(from: Str) -> Text {
  commitments([weekly("the pub", ["mon"], from, "22:00", is_work: true)])
}

test "other work is part of a working day, but one that's too long alone rules nothing out" {
  expect outcome(person([day(720), the_pub("18:00")]), board([shift("09:00", "13:00")])) == [
    "Job (job): clashes on 1 of 1 required shift",
    "Mon 2027-01-11 09:00-13:00  too long a day: 13 h, Mon 09:00-22:00, with no rest of 11 h",
  ]
  pub_hours = the_pub(each("18:00", "08:00"))
  expect headline(person([day(720), pub_hours]), board([shift("09:00", "13:00", 2)]))
    == "4.00 paid hours a week"
}

test "a working day may never end, or last for over a week" {
  every_day = on_days([1, 2, 3, 4, 5, 6, 7], "07:30", "21:30")
  lines = outcome(person([day(1440)]), board(every_day))
  expect lines[0] == "Job (job): clashes on 7 of 7 required shifts" and lines.size == 8
  expect lines[1..].all(line => line.ends_with("  too long a day: there's never a rest of 11 h"))
  expect ranked(person([day(1440)]), board(every_day))[3..]
    == ["   Mon 2027-01-11 07:30-21:30  too long a day: there's never a rest of 11 h (+6 more)"]

  expect outcome(person([day(1440)]), board(every_day + [shift("07:30", "21:30", 8)], 14))[8]
    == "Mon 2027-01-18 07:30-21:30  too long a day: 182 h, Mon 07:30-Mon 21:30, 7 days later, with no rest of 11 h"
}

test "a shift that clashes for another reason still counts, and the limits come last" {
  rota = board([shift("17:00", "19:00"), shift("09:00", "10:00")])
  expect outcome(person([week(360), day(720), the_pub("18:00")]), rota)[1..] == [
    "Mon 2027-01-11 17:00-19:00  overlaps the pub: you'd be away for 1 h 15 min of Mon 18:00-22:00",
    "Mon 2027-01-11 17:00-19:00  too many hours: 7 h of work in the week of Mon 2027-01-11, 1 h over your limit",
    "Mon 2027-01-11 17:00-19:00  too long a day: 13 h, Mon 09:00-22:00, with no rest of 11 h",
    "Mon 2027-01-11 09:00-10:00  too long a day: 13 h, Mon 09:00-22:00, with no rest of 11 h",
  ]
}

test "the optional shifts that fill a week best are counted, and not the longest" {
  rota = board(on_days([1], "08:00", "20:00", true) + on_days([2, 3], "09:00", "19:00", true))
  expect headline(person([week(1200)]), rota) == "20.00 paid hours a week, 20.00 of them optional"
}

test "an optional shift counts only if its working day stays short enough" {
  rota = board([
    shift("06:00", "14:00", 2),
    shift("14:00", "22:00", 1, true),
    shift("14:00", "19:00", 2, true),
    shift("14:00", "20:00", 2, true),
  ])
  expect headline(person([day(780)]), rota) == "13.00 paid hours a week, 5.00 of them optional"
}

fn bank() -> List<Text> {
  all = [1, 2, 3, 4, 5, 6, 7]
  on_days(all, "07:00", "14:30", true) + on_days(all, "14:30", "22:00", true)
}

test "a bank of optional shifts pays only what the limits allow" {
  expect headline(person([]), board(bank())) == "105.00 paid hours a week, 105.00 of them optional"
  expect headline(person([day(780)]), board(bank()))
    == "52.50 paid hours a week, 52.50 of them optional"
  expect headline(each(person([week(2400)]), person([week(2400), day(780)])), board(bank()))
    == "37.50 paid hours a week, 37.50 of them optional"
}

test "a bank ranks below a job that fills the week better" {
  office = on_days([1, 2, 3, 4, 5], "09:00", "17:00")
  both = board_of([posting("bank", bank()), posting("job", office)])
  expect ranked(person([week(2400)]), both).filter(line => line.contains("paid")) == [
    "1. Job (job): 40.00 paid hours a week",
    "2. Job (bank): 37.50 paid hours a week, 37.50 of them optional",
  ]
}

test "the last optional shift of a cycle shares a working day, and a week, with the first" {
  close_and_open = board([shift("14:00", "22:00", 7, true), shift("06:00", "13:00", 1, true)])
  expect headline(person([day(780)]), close_and_open)
    == "8.00 paid hours a week, 8.00 of them optional"

  nights = board([shift("22:00", "06:00", 14, true), shift("22:00", "05:00", 2, true)], 14)
  expect headline(day_sleeper([week(780)]), nights)
    == "7.50 paid hours a week, 7.50 of them optional"
  expect headline(day_sleeper([week(779)]), nights)
    == "4.00 paid hours a week, 4.00 of them optional"
}

test "a limit that makes no sense is refused, by name" {
  (field, name) = each(
    (week(-1), "longest_week"),
    (week(10081), "longest_week"),
    (`"longest_week": 1.5`, "longest_week"),
    (`"longest_week": null`, "longest_week"),
    (day(0), "longest_day"),
    (day(1441), "longest_day"),
    ("{day(780)}, {rest(0)}", "shortest_rest"),
    ("{day(780)}, {rest(1441)}", "shortest_rest"),
    (rest(660), "shortest_rest"),
    (commitments([every_other_saturday("a", "10:00", "16:00", `"is_work": "yes", `)]), "is_work"),
  )
  _ = read_seeker(person([field])) catch e {
    expect "{e}".contains(name)
    return
  }

  panic("it was accepted")
}
