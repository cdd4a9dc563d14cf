// Short ways to describe a life and a job in a test. Days are counted from `monday`.
import time
import ./posting { Posting, Rota, RotaDay, Shift }
import ./seeker { Commitment, Seeker, Sleep }
import ./timeline { CycleDays, Date, Hours, Repeating, Span }
import ./travel { JourneyMinutes, Route }

// 2027-01-04
pub const monday = 20_822

pub fn hours(from: Int, to: Int) -> Hours { Hours.between(from * 60, to * 60) }

pub fn span(day: Int, from: Int, to: Int) -> Span { hours(from, to).on(monday + day) }

pub fn required(day: RotaDay, from: Int, to: Int) -> Shift { Shift { day, hours: hours(from, to) } }

pub fn optional(day: RotaDay, from: Int, to: Int) -> Shift {
  Shift { day, hours: hours(from, to), is_required: false }
}

pub fn busy(name: Str, first: Span, cycle_days: CycleDays) -> Commitment {
  Commitment { name, times: Repeating { span: first, cycle_days } }
}

// Each way takes this long at any hour.
pub fn fixed_route(minutes: JourneyMinutes) -> Route {
  Route { there: :anytime(minutes), back: :anytime(minutes) }
}

pub fn sleeps(from: Int, to: Int, needed_hours: Int) -> Sleep {
  Sleep { window: hours(from, to), minutes: needed_hours * 60 }
}

pub fn seeker_with(
  commitments: [Commitment],
  route: Route = fixed_route(0),
  sleep: Sleep = sleeps(20, 20, 7),
) -> Seeker {
  Seeker { sleep, commitments, routes: Map.of_pairs([("site", route)]) }
}

pub fn date(day: Int) -> Date { time.Date.from_day_number(monday + day) }

pub fn job(cycle_days: CycleDays, shifts: [Shift], id: Str = "job") -> Posting {
  Posting {
    id,
    title: id,
    site: "site",
    rota: Rota { cycle_days, shifts },
    earliest_start: date(0),
  }
}
