// Reads a job board's postings. README.md describes the format.
import json { Json }
import ./posting { Posting, Rota, Shift, UnpaidMinutes, is_double_booked }
import ./timeline { CycleDays, Date, Hours }
import ./written_time { ClockTime }

// An unknown field is refused, or a misspelled `latest_start` would allow any start at all.
pub fn read_postings(source: [u8]) -> List<Posting> {
  entries = json.decode_strict<Board>(source).postings
  var ids = Set<Text>()
  for entry in entries {
    if ids.has(entry.id) {
      fail json.Error { path: "", reason: "two postings have the same id, {entry.id}" }
    }

    ids.add(entry.id)
  }

  entries.map(entry => entry.posting())
}

data Board is Json { postings: List<PostingEntry> }

data PostingEntry {
  id: Text,
  title: Text,
  site: Text,
  cycle_days: CycleDays,
  earliest_start: Date,
  latest_start: Date?,
  shifts: List<ShiftEntry>,
}
  where (latest_start else earliest_start) >= earliest_start,
    "latest_start is before earliest_start",
    shifts.all(shift => shift.days.all(day => day <= cycle_days)),
    "a shift's day is past cycle_days",
    not is_double_booked(cycle_days, each_shift(shifts)), "two required shifts overlap"

// People count a rota's days from 1.
data ShiftEntry {
  days: List<CycleDays>,
  from: ClockTime,
  to: ClockTime,
  unpaid_minutes: UnpaidMinutes = 0,
  optional: Bool = false,
}
  where unpaid_minutes <= Hours.between(from.minute, to.minute).minutes,
    "unpaid_minutes is longer than the shift"

fn PostingEntry.posting(self) -> Posting {
  Posting {
    id: @id,
    title: @title,
    site: @site,
    rota: Rota { cycle_days: @cycle_days, shifts: each_shift(@shifts) },
    earliest_start: @earliest_start,
    latest_start: @latest_start,
  }
}

fn each_shift(entries: [ShiftEntry]) -> List<Shift> {
  entries.flat_map(entry => entry.days.map(day => Shift {
    day: day - 1,
    hours: Hours.between(entry.from.minute, entry.to.minute),
    unpaid_minutes: entry.unpaid_minutes,
    is_required: not entry.optional,
  }))
}
