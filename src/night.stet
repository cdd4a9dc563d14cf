// Finds room to sleep in one night's window.
import ./seeker { Seeker }
import ./timeline { CycleDays, Span, UpToADay }
import ./workable { commitments_allow_sleep, is_cut_short }

// A night is numbered by the day on which its window opens. A shift's time away can meet the nights
// up to this many days before and after its own day, as `workable.reaches_two_days` proves.
pub const reach = 2

// So many nights are within reach of one day, and so many days of one night.
pub const within_reach = 2 * reach + 1

// `at_work` has the times that the job keeps the seeker from home, around this night. The caller
// chooses which shifts count: the required ones for a verdict, or all of a plan's to move a sleep.
pub data Night { seeker: read Seeker, window: Span, at_work: List<Span> }

pub spec fn Night.is_free(self, from: Int, to: Int) -> Bool {
  commitments_allow_sleep(@seeker, from, to)
    and every away in @at_work { away.end <= from or to <= away.start }
}

// Returns the first free stretch of the window that's this long, and begins at `from` or later.
pub fn Night.first_free(self, from: Int, minutes: UpToADay) -> Span? {
  spec earliest = max(from, @window.start)

  claim if result is some(free) {
    earliest <= free.start
      and free.end <= @window.end
      and free.end == free.start + minutes
      and @is_free(free.start, free.end)
  }

  claim every start in earliest..=@window.end - minutes {
    if @is_free(start, start + minutes) { result is some(free) and free.start <= start }
  }

  var start = max(from, @window.start)
  while start + minutes <= @window.end {
    // Skipping to the end of an interruption passes over no stretch that was free.
    invariant every tried in earliest..start { not @is_free(tried, tried + minutes) }

    stretch = Span { start, end: start + minutes }
    busy = @interruption(stretch) else return stretch
    start = busy.end
  }

  none
}

fn Night.interruption(self, stretch: Span) -> Span? {
  claim if result is none { @is_free(stretch.start, stretch.end) }
  claim if result is some(busy) {
    busy.overlaps(stretch) and every start in stretch.start..busy.end {
      not @is_free(start, start + stretch.end - stretch.start)
    }
  }

  for commitment in @seeker.commitments {
    if not commitment.allows_sleep and commitment.times.first_overlap(stretch) is some(busy) {
      return busy
    }
  }

  @at_work.first_where(away => away.overlaps(stretch))
}

pub fn Night.longest_free_minutes(self) -> Int {
  var found = 0, too_long = @window.minutes() + 1
  while found + 1 < too_long {
    middle = (found + too_long) / 2
    if @first_free(@window.start, middle) is none { too_long = middle } else { found = middle }
  }

  found
}

// A night on which the seeker's own commitments leave too little sleep. Its window opens on `day`,
// and `minutes_left` is the longest unbroken stretch in it.
pub data ShortNight { day: Int, window: Span, minutes_left: Int }

// These are just the nights of those days that are cut short, each once and in order.
pub spec fn are_short_nights(
  nights: [ShortNight],
  seeker: Seeker,
  first_day: Int,
  days: Int,
) -> Bool {
  (every index, night in nights {
    first_day <= night.day < first_day + days
      and is_cut_short(seeker, night.day)
      and night.window.start == seeker.sleep.window.start_on(night.day)
      and night.window.end == seeker.sleep.window.end_on(night.day)
      and every before in 0..index { nights[before].day < night.day }
  })
    and every day in first_day..first_day + days {
      if is_cut_short(seeker, day) {
        any night in nights { night.day == day }
      }
    }
}

pub fn find_short_nights(seeker: Seeker, first_day: Int, days: CycleDays) -> List<ShortNight> {
  claim are_short_nights(result, seeker, first_day, days)

  var short = List<ShortNight>()
  for day in first_day..first_day + days {
    window = seeker.sleep.window.on(day)
    night = Night { seeker, window, at_work: [] }
    if night.first_free(window.start, seeker.sleep.minutes) is none {
      short.push(ShortNight { day, window, minutes_left: night.longest_free_minutes() })
    }
  }

  short
}
