import ./examples { busy, seeker_with, span }

fn cycle_of(lengths: [CycleDays]) -> CycleDays? {
  seeker_with(lengths.map(days => busy("busy", span(0, 9, 10), days))).cycle_days()
}

expect cycle_of([]) == 7
expect cycle_of([14, 8, 1]) == 56
expect cycle_of([365, 366]) is none
