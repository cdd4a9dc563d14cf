part of timeline

// Says which minutes are covered in the two repeats from `previous`, the last to begin by `now`.
proof fn covered_around(repeating: Repeating, now: Int, previous: Int) {
  spec period = repeating.cycle_days * 1440
  spec length = repeating.span.end - repeating.span.start

  require previous == now - (now - repeating.span.start).floor_mod(period)

  claim every minute in previous..previous + length { repeating.covers(minute) }
  claim every minute in previous + length..previous + period { not repeating.covers(minute) }
  claim every minute in previous + period..previous + period + length { repeating.covers(minute) }
}
