import ./examples { optional, required }

test "required shifts may touch, but not overlap, even across the end of the cycle" {
  expect not is_double_booked(7, [required(0, 6, 14), required(6, 22, 6)])
  expect is_double_booked(7, [required(0, 6, 14), required(6, 22, 7)])
  expect not is_double_booked(8, [required(0, 6, 14), required(6, 22, 7)])
}

expect not is_double_booked(7, [required(0, 6, 14), optional(0, 6, 18), optional(0, 9, 17)])
expect Shift { ..required(0, 9, 17), unpaid_minutes: 30 }.paid_minutes() == 450
