test "a place lapses within 10 s, even if the clock is set back, but not between renewals" {
  renewed = Moment.from_ms(1_800_000_000_000)
  expect has_lapsed(renewed, renewed + each(9s, 1h, -1h))
  expect not has_lapsed(renewed, renewed + each(0s, 5s, -10ms))
}
