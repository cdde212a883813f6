fn expect_unlimited(rate: Int, seconds: F64) {
  share = Settings { seed: 1, ticks_per_second: rate }.approach(seconds)
  expect share == 1.0 - (-(1.0 / F64(rate)) / seconds).exp() and 0.0 < share < 1.0
}

test "the limits in `approach` change nothing, at any rate" {
  // These are the model's fixed time constants.
  seconds = each(0.05, 0.06, 0.2, 0.3, 0.8, 1.5)
  for rate in 1..=10_000 { expect_unlimited(rate, seconds) }
}

test "the limits change nothing for the far smaller time constants of a forecast" {
  // `Pursuit.forecast` divides its lag by the ticks that are left of a jump, which is under 0.6 s.
  for rate in 1..=10_000 {
    longest = (rate * 6).ceil_div(10)
    for ticks in [1, longest.ceil_div(2), longest] { expect_unlimited(rate, 0.06 / F64(ticks)) }
  }
}
