test "the limits in `approach` change nothing, at any rate" {
  // These span the model's time constants.
  seconds = each(0.05, 0.06, 0.2, 0.3, 0.8, 1.5)
  for rate in 1..=10_000 {
    share = Settings { seed: 1, ticks_per_second: rate }.approach(seconds)
    expect share == 1.0 - (-(1.0 / F64(rate)) / seconds).exp() and 0.0 < share < 1.0
  }
}
