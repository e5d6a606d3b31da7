test "it finds the bottom of a dip, or the nearer end" (tenths: u8) {
  target = F64(tenths) / 10.0 - 5.0
  expect minimize(0.0, 10.0, 8, 40, x => (x - target).abs()).is_near(target.clamp(0.0, 10.0), 1e-6)
}

test "it finds the deeper of two dips" {
  expect minimize(0.0, 10.0, 8, 40, x => min((x - 2.0).abs() + 1.0, (x - 8.3).abs()))
    .is_near(8.3, 1e-6)
}

test "a flat cost or an empty range gives the low end" {
  expect minimize(1.0, 10.0, 8, 40, _ => 0.0) == 1.0
  expect minimize(0.0, 0.0, 8, 40, x => -x) == 0.0
}
