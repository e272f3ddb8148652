const gauge = Gauge { height: 20, weight_per_meter: 40, measuring_error: 0.25 }

expect gauge.range_at(10) == Range { low: 390, high: 410 }
expect gauge.capacity() == 800

test "a range stops at an empty silo and at a full one" {
  expect gauge.range_at(20) == Range { low: 0, high: 10 }
  expect gauge.range_at(19.9) == Range { low: 0, high: 14 }
  expect gauge.range_at(0.1) == Range { low: 786, high: 800 }
}

test "a range is rounded outward" {
  // 6.52 m weighs 48.1828 t, and 6.82 m weighs 50.3998 t.
  small = Gauge { height: 12, weight_per_meter: 7.39, measuring_error: 0.15 }
  expect small.range_at(5.33) == Range { low: 48.18, high: 50.40 }

  // 6.51 m weighs 48.1089 t, and 6.59 m weighs 48.7001 t. The nearest figures would cut both off.
  precise = Gauge { ..small, measuring_error: 0.04 }
  expect precise.range_at(5.45) == Range { low: 48.10, high: 48.71 }
}

test "a range runs from the lightest wheat at the lowest level to the heaviest at the highest" {
  uneven = Gauge { ..gauge, tolerances: Tolerances { per_meter: 2 } }
  expect uneven.range_at(10) == Range { low: 382.20, high: 418.20 }
  expect uneven.range_at(0) == Range { low: 774.20, high: 816 }
  expect uneven.range_at(20) == Range { low: 0, high: 10.20 }
}

test "a range with a tolerance is rounded once, at the end" {
  // The ends are 601.0266675 t and 639.6738075 t.
  tolerances = Tolerances { per_meter: 1.25 }
  tall = Gauge { height: 24, weight_per_meter: 38.57, measuring_error: 0.3, tolerances }
  expect tall.range_at(7.92) == Range { low: 601.02, high: 639.68 }
}

test "an allowance adds up both loads' shares, and rounds only the sum" {
  tolerances = Tolerances { per_meter: 2, moved_in: 0.5, moved_out: 1 }
  expect tolerances.allowance(600, 600) == 9
  expect tolerances.allowance(100.3, 20.21) == 0.71  // 0.5015 t and 0.2021 t
  expect tolerances.allowance(0.01, 0) == 0.01
  expect tolerances.allowance(0, 0) == 0
}
