const sound = Reading { diameter: 620, flange: 20, flat: 0 }

test "a wheel that's right on both limits needs nothing" {
  wheel = Reading { ..sound, flange: 18, flat: 25 }
  expect restored_size(wheel, Limits {}) == 620
  expect worst_fault(wheel, Limits {}) is none
}

test "a flat is cut out completely" {
  // The square root of 620² - 60² is 617.09.
  expect restored_size(Reading { ..sound, flat: 60 }, Limits {}) == 617
  expect restored_size(Reading { ..sound, flat: 25.1 }, Limits {}) == 619.4
}

test "a thin flange is cut back to the restored thickness" {
  // It lacks 3.1 mm, which costs 7.75 mm of diameter.
  expect restored_size(Reading { ..sound, flange: 17.9 }, Limits {}) == 612.2
}

test "a wheel with both faults gets the deeper cut, and not their sum" {
  short_flat = Reading { ..sound, flange: 17, flat: 60 }
  expect restored_size(short_flat, Limits {}) == 610
  expect worst_fault(short_flat, Limits {}) == :thin_flange

  long_flat = Reading { ..short_flat, flat: 150 }
  expect restored_size(long_flat, Limits {}) == 601.5
  expect worst_fault(long_flat, Limits {}) == :flat_spot
}
