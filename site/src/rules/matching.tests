test "one small wheel pulls down its axle, its bogie and the rest of the tram" {
  sizes = largest_matched([620, 620, 600, 620, 620, 611.5, 620, 620], [0; 8], Limits {})
  expect sizes == [604, 604, 600, 601, 612, 611.5, 612, 612]
}

test "wheels that are right on every limit are left alone" {
  sizes: List<Diameter> = [600, 601, 603, 604, 612, 611, 608, 609]
  expect largest_matched(sizes, [0; 8], Limits {}) == sizes
}

// The way a fitter would do it: shave any wheel that's too large, until none is.
fn shave_until_matched(take sizes: List<Int>, limits: Limits) -> List<Int> {
  loop {
    var is_settled = true
    for a in 0..sizes.size {
      for b in 0..sizes.size {
        limit = if a / 2 == b / 2 {
          limits.axle
        } else if a / 4 == b / 4 {
          limits.bogie
        } else {
          limits.tram
        }

        if sizes[a] - sizes[b] > limit.units {
          sizes[a] -= 1
          is_settled = false
        }
      }
    }

    if is_settled { return sizes }
  }
}

test "it agrees with shaving a tenth at a time" (wear: [u8; 12], axle: u8, bogie: u8, tram: u8) {
  steps = [Int(axle), Int(bogie), Int(tram)].sorted().map(step => Mm.units(step / 2))
  limits = Limits { axle: steps[0], bogie: steps[1], tram: steps[2] }
  var ceilings = List<Diameter>()
  for tenths in wear { ceilings.push(Mm.units(6200 - Int(tenths))) }

  expected = shave_until_matched(ceilings.map(size => size.units), limits)
  expect largest_matched(ceilings, [0; 12], limits).map(size => size.units) == expected
}
