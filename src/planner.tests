import ./band { mhz }
import ./helpers { route_in_mhz, slice_in_mhz }

test "centers the hydrogen line, the right way up" {
  expect choose(slice_in_mhz(1420, 20)).route
    == route_in_mhz(:l, (1020, :low_side), (336, :low_side))
}

test "adds the oscillator to a band that's below the first filter" {
  expect choose(slice_in_mhz(150, 20)).route == route_in_mhz(:vhf, (250, :sum), (336, :low_side))
}

test "flips the band to avoid a mirror" {
  expect choose(slice_in_mhz(1660, 20)).route
    == route_in_mhz(:l, (2060, :high_side), (336, :low_side))
}

test "moves off center when both sides have a mirror" {
  expect choose(slice_in_mhz(2550, 20)).route
    == route_in_mhz(:s, (2110, :low_side), (376, :low_side))
}

test "takes the lower feed when two are as good" {
  expect choose(slice_in_mhz(900, 20)).route
    == route_in_mhz(:uhf, (500, :low_side), (336, :low_side))
}

test "says why a slice can't be tuned" {
  expect choose(slice_in_mhz(each(0, 400, 1730, 3500, 1_000_000), 20)) fails :no_feed
  expect choose(slice_in_mhz(1420, each(97, 200))) fails :too_wide
  expect choose(slice_in_mhz(2620, 20)) fails :mirror(Band {
    low: 1_810_000_000,
    high: 1_830_000_000,
  })
}

// An independent model, from the figures in README.md. It leaves out the second mixer, which can't
// separate what the first has merged, so no planner could tune a slice that this one can't.
fn has_clean_first_stage(low: Int, high: Int) -> Bool {
  for (bottom, top, skirt) in [(50, 250, 10), (544, 1088, 30), (856, 1712, 40), (1750, 3500, 50)] {
    if low < bottom * mhz or high > top * mhz { continue }
    for lo in 100 * mhz..=4000 * mhz by 10 * mhz {
      everything = products((bottom - skirt) * mhz, (top + skirt) * mhz, lo)
      for (from, to) in products(low, high, lo) {
        ways_in = everything.count(other => other.0 <= to and from <= other.1)
        if 345 * mhz <= from and to <= 455 * mhz and ways_in == 1 { return true }
      }
    }
  }

  false
}

fn products(low: Int, high: Int, lo: Int) -> [(Int, Int); 3] {
  [(low + lo, high + lo), (low - lo, high - lo), (lo - high, lo - low)]
}

fn is_tunable(slice: Slice) -> Bool {
  _ = choose(slice) catch _ { return false }
  true
}

test "a slice is only refused if no settings would do" {
  width = each(2, 2 * mhz, 20 * mhz, 95_999_000)
  offset = each(-1, 0, 1, 333_500)
  for center in mhz..3600 * mhz by mhz {
    slice = Slice(center + offset, width, 1)
    expect is_tunable(slice)
      == has_clean_first_stage(slice.center - width / 2, slice.center + width / 2)
  }
}

test "the widest slice needs a center that the second oscillator can step to" {
  expect is_tunable(Slice(1_420_001_000, 96 * mhz, 1))
  expect choose(Slice(1_420_000_001, 96 * mhz, 1)) fails :too_wide
}
