import ./band { mhz }
import ./helpers { milliwatts_above, report_in_mhz, route_in_mhz, slice_in_mhz }
import ./interference { built_in }

test "centers the hydrogen line, the right way up" {
  expect choose(slice_in_mhz(1420, 20), built_in).route
    == route_in_mhz(:l, (1020, :low_side), (336, :low_side))
}

test "adds the oscillator to a band that's below the first filter" {
  expect choose(slice_in_mhz(150, 20), []).route
    == route_in_mhz(:vhf, (250, :sum), (336, :low_side))
}

test "flips the band to avoid a mirror" {
  expect choose(slice_in_mhz(1660, 20), []).route
    == route_in_mhz(:l, (2060, :high_side), (336, :low_side))
}

test "moves off center when both sides have a mirror" {
  expect choose(slice_in_mhz(2550, 20), built_in).route
    == route_in_mhz(:s, (2110, :low_side), (376, :low_side))
}

test "takes the lower feed when two are as good" {
  expect choose(slice_in_mhz(970, 20), []).route
    == route_in_mhz(:uhf, (570, :low_side), (336, :low_side))
}

test "takes the higher feed when its edge keeps some noise out" {
  expect choose(slice_in_mhz(900, 20), []).route
    == route_in_mhz(:l, (460, :low_side), (376, :low_side))
}

test "moves off center to keep an interferer out of the first filter" {
  (center, route) = each(
    (150, route_in_mhz(:vhf, (220, :sum), (306, :low_side))),
    (900, route_in_mhz(:uhf, (460, :low_side), (376, :low_side))),
    (1660, route_in_mhz(:l, (2100, :high_side), (376, :low_side))),
  )
  expect choose(slice_in_mhz(center, 20), built_in).route == route
}

test "takes the lower lo1 when all else is equal" {
  expect choose(slice_in_mhz(1425, 4), built_in).route
    == route_in_mhz(:l, (1020, :low_side), (341, :low_side))
}

test "says why a slice can't be tuned" {
  expect choose(slice_in_mhz(each(0, 400, 1730, 3500, 1_000_000), 20), built_in) fails :no_feed
  expect choose(slice_in_mhz(1420, each(97, 200)), built_in) fails :too_wide
  expect choose(slice_in_mhz(2620, 20), built_in) fails :mirror(Band {
    low: 1_810_000_000,
    high: 1_830_000_000,
  })
}

// `reach` is the feed's, in megahertz, and `middle` is where the slice's center comes out.
data FirstStage { feed: Int, reach: (Int, Int), lo1: Int, product: Int, middle: Int }

// An independent model, from the figures in README.md. It leaves out the second mixer, which can't
// separate what the first has merged, so no planner could tune a slice that this one can't.
fn clean_first_stages(low: Int, high: Int) -> List<FirstStage> {
  var stages = List<FirstStage>()
  feeds = [(50, 250, 10), (544, 1088, 30), (856, 1712, 40), (1750, 3500, 50)]
  for feed, (bottom, top, skirt) in feeds {
    if low < bottom * mhz or high > top * mhz { continue }
    reach = (bottom - skirt, top + skirt)
    for lo1 in 100 * mhz..=4000 * mhz by 10 * mhz {
      everything = products(reach.0 * mhz, reach.1 * mhz, lo1)
      for product, (from, to) in products(low, high, lo1) {
        ways_in = everything.count(other => other.0 <= to and from <= other.1)
        if 345 * mhz <= from and to <= 455 * mhz and ways_in == 1 {
          stages.push(FirstStage { feed, reach, lo1, product, middle: (from + to) / 2 })
        }
      }
    }
  }

  stages
}

// The power at the feed that gets past the first filter, in whole dBm, by a swept tone.
fn FirstStage.dbm(self, interferers: [Interferer]) -> F64 {
  var milliwatts = 0.0
  for low in @reach.0..@reach.1 {
    sky = low * mhz + mhz / 2
    for intermediate in [sky + @lo1, (sky - @lo1).abs()] {
      if 330 * mhz < intermediate < 470 * mhz { milliwatts += milliwatts_above(low, interferers) }
    }
  }

  (10.0 * milliwatts.log10()).ceil()
}

fn expect_choice_of_model(slice: Slice, interferers: [Interferer]) {
  stages = clean_first_stages(slice.center - slice.width / 2, slice.center + slice.width / 2)
  best = stages.min_by(
    stage => (
      stage.dbm(interferers),
      (stage.middle - 400 * mhz).abs(),
      stage.product == 2,
      stage.feed,
      stage.lo1,
    )
  ) else {
    expect choose(slice, interferers) fails _
    return
  }

  Route { feed, first, .. } = choose(slice, interferers).route
  expect (Int(feed), first.oscillator, Int(first.conversion)) == (best.feed, best.lo1, best.product)
}

test "chooses as the model does, all across the sky" {
  width = each(4, 60)
  for center in 50..3500 by 5 {
    expect_choice_of_model(slice_in_mhz(center, width), built_in)
  }
}

// These are in megahertz, apart from Strength, which is in dBm.
type Center = Int where 50 <= it <= 3500
type Width = Int where 1 <= it <= 96
type Distance = Int where -130 <= it <= 130
type Strength = Int where -150 <= it <= -30

// Only the sky near the band, or near one of its mirrors, can reach the first filter.
table Place    | from_band: Int {
  band         | 0
  upper_mirror | 800
  lower_mirror | -800
}

test "chooses as the model does, whatever is reported" (
  center: Center,
  width: Width,
  reports: [(Place, Distance, Width, Strength); 3],
) {
  var interferers = built_in
  for (place, distance, span, dbm) in reports {
    low = (center + place.from_band + distance).abs()
    interferers.push(report_in_mhz(low, low + span, dbm))
    expect_choice_of_model(slice_in_mhz(center, width), interferers)
  }
}

fn products(low: Int, high: Int, lo: Int) -> [(Int, Int); 3] {
  [(low + lo, high + lo), (low - lo, high - lo), (lo - high, lo - low)]
}

fn is_tunable(slice: Slice) -> Bool {
  _ = choose(slice, built_in) catch _ { return false }
  true
}

test "a slice is only refused if no settings would do" {
  width = each(2, 2 * mhz, 20 * mhz, 95_999_000)
  offset = each(-1, 0, 1, 333_500)
  for center in mhz..3600 * mhz by mhz {
    slice = Slice(center + offset, width, 1)
    expect is_tunable(slice)
      == (clean_first_stages(slice.center - width / 2, slice.center + width / 2).size > 0)
  }
}

test "the widest slice needs a center that the second oscillator can step to" {
  expect is_tunable(Slice(1_420_001_000, 96 * mhz, 1))
  expect choose(Slice(1_420_000_001, 96 * mhz, 1), built_in) fails :too_wide
}
