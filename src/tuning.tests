import ./band { mhz }
import ./hardware { Feed }
import ./helpers { route_in_mhz, slice_in_mhz }
import ./mixer { Conversion }

fn centers(tuning: Tuning) -> List<Int> {
  List.filled_by(tuning.slice.channels, channel => tuning.sky_center(channel))
}

test "a flipped band has the same centers, to the hertz, in the opposite order" {
  slice = Slice(1_420_405_751, 18, 3)
  upright = Tuning(slice, route_in_mhz(:l, (1020, :low_side), (336, :low_side)))
  flipped = Tuning(slice, route_in_mhz(:l, (1820, :high_side), (336, :low_side)))
  expect centers(upright) == [1_420_405_745, 1_420_405_751, 1_420_405_757]
  expect centers(flipped) == [1_420_405_757, 1_420_405_751, 1_420_405_745]
}

test "refuses each kind of bad route" {
  slice = slice_in_mhz(900, 20)
  expect Tuning(slice, route_in_mhz(:l, (505, :low_side), (336, :low_side))) fails :unreachable(
    :lo1
  )
  expect Tuning(slice, route_in_mhz(:l, (500, :low_side), (249, :low_side))) fails :unreachable(
    :lo2
  )
  expect Tuning(slice, route_in_mhz(:s, (500, :low_side), (336, :low_side))) fails :outside_feed
  expect Tuning(
    slice,
    route_in_mhz(:l, (550, :low_side), (336, :low_side)),
  ) fails :outside_first_filter(_)
  expect Tuning(
    slice,
    route_in_mhz(:l, (500, :low_side), (336, :sum)),
  ) fails :outside_second_filter(_)
  expect Tuning(slice, route_in_mhz(:l, (1300, :high_side), (336, :low_side))) fails :mirror(_)
  expect Tuning(slice, route_in_mhz(:l, (500, :low_side), (370, :low_side))) fails :mirror(_)
}

// A slow model, in megahertz, that shares nothing with the code. It sweeps a tone across the feed's
// reach, and returns each sky frequency with each place that it's sampled.
fn sweep(reach: (Int, Int), lo1: Int, lo2: Int) -> List<(Int, Int)> {
  var tones = List<(Int, Int)>()
  for sky in reach.0..=reach.1 {
    for intermediate in [sky + lo1, (sky - lo1).abs()] {
      for sampled in [intermediate + lo2, (intermediate - lo2).abs()] {
        if 330 <= intermediate <= 470 and 4 <= sampled <= 124 { tones.push((sky, sampled)) }
      }
    }
  }

  tones
}

fn mixed(frequency: Int, oscillator: Int, conversion: Conversion) -> Int {
  [frequency + oscillator, frequency - oscillator, oscillator - frequency][Int(conversion)]
}

// Each is a feed, its reach, and the center of a slice of 20 MHz that it covers.
const swept_slices: List<(Feed, (Int, Int), Int)> = [
  (:vhf, (40, 260), 60),
  (:vhf, (40, 260), 235),
  (:uhf, (514, 1118), 600),
  (:l, (816, 1752), 952),
  (:l, (816, 1752), 1613),
  (:s, (1700, 3550), 2700),
]

test "given settings are accepted exactly when a swept tone shows them to be clean" {
  (feed, reach, center) = swept_slices[each(0..swept_slices.size)]
  first = each(Conversion.all)
  second = each(Conversion.all)
  for lo1 in 100..=4000 by 10 {
    for lo2 in 250..=550 {
      intermediate = mixed(center, lo1, first)
      sampled = mixed(intermediate, lo2, second)
      fits = 355 <= intermediate <= 445 and 26 <= sampled <= 102
      tones = if fits { sweep(reach, lo1, lo2) } else { [] }
      is_clean = tones.count(tone => (tone.1 - sampled).abs() <= 10) == 21

      route = route_in_mhz(feed, (lo1, first), (lo2, second))
      tuning = Tuning(slice_in_mhz(center, 20, 10), route) catch flaw {
        expect not is_clean and (flaw is :mirror(_)) == fits
        continue
      }

      expect is_clean
      for channel, sky in centers(tuning) {
        expect sky % mhz == 0 and tones.has((sky / mhz, sampled - 9 + 2 * channel))
      }
    }
  }
}

test "a shift moves every channel, and keeps the band's place in if2, by any products" {
  (center, feed, first) = each(
    (150, Feed.vhf, (250, Conversion.sum)),
    (1420, Feed.l, (1020, Conversion.low_side)),
    (1420, Feed.l, (1820, Conversion.high_side)),
  )
  second = each((336, Conversion.low_side), (464, Conversion.high_side))
  tuning = Tuning(slice_in_mhz(center, 4), route_in_mhz(feed, first, second))
  sizes = [(0, 0), (499, 0), (500, 1000), (1499, 1000), (2500, 3000), (40 * mhz, 40 * mhz)]
  for (size, move) in sizes {
    for offset in [size, -size] {
      moved = tuning.shifted(offset)
      expect centers(moved) == centers(tuning).map(sky => sky + offset)
      expect (moved.route.second.oscillator - tuning.route.second.oscillator).abs() == move
      expect (moved.sampled_band().low - 62 * mhz).abs() == (size - move).abs()
      expect moved.shifted(-offset) == tuning
    }
  }
}

test "a shift may go right up to a flaw, and not a hertz into it" {
  (center, route, last, flaw) = each(
    (
      1420,
      route_in_mhz(:l, (1020, :low_side), (300, :low_side)),
      -50_000_499,
      Flaw.unreachable(:lo2),
    ),
    (1700, route_in_mhz(:l, (2100, :high_side), (336, :low_side)), 10 * mhz, Flaw.outside_feed),
    (
      1420,
      route_in_mhz(:l, (1020, :low_side), (336, :low_side)),
      53 * mhz,
      Flaw.outside_first_filter(Band { low: 451_000_001, high: 455_000_001 }),
    ),
    // One mirror comes by the first mixer, and the other by the second.
    (
      1610,
      route_in_mhz(:l, (1210, :low_side), (336, :low_side)),
      -3_999_999,
      Flaw.mirror(Band.in_mhz(816, 816)),
    ),
    (
      1420,
      route_in_mhz(:l, (1020, :low_side), (360, :low_side)),
      7_999_499,
      Flaw.mirror(Band { low: 1_350_000_000, high: 1_350_000_500 }),
    ),
  )
  tuning = Tuning(slice_in_mhz(center, 4), route)
  expect tuning.shifted(last).slice.center == center * mhz + last
  _ = tuning.shifted(last + last.sign()) catch found {
    expect found == flaw
    return
  }

  panic("the shift wasn't refused")
}

test "the widest band can only shift by lo2's steps" {
  tuning = Tuning(slice_in_mhz(1420, 96), route_in_mhz(:l, (1020, :low_side), (336, :low_side)))
  expect tuning.shifted(each(1000, -1000)).sampled_band() == tuning.sampled_band()
  expect tuning.shifted(each(1, -1, 999)) fails :outside_second_filter(_)
}

test "a shift off either end of the sky is refused" {
  tuning = Tuning(slice_in_mhz(60, 4), route_in_mhz(:vhf, (340, :sum), (336, :low_side)))
  expect tuning.shifted(each(-60, -61) * mhz) fails :outside_feed
  expect tuning.shifted(each(-1_000_000, 1_000_000) * mhz) fails :unreachable(:lo2)
}
