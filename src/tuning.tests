import ./band { mhz }
import ./hardware { Feed }
import ./helpers { route_in_mhz, slice_in_mhz }
import ./mixer { Conversion }

fn centers(tuning: Tuning) -> List<Int> {
  List.filled_by(tuning.slice.channels, channel => tuning.sky_center(channel))
}

test "a flipped band has the same centers, to the hertz, in the opposite order" {
  slice = Slice(1_420_405_751, 18, 3)
  upright = Tuning(slice, route_in_mhz(:l, (1020, :low_side), (336, :low_side)))
  flipped = Tuning(slice, route_in_mhz(:l, (1820, :high_side), (336, :low_side)))
  expect centers(upright) == [1_420_405_745, 1_420_405_751, 1_420_405_757]
  expect centers(flipped) == [1_420_405_757, 1_420_405_751, 1_420_405_745]
}

test "refuses each kind of bad route" {
  slice = slice_in_mhz(900, 20)
  expect Tuning(slice, route_in_mhz(:l, (505, :low_side), (336, :low_side))) fails :unreachable(
    :lo1
  )
  expect Tuning(slice, route_in_mhz(:l, (500, :low_side), (249, :low_side))) fails :unreachable(
    :lo2
  )
  expect Tuning(slice, route_in_mhz(:s, (500, :low_side), (336, :low_side))) fails :outside_feed
  expect Tuning(
    slice,
    route_in_mhz(:l, (550, :low_side), (336, :low_side)),
  ) fails :outside_first_filter(_)
  expect Tuning(
    slice,
    route_in_mhz(:l, (500, :low_side), (336, :sum)),
  ) fails :outside_second_filter(_)
  expect Tuning(slice, route_in_mhz(:l, (1300, :high_side), (336, :low_side))) fails :mirror(_)
  expect Tuning(slice, route_in_mhz(:l, (500, :low_side), (370, :low_side))) fails :mirror(_)
}

// A slow model, in megahertz, that shares nothing with the code. It sweeps a tone across the feed's
// reach, and returns each sky frequency with each place that it's sampled.
fn sweep(reach: (Int, Int), lo1: Int, lo2: Int) -> List<(Int, Int)> {
  var tones = List<(Int, Int)>()
  for sky in reach.0..=reach.1 {
    for intermediate in [sky + lo1, (sky - lo1).abs()] {
      for sampled in [intermediate + lo2, (intermediate - lo2).abs()] {
        if 330 <= intermediate <= 470 and 4 <= sampled <= 124 { tones.push((sky, sampled)) }
      }
    }
  }

  tones
}

fn shifted(frequency: Int, oscillator: Int, conversion: Conversion) -> Int {
  [frequency + oscillator, frequency - oscillator, oscillator - frequency][Int(conversion)]
}

// Each is a feed, its reach, and the center of a slice of 20 MHz that it covers.
const swept_slices: List<(Feed, (Int, Int), Int)> = [
  (:vhf, (40, 260), 60),
  (:vhf, (40, 260), 235),
  (:uhf, (514, 1118), 600),
  (:l, (816, 1752), 952),
  (:l, (816, 1752), 1613),
  (:s, (1700, 3550), 2700),
]

test "given settings are accepted exactly when a swept tone shows them to be clean" {
  (feed, reach, center) = swept_slices[each(0..swept_slices.size)]
  first = each(Conversion.all)
  second = each(Conversion.all)
  for lo1 in 100..=4000 by 10 {
    for lo2 in 250..=550 {
      intermediate = shifted(center, lo1, first)
      sampled = shifted(intermediate, lo2, second)
      fits = 355 <= intermediate <= 445 and 26 <= sampled <= 102
      tones = if fits { sweep(reach, lo1, lo2) } else { [] }
      is_clean = tones.count(tone => (tone.1 - sampled).abs() <= 10) == 21

      route = route_in_mhz(feed, (lo1, first), (lo2, second))
      tuning = Tuning(slice_in_mhz(center, 20, 10), route) catch flaw {
        expect not is_clean and (flaw is :mirror(_)) == fits
        continue
      }

      expect is_clean
      for channel, sky in centers(tuning) {
        expect sky % mhz == 0 and tones.has((sky / mhz, sampled - 9 + 2 * channel))
      }
    }
  }
}
