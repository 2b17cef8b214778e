import ./helpers { milliwatts_above, route_in_mhz, slice_in_mhz }
import ./interference { built_in }
import ./mixer { Conversion }

test "a channel's power is that of all its sky, flipped or not" {
  (lo2, conversion) = each((336, Conversion.low_side), (464, Conversion.high_side))
  channels = each(1, 8, 80)
  tuning = Tuning(
    slice_in_mhz(1590, 80, channels),
    route_in_mhz(:l, (1990, :high_side), (lo2, conversion)),
  )
  width = 80 / channels
  for channel in 0..channels {
    low = if conversion is :low_side {
      1630 - (channel + 1) * width
    } else {
      1550 + channel * width
    }

    milliwatts = List.filled_by(width, offset => milliwatts_above(low + offset)).sum()
    found = measure(tuning, Gains { first: 3, second: 5 }, built_in, channel)
    expect (found.dbm - (10.0 * milliwatts.log10() + 54.0)).abs() < 1e-9
  }
}
