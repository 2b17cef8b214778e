import ./band { mhz }
import ./helpers { route_in_mhz }
import ./mixer { Conversion }
import ./slice { Slice }

test "a landing has just the channels whose sky the interferer shares, flipped or not" {
  route = route_in_mhz(
    :l,
    (1990, :high_side),
    each((336, Conversion.low_side), (464, Conversion.high_side)),
  )
  tuning = Tuning(Slice(1590 * mhz + each(-1, 0, 1), 80 * mhz, each(1, 5, 80, 4000)), route)
  half = tuning.slice.channel_width() / 2
  for interferer in Interferer.all {
    landing = interferer.landing(tuning)
    for channel in 0..tuning.slice.channels {
      center = tuning.sky_center(channel)
      is_listed = landing is some(found) and found.first_channel <= channel <= found.last_channel
      expect is_listed
        == (interferer.band.low < center + half and center - half < interferer.band.high)
    }
  }
}
