// Short ways for tests to write routes, slices and reports, and a model that they share.
import ./band { Band, mhz }
import ./hardware { Feed }
import ./interference { Interferer, built_in }
import ./mixer { Conversion, Mixer }
import ./route { Route }
import ./slice { ChannelCount, Slice }

pub fn route_in_mhz(feed: Feed, first: (Int, Conversion), second: (Int, Conversion)) -> Route {
  Route {
    feed,
    first: Mixer { oscillator: first.0 * mhz, conversion: first.1 },
    second: Mixer { oscillator: second.0 * mhz, conversion: second.1 },
  }
}

pub fn slice_in_mhz(center: Int, width: Int, channels: ChannelCount = 4) -> Slice {
  Slice { center: center * mhz, width: width * mhz, channels }
}

// This needn't keep to the limits of a Report, since the planner and the levels take any
// interferer.
pub fn report_in_mhz(low: Int, high: Int, dbm: Int) -> Interferer {
  Interferer { name: "x", band: Band.in_mhz(low, high), dbm, origin: :reported }
}

// A slow model of the power at the feed in the megahertz above `low`, which shares no arithmetic
// with src/power.stet. It relies on the interferers' edges being whole megahertz.
pub fn milliwatts_above(low: Int, interferers: [Interferer] = built_in) -> F64 {
  var total = F64(10).pow(-18.56) * 1e6
  for interferer in interferers {
    (from, to) = (interferer.band.low / mhz, interferer.band.high / mhz)
    if from <= low < to {
      total += F64(10).pow(F64(interferer.dbm) / 10.0) / F64(to - from)
    }
  }

  total
}
