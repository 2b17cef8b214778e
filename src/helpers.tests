// Short ways for tests to write routes and slices.
import ./band { mhz }
import ./hardware { Feed }
import ./mixer { Conversion, Mixer }
import ./route { Route }
import ./slice { ChannelCount, Slice }

pub fn route_in_mhz(feed: Feed, first: (Int, Conversion), second: (Int, Conversion)) -> Route {
  Route {
    feed,
    first: Mixer { oscillator: first.0 * mhz, conversion: first.1 },
    second: Mixer { oscillator: second.0 * mhz, conversion: second.1 },
  }
}

pub fn slice_in_mhz(center: Int, width: Int, channels: ChannelCount = 4) -> Slice {
  Slice { center: center * mhz, width: width * mhz, channels }
}
