// The slice of sky that an astronomer asks for.
import ./band { Band, Hz }

pub const max_channels = 4096

pub type ChannelCount = Int where 1 <= it <= max_channels

// Each channel is an even number of hertz wide, so its edges and its center are all whole.
pub data Slice { center: Hz, width: Hz, channels: ChannelCount }
  where width > 0 and width % (2 * channels) == 0

// The channels wouldn't fall on whole hertz, but would at the nearest width on either side. The
// wider one holds all of the band, but may not fit where the band does.
pub data Uneven { narrower: Int?, wider: Int }

pub fn Slice.new(center: Hz, width: Hz, channels: ChannelCount) -> Slice {
  // A request is never rounded, and it's only refused if it would have to be.
  claim succeeds == (width > 0 and width % (2 * channels) == 0)
  claim if succeeds {
    result.center == center and result.width == width and result.channels == channels
  }

  if width == 0 or width % (2 * channels) != 0 {
    below = width - width % (2 * channels)
    fail Uneven { narrower: if below > 0 { below } else { none }, wider: below + 2 * channels }
  }

  Slice { center, width, channels }
}

pub fn Slice.band(self) -> Band {
  claim result.high - result.low == @width and result.low + result.high == 2 * @center

  Band { low: @center - @width / 2, high: @center + @width / 2 }
}

pub fn Slice.channel_width(self) -> Int {
  claim result * @channels == @width and result % 2 == 0

  @width / @channels
}

expect Slice(1000, 12, 3).band() == Band { low: 994, high: 1006 }
expect Slice(1000, 9, 3) fails Uneven { narrower: 6, wider: 12 }
expect Slice(1000, 5, 3) fails Uneven { narrower: none, wider: 6 }
expect Slice(1000, 0, 3) fails Uneven { narrower: none, wider: 6 }
