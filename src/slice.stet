// The slice of sky that an astronomer asks for.
import ./band { Band, Hz }

pub const max_channels = 4096

pub type ChannelCount = Int where 1 <= it <= max_channels

// Each channel is an even number of hertz wide, so its edges and its center are all whole.
pub data Slice { center: Hz, width: Hz, channels: ChannelCount }
  where width > 0 and width % (2 * channels) == 0

// The channels wouldn't fall on whole hertz. `next_width` is the next wider one at which they
// would.
pub data Uneven { next_width: Int }

pub fn Slice.new(center: Hz, width: Hz, channels: ChannelCount) -> Slice {
  // A request is never rounded, and it's only refused if it would have to be.
  claim succeeds == (width > 0 and width % (2 * channels) == 0)
  claim if succeeds {
    result.center == center and result.width == width and result.channels == channels
  }

  if width == 0 or width % (2 * channels) != 0 {
    fail Uneven { next_width: (width + 1).round_up(2 * channels) }
  }

  Slice { center, width, channels }
}

pub fn Slice.band(self) -> Band {
  claim result.high - result.low == @width and result.low + result.high == 2 * @center

  Band { low: @center - @width / 2, high: @center + @width / 2 }
}

pub fn Slice.channel_width(self) -> Int {
  claim result * @channels == @width and result % 2 == 0

  @width / @channels
}

expect Slice(1000, 12, 3).band() == Band { low: 994, high: 1006 }
expect Slice(1000, 9, 3) fails Uneven { next_width: 12 }
expect Slice(1000, 0, 3) fails Uneven { next_width: 6 }
