// Settings that have been checked against a slice of sky, and what their channels mean.
import ./band { Band, Hz, Offset }
import ./hardware { Oscillator, first_filter, second_filter }
import ./physics { Signal, arrives, is_within }
import ./route { Route }
import ./slice { Slice }

pub type Tuning { pub readonly slice: Slice, pub readonly route: Route }
  // No mirror band lands in any channel.
  claim @route.is_only_way_into(@route.sampled_band(@slice.band()))
  // All of the slice gets through the flat part of every filter.
  claim every sky: Int {
    if is_within(sky, @slice.band()) { passes_whole(@route, sky) }
  }
  // The oscillators are only asked for frequencies that they can make.
  claim Oscillator.lo1.can_make(@route.first.oscillator)
  claim Oscillator.lo2.can_make(@route.second.oscillator)

spec fn passes_whole(route: Route, sky: Int) -> Bool {
  intermediate = route.first.output(sky)
  is_within(sky, route.feed.filter.pass)
    and is_within(intermediate, first_filter.pass)
    and is_within(route.second.output(intermediate), second_filter.pass)
}

// The oscillators can make the settings, all of the slice passes, and nothing else lands on it.
pub spec fn is_clean(slice: Slice, route: Route) -> Bool {
  band = slice.band()
  Oscillator.lo1.can_make(route.first.oscillator)
    and Oscillator.lo2.can_make(route.second.oscillator)
    and passes_whole(route, band.low)
    and passes_whole(route, band.high)
    and every sky: Int { not route.strays_into(sky, route.sampled_band(band)) }
}

// Why a route is no good for a slice.
pub type Flaw =
  | unreachable(Oscillator)
  | outside_feed
  | outside_first_filter(Band)
  | outside_second_filter(Band)
  | mirror(Band)

pub fn Tuning.new(slice: Slice, route: Route) -> Tuning {
  claim if succeeds { result.slice == slice and result.route == route }

  // Settings are only refused if they have to be.
  claim if is_clean(slice, route) { succeeds }

  if not Oscillator.lo1.can_make(route.first.oscillator) { fail Flaw.unreachable(:lo1) }
  if not Oscillator.lo2.can_make(route.second.oscillator) { fail Flaw.unreachable(:lo2) }
  if not route.feed.filter.pass.covers(slice.band()) { fail Flaw.outside_feed }

  intermediate = route.first.output_band(slice.band())
  if not first_filter.pass.covers(intermediate) { fail Flaw.outside_first_filter(intermediate) }

  sampled = route.second.output_band(intermediate)
  if not second_filter.pass.covers(sampled) { fail Flaw.outside_second_filter(sampled) }
  if route.mirror(sampled) is some(mirror) { fail Flaw.mirror(mirror) }

  Tuning { slice, route }
}

// The same channels, `offset` higher on the sky, with only lo2 following.
pub fn Tuning.shifted(self, offset: Offset) -> Tuning {
  claim if succeeds {
    result.is_shift_of(self, offset) and result.route == @route.following(offset)
  }

  // The band keeps its place in if2, to within half of lo2's step.
  claim if succeeds {
    (result.sampled_band().low - @sampled_band().low).abs() <= 500
  }

  // A shift is only refused if the moved settings wouldn't be clean.
  claim if Hz.of(@slice.center + offset) is some(center)
      and is_clean(Slice { ..@slice, center }, @route.following(offset)) {
    succeeds
  }

  route = @route.following(offset)

  // The flaws come in Tuning.new's order, even for a center that no slice can have.
  if not Oscillator.lo2.can_make(route.second.oscillator) { fail Flaw.unreachable(:lo2) }
  center = Hz.of(@slice.center + offset) else fail Flaw.outside_feed
  Tuning(Slice { ..@slice, center }, route)
}

// Every channel has moved by exactly `offset`, and lo2 is the only setting that has changed.
pub spec fn Tuning.is_shift_of(self, was: Tuning, offset: Int) -> Bool {
  @slice.center == was.slice.center + offset
    and @slice.width == was.slice.width
    and @slice.channels == was.slice.channels
    and @route.feed == was.route.feed
    and @route.first == was.route.first
    and @route.second.conversion == was.route.second.conversion
    and every channel in 0..@slice.channels {
      @sky_center(channel) == was.sky_center(channel) + offset
    }
}

pub fn Tuning.sampled_band(self) -> Band {
  // The band that's kept free of mirrors is as wide as all the channels together.
  claim result == @route.sampled_band(@slice.band()) and result.high - result.low == @slice.width

  @route.sampled_band(@slice.band())
}

// Channels are numbered from 0, upward in the sampled band.
fn Tuning.sampled_center(self, channel: Int) -> Int {
  require 0 <= channel < @slice.channels
  claim is_within(result, @sampled_band())

  width = @slice.channel_width()
  @sampled_band().low + channel * width + width / 2
}

// The sky frequency at a channel's center.
pub fn Tuning.sky_center(self, channel: Int) -> Int {
  require 0 <= channel < @slice.channels

  // The channels share the slice out equally with nothing rounded, from the top if it's flipped.
  spec place = if @route.is_flipped() { @slice.channels - 1 - channel } else { channel }
  claim 2 * (result - @slice.band().low) == (2 * place + 1) * @slice.channel_width()

  // A signal at that frequency does land on the channel's center, and no other signal does.
  spec first = @route.first.oscillator
  spec second = @route.second.oscillator
  claim arrives(
    Signal {
      sky: result,
      intermediate: @route.first.output(result),
      sampled: @sampled_center(channel),
    },
    @route.feed,
    first,
    second,
  )
  claim every signal: Signal {
    if arrives(signal, @route.feed, first, second) and signal.sampled == @sampled_center(channel) {
      signal.sky == result
    }
  }

  sky = @route.sky_frequency(@sampled_center(channel))
  prove is_within(sky, @slice.band()) and passes_whole(@route, sky)
  sky
}
