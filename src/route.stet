// A way from the sky to the sampler, and the mirror bands that the same settings let in.
import ./band { Band }
import ./hardware { Feed, first_filter, second_filter }
import ./mixer { Conversion, Mixer }
import ./physics { Signal, arrives, is_within }

pub data Route { feed: Feed, first: Mixer, second: Mixer }

// Whether a higher sampled frequency is a lower one on the sky.
pub fn Route.is_flipped(self) -> Bool { @first.flips() != @second.flips() }

pub fn Route.sky_frequency(self, sampled: Int) -> Int { @first.input(@second.input(sampled)) }

pub fn Route.sampled_band(self, sky: Band) -> Band { @second.output_band(@first.output_band(sky)) }

// The route through the same feed and oscillators that takes these products.
pub fn Route.via(self, first: Conversion, second: Conversion) -> Route {
  Route {
    feed: @feed,
    first: Mixer { ..@first, conversion: first },
    second: Mixer { ..@second, conversion: second },
  }
}

// The part of the sky that gets through the filters by this route, and lands in `sampled`.
pub fn Route.source(self, sampled: Band) -> Band? {
  output = sampled.overlap(second_filter.reach)
  if output.is_empty() { return none }
  intermediate = @second.input_band(output).overlap(first_filter.reach)
  if intermediate.is_empty() { return none }
  sky = @first.input_band(intermediate).overlap(@feed.filter.reach)
  if sky.is_empty() { none } else { sky }
}

// A part of the sky that lands in `sampled` by some other pair of the two mixers' products.
pub fn Route.mirror(self, sampled: Band) -> Band? {
  // No mirror is overlooked.
  claim if result is none { @is_only_way_into(sampled) }

  @mirror_by(:sum, sampled) else @mirror_by(:low_side, sampled) else @mirror_by(:high_side, sampled)
}

fn Route.mirror_by(self, first: Conversion, sampled: Band) -> Band? {
  @stray_source(first, :sum, sampled)
    else @stray_source(first, :low_side, sampled)
    else @stray_source(first, :high_side, sampled)
}

fn Route.stray_source(self, first: Conversion, second: Conversion, sampled: Band) -> Band? {
  other = @via(first, second)
  if other == self { none } else { other.source(sampled) }
}

// Whatever lands in `sampled` came from the sky frequency that this route says it did.
pub spec fn Route.is_only_way_into(self, sampled: Band) -> Bool {
  every signal: Signal {
    if arrives(signal, @feed, @first.oscillator, @second.oscillator)
        and is_within(signal.sampled, sampled) {
      signal.sky == @sky_frequency(signal.sampled)
    }
  }
}
