// A way from the sky to the sampler, and the mirror bands that the same settings let in.
import ./band { Band, Hz, Offset }
import ./hardware { Feed, Oscillator, first_filter, second_filter }
import ./mixer { Conversion, Mixer }
import ./physics { Signal, arrives, is_within }

pub data Route { feed: Feed, first: Mixer, second: Mixer }

// Whether a higher sampled frequency is a lower one on the sky.
pub fn Route.is_flipped(self) -> Bool { @first.flips() != @second.flips() }

pub fn Route.sky_frequency(self, sampled: Int) -> Int { @first.input(@second.input(sampled)) }

pub fn Route.sampled_band(self, sky: Band) -> Band { @second.output_band(@first.output_band(sky)) }

// The route through the same feed and oscillators that takes these products.
pub fn Route.via(self, first: Conversion, second: Conversion) -> Route {
  Route {
    feed: @feed,
    first: Mixer { ..@first, conversion: first },
    second: Mixer { ..@second, conversion: second },
  }
}

// Moves lo2 after a band that has moved on the sky, to keep its place in if2 as nearly as it can.
pub fn Route.following(self, offset: Offset) -> Route {
  // It moves by the offset's size, to the nearest kilohertz, with a half going up.
  spec distance = (result.second.oscillator - @second.oscillator).abs()
  claim distance % 1000 == 0 and -500 < distance - offset.abs() <= 500

  // Nothing else changes, and the sky that each sampled frequency comes from follows the offset.
  claim result.feed == @feed
    and result.first == @first
    and result.second.conversion == @second.conversion
  claim if @second.conversion is not :sum {
    every sampled: Hz {
      (result.sky_frequency(sampled) - @sky_frequency(sampled) - offset).abs() <= 500
    }
  }

  rounded = offset.sign() * Oscillator.lo2.nearest_step(offset.abs())

  // On either side of the band in if1, lo2 keeps its distance by going the same way.
  move = if @first.flips() { -rounded } else { rounded }
  Route { ..self, second: Mixer { ..@second, oscillator: @second.oscillator + move } }
}

// The part of the sky that gets through the filters by this route, and lands in `sampled`.
pub fn Route.source(self, sampled: Band) -> Band? {
  output = sampled.overlap(second_filter.reach)
  if output.is_empty() { return none }
  intermediate = @second.input_band(output).overlap(first_filter.reach)
  if intermediate.is_empty() { return none }
  sky = @first.input_band(intermediate).overlap(@feed.filter.reach)
  if sky.is_empty() { none } else { sky }
}

// A part of the sky that lands in `sampled` by some other pair of the two mixers' products.
pub fn Route.mirror(self, sampled: Band) -> Band? {
  // No mirror is overlooked.
  claim if result is none { @is_only_way_into(sampled) }

  // None is made up. With an oscillator at 0, two products would be the same one.
  claim if result is some(sky) and @first.oscillator > 0 and @second.oscillator > 0 {
    not sky.is_empty() and @strays_into(sky.low, sampled) and @strays_into(sky.high, sampled)
  }

  @mirror_by(:sum, sampled) else @mirror_by(:low_side, sampled) else @mirror_by(:high_side, sampled)
}

fn Route.mirror_by(self, first: Conversion, sampled: Band) -> Band? {
  @stray_source(first, :sum, sampled)
    else @stray_source(first, :low_side, sampled)
    else @stray_source(first, :high_side, sampled)
}

fn Route.stray_source(self, first: Conversion, second: Conversion, sampled: Band) -> Band? {
  claim if result is some(sky) and @first.oscillator > 0 and @second.oscillator > 0 {
    not sky.is_empty() and @strays_into(sky.low, sampled) and @strays_into(sky.high, sampled)
  }

  other = @via(first, second)
  if other == self { return none }
  sky = try other.source(sampled)
  prove if @first.oscillator > 0 and @second.oscillator > 0 {
    @is_stray(other.signal_from(sky.low), sampled)
      and @is_stray(other.signal_from(sky.high), sampled)
  }

  sky
}

// Whatever lands in `sampled` came from the sky frequency that this route says it did.
pub spec fn Route.is_only_way_into(self, sampled: Band) -> Bool {
  every signal: Signal {
    if arrives(signal, @feed, @first.oscillator, @second.oscillator)
        and is_within(signal.sampled, sampled) {
      signal.sky == @sky_frequency(signal.sampled)
    }
  }
}

// A signal from `sky` gets into `sampled` by a product that this route doesn't mean.
pub spec fn Route.strays_into(self, sky: Int, sampled: Band) -> Bool {
  any signal: Signal { signal.sky == sky and @is_stray(signal, sampled) }
}

pub spec fn Route.is_stray(self, signal: Signal, sampled: Band) -> Bool {
  arrives(signal, @feed, @first.oscillator, @second.oscillator)
    and is_within(signal.sampled, sampled)
    and (@first.input(signal.intermediate) != signal.sky
      or @second.input(signal.sampled) != signal.intermediate)
}

spec fn Route.signal_from(self, sky: Int) -> Signal {
  intermediate = @first.output(sky)
  Signal { sky, intermediate, sampled: @second.output(intermediate) }
}
