// How strong the signal is along the chain, and the gains that keep it in range.
import ./band { Band }
import ./hardware {
  Amplifier, Feed, Gain, feed_gain, first_filter, max_gain, mixer_loss, noise_dbm_per_hz,
  second_filter,
}
import ./interference { Interferer }
import ./mixer { Conversion, Mixer }
import ./route { Route }

// The room, in dB, that chosen gains leave for interference to flare up.
const headroom = 12

// The gain after each mixer.
pub data Gains { first: Gain, second: Gain }

pub const no_gain: Gains = Gains { first: 0, second: 0 }

// The total power that leaves each amplifier, in dBm, rounded up.
pub data Levels { first: Int, second: Int }

pub data Overload { amplifier: Amplifier, dbm: Int }

fn to_milliwatts(dbm: F64) -> F64 { F64(10).pow(dbm / 10.0) }

fn to_dbm(milliwatts: F64) -> F64 { 10.0 * milliwatts.log10() }

// The noise and interference that the feed picks up from a part of the sky.
fn milliwatts_in(sky: Band, interferers: [Interferer]) -> F64 {
  var total = to_milliwatts(noise_dbm_per_hz) * F64(sky.width())
  for interferer in interferers {
    if not interferer.is_in(sky) { continue }
    share = F64(interferer.band.overlap(sky).width()) / F64(interferer.band.width())
    total += to_milliwatts(F64(interferer.dbm)) * share
  }

  total
}

fn whole_dbm_in(bands: [Band], interferers: [Interferer]) -> Int {
  milliwatts = bands.sum(sky => milliwatts_in(sky, interferers))
  to_dbm(milliwatts).ceil().to_int() else panic("a tuning always lets some noise in")
}

// An amplifier carries all that its filter lets in, by any route, and not only the slice.
pub fn levels(route: Route, gains: Gains, interferers: [Interferer]) -> Levels {
  // The level that's printed is the one that the planner compares.
  claim result.first == first_level(route.feed, route.first.oscillator, interferers) + gains.first

  var past_second = List<Band>()
  for first in Conversion.all {
    for second in Conversion.all {
      if route.via(first, second).source(second_filter.reach) is some(sky) { past_second.push(sky) }
    }
  }

  Levels {
    first: first_level(route.feed, route.first.oscillator, interferers) + gains.first,
    second: whole_dbm_in(past_second, interferers) + gains.overall(),
  }
}

// The first amplifier's level at no gain, which no other setting affects.
pub fn first_level(feed: Feed, oscillator: Int, interferers: [Interferer]) -> Int {
  past_first = Conversion.all.map(
    conversion => Mixer { oscillator, conversion }.input_band(first_filter.reach)
      .overlap(feed.filter.reach)
  )
  whole_dbm_in(past_first, interferers) + feed_gain - mixer_loss
}

// From the feed to the sampler, in dB.
fn Gains.overall(self) -> Int { feed_gain - 2 * mixer_loss + @first + @second }

// The power at the sampler from a part of the tuned slice.
pub fn sampled_dbm(sky: Band, gains: Gains, interferers: [Interferer]) -> F64 {
  to_dbm(milliwatts_in(sky, interferers)) + F64(gains.overall())
}

// As much gain as the headroom allows, as early as possible, where it best outweighs later noise.
pub fn choose_gains(route: Route, interferers: [Interferer]) -> Gains {
  bare = levels(route, no_gain, interferers)
  first = most_gain(:first, bare.first)
  Gains { first, second: most_gain(:second, bare.second + first) }
}

fn most_gain(amplifier: Amplifier, input_dbm: Int) -> Gain {
  (amplifier.limit_dbm - headroom - input_dbm).clamp(0, max_gain)
}

// An overloaded stage would smear interference over channels that are reported as clean.
pub fn overload(route: Route, gains: Gains, interferers: [Interferer]) -> Overload? {
  Levels { first, second } = levels(route, gains, interferers)
  if first > Amplifier.first.limit_dbm { return Overload { amplifier: :first, dbm: first } }
  if second > Amplifier.second.limit_dbm { return Overload { amplifier: :second, dbm: second } }
  none
}
