// What comes out of each channel.
import ./band { Band }
import ./interference { Interferer }
import ./physics { Signal, arrives, is_within }
import ./power { Gains }
import ./tuning { Tuning }

// `sky` is the frequency at the channel's center, and `dbm` is its power at the sampler.
pub data Channel { sky: Int, dbm: F64, interferers: List<Interferer> }

pub fn measure(tuning: Tuning, gains: Gains, interferers: [Interferer], channel: Int) -> Channel {
  require 0 <= channel < tuning.slice.channels
  claim result.sky == tuning.sky_center(channel)

  // It names the listed interferers that have a hertz or more in the channel, and no others.
  claim every interferer: Interferer {
    result.interferers.has(interferer)
      == (interferers.has(interferer)
        and 2 * (interferer.band.low - result.sky) < tuning.slice.channel_width()
        and 2 * (result.sky - interferer.band.high) < tuning.slice.channel_width())
  }

  sky = tuning.sky_center(channel)
  half_width = tuning.slice.channel_width() / 2
  covered = Band { low: sky - half_width, high: sky + half_width }
  Channel {
    sky,
    dbm: power.sampled_dbm(covered, gains, interferers),
    interferers: interferers.filter(interferer => interferer.is_in(covered)),
  }
}

// The `rfi` lines of `plan`, `tune`, `shift`, `gain` and `status` name the same channels as the
// spectrum does.
pub proof fn landings_match(
  tuning: Tuning,
  gains: Gains,
  interferers: [Interferer],
  interferer: Interferer,
  channel: Int,
) {
  require interferers.has(interferer)
  require 0 <= channel < tuning.slice.channels
  claim measure(tuning, gains, interferers, channel).interferers.has(interferer)
    == (interferer.landing(tuning) is some(landing)
      and landing.first_channel <= channel <= landing.last_channel)

  width = tuning.slice.channel_width()
  band = tuning.slice.band()
  center = tuning.sky_center(channel)
  below = channel * width
  prove 0 <= below and below + width <= band.high - band.low

  // Channels count from the top of the sky if the band is flipped, and otherwise from the bottom.
  prove if tuning.route.is_flipped() {
    2 * (band.high - center) == 2 * below + width
  } else {
    2 * (center - band.low) == 2 * below + width
  }

  if interferer.landing(tuning) is some(landing) {
    bottom = tuning.sampled_band().low
    prove (landing.first_channel <= channel <= landing.last_channel)
      == (landing.sampled.low - bottom < below + width and below < landing.sampled.high - bottom)
  }
}

// However an interferer's signal gets through the hardware, the channel that it ends up in names
// it.
pub proof fn no_interference_is_hidden(
  tuning: Tuning,
  gains: Gains,
  interferers: [Interferer],
  interferer: Interferer,
  channel: Int,
  signal: Signal,
) {
  require 0 <= channel < tuning.slice.channels
  require interferers.has(interferer) and is_within(signal.sky, interferer.band)
  require arrives(
    signal, tuning.route.feed, tuning.route.first.oscillator, tuning.route.second.oscillator,
  )
  require 0
    < signal.sampled - tuning.sampled_band().low - channel * tuning.slice.channel_width()
    < tuning.slice.channel_width()
  claim measure(tuning, gains, interferers, channel).interferers.has(interferer)
}
