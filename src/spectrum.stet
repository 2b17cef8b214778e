// What comes out of each channel.
import ./band { Band }
import ./interference { Interferer }
import ./power { Gains }
import ./tuning { Tuning }

// `sky` is the frequency at the channel's center, and `dbm` is its power at the sampler.
pub data Channel { sky: Int, dbm: F64, interferers: List<Interferer> }

pub fn measure(tuning: Tuning, gains: Gains, channel: Int) -> Channel {
  require 0 <= channel < tuning.slice.channels
  claim result.sky == tuning.sky_center(channel)

  // It names the interferers that have a hertz or more in the channel, and no others.
  claim every interferer: Interferer {
    result.interferers.has(interferer)
      == (2 * (interferer.band.low - result.sky) < tuning.slice.channel_width()
        and 2 * (result.sky - interferer.band.high) < tuning.slice.channel_width())
  }

  sky = tuning.sky_center(channel)
  half_width = tuning.slice.channel_width() / 2
  covered = Band { low: sky - half_width, high: sky + half_width }
  Channel {
    sky,
    dbm: power.sampled_dbm(covered, gains),
    interferers: Interferer.all.filter(interferer => interferer.is_in(covered)),
  }
}
