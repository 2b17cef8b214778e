// The transmitters that are known to reach the dish, and where a tuning puts them.
import ./band { Band }
import ./tuning { Tuning }

pub type Origin = built_in | reported

// `dbm` is the power at the feed, spread evenly over the band.
pub data Interferer { name: Text, band: Band, dbm: Int, origin: Origin } where band.low < band.high

// In order of frequency, as in README.md.
pub const built_in: List<Interferer> = [
  built_in_mhz("fm_radio", 88, 108, dbm: -85),
  built_in_mhz("airband", 118, 137, dbm: -95),
  built_in_mhz("orbcomm", 137, 138, dbm: -82),
  built_in_mhz("vhf_tv", 174, 238, dbm: -100),
  built_in_mhz("uhf_tv", 582, 590, dbm: -100),
  built_in_mhz("lte_downlink", 791, 821, dbm: -98),
  built_in_mhz("gsm_uplink", 880, 915, dbm: -100),
  built_in_mhz("gsm_downlink", 925, 960, dbm: -82),
  built_in_mhz("aircraft_dme", 962, 1213, dbm: -92),
  built_in_mhz("secondary_radar", 1029, 1031, dbm: -95),
  built_in_mhz("ads_b", 1089, 1091, dbm: -82),
  built_in_mhz("gps_l5", 1166, 1187, dbm: -90),
  built_in_mhz("gps_l2", 1217, 1238, dbm: -91),
  built_in_mhz("glonass_l2", 1242, 1249, dbm: -94),
  built_in_mhz("galileo_e6", 1260, 1300, dbm: -91),
  built_in_mhz("inmarsat", 1525, 1559, dbm: -86),
  built_in_mhz("gps_l1", 1565, 1586, dbm: -88),
  built_in_mhz("glonass_l1", 1598, 1606, dbm: -92),
  built_in_mhz("iridium", 1616, 1627, dbm: -78),
  built_in_mhz("wifi", 2400, 2484, dbm: -100),
  built_in_mhz("globalstar", 2483, 2500, dbm: -88),
  built_in_mhz("airport_radar", 2700, 2900, dbm: -96),
]

fn built_in_mhz(name: Str, low: Int, high: Int, dbm: Int) -> Interferer {
  Interferer { name, band: Band.in_mhz(low, high), dbm, origin: :built_in }
}

// One that only touches the band's edge puts no power in it.
pub fn Interferer.is_in(self, sky: Band) -> Bool { @band.overlap(sky).width() > 0 }

// The part of an interferer that's in a tuning's slice, and where that comes out.
pub data Landing { sky: Band, sampled: Band, first_channel: Int, last_channel: Int }

pub fn Interferer.landing(self, tuning: Tuning) -> Landing? {
  // There's a landing exactly when a hertz or more of it is in the slice, and it's for that part.
  spec band = tuning.slice.band()
  claim (result is not none) == (@band.low < band.high and band.low < @band.high)
  claim if result is some(found) {
    found.sky.low == max(@band.low, band.low)
      and found.sky.high == min(@band.high, band.high)
      and found.sampled == tuning.route.sampled_band(found.sky)
      and 0 <= found.first_channel <= found.last_channel < tuning.slice.channels
  }

  // Its channels are those that it has a hertz or more in.
  claim if result is some(found) {
    bottom = tuning.sampled_band().low
    width = tuning.slice.channel_width()
    every channel in 0..tuning.slice.channels {
      (found.first_channel <= channel <= found.last_channel)
        == (found.sampled.low < bottom + (channel + 1) * width
          and bottom + channel * width < found.sampled.high)
    }
  }

  if not @is_in(tuning.slice.band()) { return none }

  sky = @band.overlap(tuning.slice.band())
  sampled = tuning.route.sampled_band(sky)
  bottom = tuning.sampled_band().low
  width = tuning.slice.channel_width()
  Landing {
    sky,
    sampled,
    first_channel: (sampled.low - bottom) / width,
    last_channel: (sampled.high - bottom).ceil_div(width) - 1,
  }
}
