// The transmitters that are known to reach the dish, and where a tuning puts them.
import ./band { Band }
import ./tuning { Tuning }

// In order of frequency, as in README.md. `dbm` is the power at the feed, spread evenly over the
// band.
pub table Interferer | band: Band              | dbm: Int {
  fm_radio           | Band.in_mhz(88, 108)    | -85
  airband            | Band.in_mhz(118, 137)   | -95
  orbcomm            | Band.in_mhz(137, 138)   | -82
  vhf_tv             | Band.in_mhz(174, 238)   | -100
  uhf_tv             | Band.in_mhz(582, 590)   | -100
  lte_downlink       | Band.in_mhz(791, 821)   | -98
  gsm_uplink         | Band.in_mhz(880, 915)   | -100
  gsm_downlink       | Band.in_mhz(925, 960)   | -82
  aircraft_dme       | Band.in_mhz(962, 1213)  | -92
  secondary_radar    | Band.in_mhz(1029, 1031) | -95
  ads_b              | Band.in_mhz(1089, 1091) | -82
  gps_l5             | Band.in_mhz(1166, 1187) | -90
  gps_l2             | Band.in_mhz(1217, 1238) | -91
  glonass_l2         | Band.in_mhz(1242, 1249) | -94
  galileo_e6         | Band.in_mhz(1260, 1300) | -91
  inmarsat           | Band.in_mhz(1525, 1559) | -86
  gps_l1             | Band.in_mhz(1565, 1586) | -88
  glonass_l1         | Band.in_mhz(1598, 1606) | -92
  iridium            | Band.in_mhz(1616, 1627) | -78
  wifi               | Band.in_mhz(2400, 2484) | -100
  globalstar         | Band.in_mhz(2483, 2500) | -88
  airport_radar      | Band.in_mhz(2700, 2900) | -96
}

// One that only touches the band's edge puts no power in it.
pub fn Interferer.is_in(self, sky: Band) -> Bool { @band.overlap(sky).width() > 0 }

// The part of an interferer that's in a tuning's slice, and where that comes out.
pub data Landing { sky: Band, sampled: Band, first_channel: Int, last_channel: Int }

pub fn Interferer.landing(self, tuning: Tuning) -> Landing? {
  // There's a landing exactly when a hertz or more of it is in the slice, and it's for that part.
  spec band = tuning.slice.band()
  claim (result is not none) == (@band.low < band.high and band.low < @band.high)
  claim if result is some(found) {
    found.sky.low == max(@band.low, band.low)
      and found.sky.high == min(@band.high, band.high)
      and found.sampled == tuning.route.sampled_band(found.sky)
      and 0 <= found.first_channel <= found.last_channel < tuning.slice.channels
  }

  // Its channels are those that it has a hertz or more in.
  claim if result is some(found) {
    bottom = tuning.sampled_band().low
    width = tuning.slice.channel_width()
    every channel in 0..tuning.slice.channels {
      (found.first_channel <= channel <= found.last_channel)
        == (found.sampled.low < bottom + (channel + 1) * width
          and bottom + channel * width < found.sampled.high)
    }
  }

  if not @is_in(tuning.slice.band()) { return none }

  sky = @band.overlap(tuning.slice.band())
  sampled = tuning.route.sampled_band(sky)
  bottom = tuning.sampled_band().low
  width = tuning.slice.channel_width()
  Landing {
    sky,
    sampled,
    first_channel: (sampled.low - bottom) / width,
    last_channel: (sampled.high - bottom).ceil_div(width) - 1,
  }
}
