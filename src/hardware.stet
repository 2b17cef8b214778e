// The receiver's parts, and the figures for each.
import ./band { Band, khz, mhz }

// A band-pass filter. It's flat across `pass`, and stops everything outside `reach`. In the skirts
// between the two, a signal is too weak to observe but strong enough to spoil an observation.
pub data Filter { pass: Band, reach: Band }

fn filter_in_mhz(low: Int, high: Int, skirt: Int) -> Filter {
  Filter { pass: Band.in_mhz(low, high), reach: Band.in_mhz(low - skirt, high + skirt) }
}

// One feed is at the dish's focus at a time.
pub table Feed | filter: Filter {
  vhf          | filter_in_mhz(50, 250, skirt: 10)
  uhf          | filter_in_mhz(544, 1088, skirt: 30)
  l            | filter_in_mhz(856, 1712, skirt: 40)
  s            | filter_in_mhz(1750, 3500, skirt: 50)
}

// An oscillator makes any multiple of `step` that's in its range.
pub table Oscillator | range: Band            | step: Int | settling: Duration {
  lo1                | Band.in_mhz(100, 4000) | 10 * mhz  | 500ms
  lo2                | Band.in_mhz(250, 550)  | khz       | 200ms
}

pub fn Oscillator.can_make(self, frequency: Int) -> Bool {
  // Tuning's claims rely on this function, so it has one of its own.
  claim result
    == (frequency == frequency / @step * @step
      and frequency == frequency.clamp(@range.low, @range.high))

  @range.low <= frequency <= @range.high and frequency % @step == 0
}

pub fn Oscillator.nearest_step(self, frequency: Int) -> Int {
  (frequency + @step / 2).floor_div(@step) * @step
}

// It slews by a megahertz each millisecond, and then settles.
pub fn Oscillator.lock_time(self, from: Int, to: Int) -> Duration {
  (to - from).abs().ceil_div(mhz) * 1ms + @settling
}

// The filter after the first mixer, at the intermediate frequency.
pub const first_filter: Filter = filter_in_mhz(345, 455, skirt: 15)

// The filter between the second mixer and the sampler.
pub const second_filter: Filter = filter_in_mhz(16, 112, skirt: 12)

pub const sample_rate = 256 * mhz

// Nothing reaches the sampler that it would alias, so it makes no mirror of its own.
claim 0 < second_filter.reach.low and second_filter.reach.high < sample_rate / 2

// The noise of a system at 20 K.
pub const noise_dbm_per_hz = -185.6

// Gains and losses are in dB.
pub const feed_gain = 60
pub const mixer_loss = 7
pub const max_gain = 30

pub type Gain = Int where 0 <= it <= max_gain

// An adjustable amplifier follows each mixer's filter. `limit_dbm` is what the next part can take.
pub table Amplifier | drives: Str        | limit_dbm: Int {
  first             | "the second mixer" | -10
  second            | "the sampler"      | 0
}
