// Ranges of frequencies. Every frequency in this program is a whole number of hertz.

pub const khz = 1_000
pub const mhz = 1_000_000

// A frequency that a client may name. The limit of 1 THz is far above any feed.
pub type Hz = Int where 0 <= it <= 1_000_000 * mhz

// A move up the sky, or down it if it's negative.
pub type Offset = Int where -1_000_000 * mhz <= it <= 1_000_000 * mhz

// The frequencies from `low` to `high`, with both ends. It's empty if `low` is above `high`.
pub data Band { low: Int, high: Int }

pub Band is Shown {
  fn text(self) -> Text { "{@low}..{@high}" }
}

pub fn Band.in_mhz(low: Int, high: Int) -> Band { Band { low: low * mhz, high: high * mhz } }

pub fn Band.between(a: Int, b: Int) -> Band { Band { low: min(a, b), high: max(a, b) } }

pub fn Band.is_empty(self) -> Bool { @low > @high }

pub fn Band.overlap(self, other: Band) -> Band {
  Band { low: max(@low, other.low), high: min(@high, other.high) }
}

pub fn Band.covers(self, other: Band) -> Bool { @low <= other.low and other.high <= @high }

pub fn Band.middle(self) -> Int { (@low + @high) / 2 }

pub fn Band.width(self) -> Int {
  if @is_empty() { 0 } else { @high - @low }
}
