// What the hardware does to a signal, for the claims to judge a tuning by. It knows nothing of
// which product was wanted, and it mustn't share the tuner's arithmetic, or one slip could change
// both.
import ./band { Band }
import ./hardware { Feed, first_filter, second_filter }

// One signal's frequency on the sky, after the first mixer, and after the second.
pub data Signal { sky: Int, intermediate: Int, sampled: Int }

pub spec fn is_within(frequency: Int, band: Band) -> Bool { band.low <= frequency <= band.high }

// A mixer always makes both the sum and the difference.
spec fn mixes(input: Int, oscillator: Int, output: Int) -> Bool {
  output == input + oscillator or output == max(input, oscillator) - min(input, oscillator)
}

// Whether any of the signal gets to the sampler, if only by a filter's skirt.
pub spec fn arrives(signal: Signal, feed: Feed, first: Int, second: Int) -> Bool {
  is_within(signal.sky, feed.filter.reach)
    and mixes(signal.sky, first, signal.intermediate)
    and is_within(signal.intermediate, first_filter.reach)
    and mixes(signal.intermediate, second, signal.sampled)
    and is_within(signal.sampled, second_filter.reach)
}
