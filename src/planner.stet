// Chooses a feed and oscillator settings for a slice. It only proposes: Tuning.new decides.
import ./band { Band, Hz }
import ./hardware { Feed, Oscillator, first_filter, second_filter }
import ./interference { Interferer }
import ./mixer { Conversion, Mixer }
import ./physics { Signal }
import ./power
import ./route { Route }
import ./slice { ChannelCount, Slice }
import ./tuning { Tuning, is_clean }

// Why no settings will do. `mirror` holds the one that the best centered settings would let
// through.
pub type Untunable = no_feed | too_wide | mirror(Band)

// What an astronomer asks for. Without a route, the planner chooses one.
pub data Request { center: Hz, width: Hz, channels: ChannelCount, route: Route? }

pub fn plan(request: Request, interferers: [Interferer]) -> Tuning {
  // The tuning is for exactly what was asked.
  claim if succeeds {
    result.slice.center == request.center
      and result.slice.width == request.width
      and result.slice.channels == request.channels
  }

  claim if succeeds and request.route is some(route) { result.route == route }

  // When it chooses, no clean setting is quieter, even among those that it doesn't try.
  claim if succeeds and request.route is none {
    every route: Route {
      if is_clean(result.slice, route) {
        power.first_level(result.route.feed, result.route.first.oscillator, interferers)
          <= power.first_level(route.feed, route.first.oscillator, interferers)
      }
    }
  }

  // A slice is only refused if the settings given aren't clean, or else if none at all are.
  claim if fails and Slice(request.center, request.width, request.channels) returns slice {
    if request.route is some(route) {
      not is_clean(slice, route)
    } else {
      every route: Route { not is_clean(slice, route) }
    }
  }

  slice = Slice(request.center, request.width, request.channels)
  if request.route is some(route) { Tuning(slice, route) } else { choose(slice, interferers) }
}

fn choose(slice: Slice, interferers: [Interferer]) -> Tuning {
  claim if succeeds { result.slice == slice }

  // It only gives up if no settings would do, including those that it doesn't try.
  claim if fails {
    every route: Route { not is_clean(slice, route) }
  }

  candidates = clean_tunings(slice)
  candidates.min_by(tuning => rank(tuning, interferers)) else panic("there is a clean tuning")
}

// The lowest is chosen.
fn rank(tuning: Tuning, interferers: [Interferer]) -> (Int, Int, Bool, Int, Int) {
  Route { feed, first, .. } = tuning.route
  (
    power.first_level(feed, first.oscillator, interferers),
    off_center(tuning.slice, first),
    first.flips(),
    Int(feed),
    first.oscillator,
  )
}

fn off_center(slice: Slice, first: Mixer) -> Int {
  (first.output(slice.center) - first_filter.pass.middle()).abs()
}

// A tuning for each feed and first mixer that can be clean. It fails if there are none.
fn clean_tunings(slice: Slice) -> List<Tuning> {
  claim if succeeds {
    not result.is_empty() and every tuning in result { tuning.slice == slice }
  }

  claim every route: Route {
    if is_clean(slice, route) {
      succeeds and has_first_stage(result, route.feed, route.first)
    }
  }

  feeds = Feed.all.filter(feed => feed.filter.pass.covers(slice.band()))
  if feeds.is_empty() { fail Untunable.no_feed }

  var tunings = List<Tuning>(), reason = Untunable.too_wide

  // This order doesn't affect the choice, which is `rank`'s. It decides which mirror a refusal
  // names, since that's the first to be found.
  firsts = first_mixers(slice).sorted_by(mixer => (off_center(slice, mixer), mixer.flips()))
  for at, first in firsts {
    invariant every tried in firsts[..at] {
      every feed in feeds { is_kept_if_clean(tunings, slice, feed, tried) }
    }

    for feed in feeds {
      tuning = Tuning(slice, Route { feed, first, second: second_mixer(slice, first) }) catch flaw {
        if flaw is :mirror(mirror) and reason is :too_wide { reason = :mirror(mirror) }
        continue
      }

      tunings.push(tuning)
    }
  }

  prove every route: Route {
    if is_clean(slice, route) { has_first_stage(tunings, route.feed, route.first) }
  } by {
    second_mixer_will_do(slice, route)
  }

  if tunings.is_empty() { fail reason }
  tunings
}

spec fn is_kept_if_clean(tunings: [Tuning], slice: Slice, feed: Feed, first: Mixer) -> Bool {
  not is_clean(slice, Route { feed, first, second: second_mixer(slice, first) })
    or has_first_stage(tunings, feed, first)
}

spec fn has_first_stage(tunings: [Tuning], feed: Feed, first: Mixer) -> Bool {
  any tuning in tunings { tuning.route.feed == feed and tuning.route.first == first }
}

// Every setting that puts the slice inside the first filter. Those that don't center it matter too,
// because moving off center can push a mirror out of the feed, or an interferer out of the filter.
fn first_mixers(slice: Slice) -> List<Mixer> {
  claim every mixer: Mixer {
    if fits_first_filter(slice, mixer) { result.has(mixer) }
  }

  lo1 = Oscillator.lo1
  var mixers = List<Mixer>()
  for at, conversion in Conversion.all {
    for oscillator in lo1.range.low..=lo1.range.high by lo1.step {
      invariant every done in Conversion.all[..at] {
        has_fitting(mixers, slice, done, lo1.range.high)
      }

      invariant has_fitting(mixers, slice, conversion, oscillator - lo1.step)

      mixer = Mixer { oscillator, conversion }
      if first_filter.pass.covers(mixer.output_band(slice.band())) { mixers.push(mixer) }
      prove oscillator % lo1.step == 0
    }
  }

  mixers
}

// Centering the slice in the second filter keeps this mixer's mirror outside the first filter,
// from either side, so there's nothing to search.
fn second_mixer(slice: Slice, first: Mixer) -> Mixer {
  ideal = first.output(slice.center) - second_filter.pass.middle()
  Mixer { oscillator: Oscillator.lo2.nearest_step(ideal), conversion: :low_side }
}

// If any second mixer would do, then so does the one that's tried.
proof fn second_mixer_will_do(slice: Slice, route: Route) {
  require is_clean(slice, route)
  claim is_clean(slice, Route { ..route, second: second_mixer(slice, route.first) })

  tried = Route { ..route, second: second_mixer(slice, route.first) }
  prove every signal: Signal {
    if tried.is_stray(signal, tried.sampled_band(slice.band())) { false }
  } by {
    // It came through the first mixer's wrong product, so it would spoil any second mixer.
    same = Signal { ..signal, sampled: route.second.output(signal.intermediate) }
    prove route.is_stray(same, route.sampled_band(slice.band()))
    prove route.strays_into(signal.sky, route.sampled_band(slice.band()))
  }
}

spec fn fits_first_filter(slice: Slice, mixer: Mixer) -> Bool {
  Oscillator.lo1.can_make(mixer.oscillator)
    and first_filter.pass.covers(mixer.output_band(slice.band()))
}

spec fn has_fitting(mixers: [Mixer], slice: Slice, conversion: Conversion, highest: Int) -> Bool {
  every mixer: Mixer {
    if mixer.conversion == conversion
        and mixer.oscillator <= highest
        and fits_first_filter(slice, mixer) {
      mixers.has(mixer)
    }
  }
}
