// Chooses a feed and oscillator settings for a slice. It only proposes: Tuning.new decides.
import ./band { Band, Hz }
import ./hardware { Feed, Oscillator, first_filter, second_filter }
import ./mixer { Conversion, Mixer }
import ./route { Route }
import ./slice { ChannelCount, Slice }
import ./tuning { Tuning, is_clean }

// Why no settings will do. `mirror` holds the one that the preferred settings would let through.
pub type Untunable = no_feed | too_wide | mirror(Band)

// What an astronomer asks for. Without a route, the planner chooses one.
pub data Request { center: Hz, width: Hz, channels: ChannelCount, route: Route? }

pub fn plan(request: Request) -> Tuning {
  // The tuning is for exactly what was asked.
  claim if succeeds {
    result.slice.center == request.center
      and result.slice.width == request.width
      and result.slice.channels == request.channels
  }

  claim if succeeds and request.route is some(route) { result.route == route }

  // Clean settings that a client gives are never refused.
  claim if request.route is some(route)
      and Slice(request.center, request.width, request.channels) returns slice
      and is_clean(slice, route) {
    succeeds
  }

  slice = Slice(request.center, request.width, request.channels)
  if request.route is some(route) { Tuning(slice, route) } else { choose(slice) }
}

fn choose(slice: Slice) -> Tuning {
  claim if succeeds { result.slice == slice }

  feeds = Feed.all.filter(feed => feed.filter.pass.covers(slice.band()))
  if feeds.is_empty() { fail Untunable.no_feed }

  var reason = Untunable.too_wide
  for first in first_mixers(slice) {
    for feed in feeds {
      return Tuning(slice, Route { feed, first, second: second_mixer(slice, first) }) catch flaw {
        if flaw is :mirror(mirror) and reason is :too_wide { reason = :mirror(mirror) }
        continue
      }
    }
  }

  fail reason
}

// Every setting that puts the slice inside the first filter, with the best centered first. The
// others matter because moving off center can push a mirror out of the feed.
fn first_mixers(slice: Slice) -> List<Mixer> {
  lo1 = Oscillator.lo1
  var mixers = List<Mixer>()
  for conversion in Conversion.all {
    for oscillator in lo1.range.low..=lo1.range.high by lo1.step {
      mixer = Mixer { oscillator, conversion }
      if first_filter.pass.covers(mixer.output_band(slice.band())) { mixers.push(mixer) }
    }
  }

  middle = first_filter.pass.middle()
  mixers.sorted_by(mixer => ((mixer.output(slice.center) - middle).abs(), mixer.flips()))
}

// Centering the slice in the second filter keeps this mixer's mirror outside the first filter,
// from either side, so there's nothing to search.
fn second_mixer(slice: Slice, first: Mixer) -> Mixer {
  ideal = first.output(slice.center) - second_filter.pass.middle()
  Mixer { oscillator: Oscillator.lo2.nearest_step(ideal), conversion: :low_side }
}
