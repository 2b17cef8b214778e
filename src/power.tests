import ./band { mhz }
import ./helpers { milliwatts_above, report_in_mhz, route_in_mhz }
import ./interference { built_in }
import ./planner { Request }

const quiet: Route = route_in_mhz(:l, (1020, :low_side), (336, :low_side))

// By hand: 140 MHz of noise is -104.1 dBm at the feed, and the 122 MHz that's sampled is -104.7.
test "a quiet band gets nearly all of the first gain" {
  expect levels(quiet, Gains { first: 0, second: 0 }, built_in)
    == Levels { first: -51, second: -58 }
  expect choose_gains(quiet, built_in) == Gains { first: 29, second: 17 }
}

test "Iridium turns the gain down from outside the slice" {
  hydroxyl = route_in_mhz(:l, (2070, :high_side), (339, :low_side))
  expect choose_gains(hydroxyl, built_in).first == 2
}

test "the levels count every product that a swept tone gets through by" {
  feed = each(Feed.all)
  lo2 = each(250, 336, 400, 464, 550)
  reach = feed.filter.reach
  var compared = 0
  for lo1 in 100..=4000 by 50 {
    var past_first = 0.0, past_second = 0.0
    for low in reach.low / mhz..reach.high / mhz {
      sky = F64(low) + 0.5
      for intermediate in [sky + F64(lo1), (sky - F64(lo1)).abs()] {
        if not (330.0 < intermediate < 470.0) { continue }
        past_first += milliwatts_above(low)
        if 4.0 < (intermediate - F64(lo2)).abs() < 124.0 { past_second += milliwatts_above(low) }
      }
    }

    // No tuning has such settings, since nothing gets through them.
    if past_second == 0.0 { continue }

    found = levels(
      route_in_mhz(feed, (lo1, :low_side), (lo2, :low_side)),
      Gains { first: 3, second: 5 },
      built_in,
    )
    expect F64(found.first) == (10.0 * past_first.log10()).ceil() + 56.0
    expect F64(found.second) == (10.0 * past_second.log10()).ceil() + 54.0
    compared += 1
  }

  expect compared > 0
}

test "each stage may reach its limit, and no more" {
  expect overload(quiet, Gains { first: 30, second: 28 }, built_in) is none
  expect overload(quiet, Gains { first: 30, second: 29 }, built_in)
    == Overload { amplifier: :second, dbm: 1 }

  loud = route_in_mhz(:l, (2070, :high_side), (339, :low_side))
  expect overload(loud, Gains { first: 14, second: 0 }, built_in) is none
  expect overload(loud, Gains { first: 15, second: 0 }, built_in)
    == Overload { amplifier: :first, dbm: -9 }
}

test "chosen gains leave the headroom all across the sky" {
  var tuned = 0
  for center in 51 * mhz..3500 * mhz by mhz {
    tuning = planner.plan(
      Request { center, width: 2 * mhz, channels: 1, route: none },
      built_in,
    ) catch _ {
      continue
    }

    gains = choose_gains(tuning.route, built_in)
    found = levels(tuning.route, gains, built_in)
    expect found.first == -22 or (found.first < -22 and gains.first == max_gain)

    // An interferer that only the second filter stops can cost more gain than is left to add.
    expect found.second == -12 or (found.second < -12 and gains.second == max_gain)
    tuned += 1
  }

  expect tuned > 3000
}

// So until something is reported, there are safe gains for any route that a client gives.
test "the whole sky by all nine routes overloads nothing at no gain" {
  everything = whole_dbm_in([Band.in_mhz(0, 4000); 9], built_in)
  expect everything + feed_gain - mixer_loss <= Amplifier.first.limit_dbm
  expect everything + Gains { first: 0, second: 0 }.overall() <= Amplifier.second.limit_dbm
}

// So the quietest setting is only overloaded if they all are, and a tuning starts within the
// limits.
test "if the first stage can take a report at no gain, the chosen gains overload neither" {
  feed = each(Feed.all)
  lo2 = each(250, 336, 400, 464, 550)
  for lo1 in 100..=4000 by 50 {
    for conversion in Conversion.all {
      route = route_in_mhz(
        feed,
        (lo1, conversion),
        (lo2, if lo2 <= 400 { :low_side } else { :high_side }),
      )
      sky = route.source(second_filter.reach) else continue
      for dbm in -150..=-30 {
        interferers = built_in + [report_in_mhz(sky.low / mhz, sky.low / mhz + 1, dbm)]
        can_take = levels(route, no_gain, interferers).first <= -10
        for gains in [no_gain, choose_gains(route, interferers)] {
          expect (overload(route, gains, interferers) is none) == can_take
        }
      }
    }
  }
}
