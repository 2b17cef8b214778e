// Words the replies. Each is any number of lines of data, and then a line that begins with `ok` or
// `error`. A function whose name ends in `_spec` never runs. It says what its namesake has to give,
// and is written apart from it so that one slip can't change both.
import ./band { Band }
import ./command { BadLine }
import ./hardware { Feed, first_filter, second_filter }
import ./interference { Interferer }
import ./planner { Untunable }
import ./power { Overload }
import ./receiver { Receiver, Refusal, Setup, State }
import ./route { Route }
import ./slice { Uneven }
import ./spectrum { Channel }
import ./survey { ReportRefusal }
import ./tuning { Flaw, Tuning }

pub fn error(code: Str, explanation: Str) -> Text { "error {code}: {explanation}\n" }

pub fn bad_line(problem: BadLine) -> Text {
  match problem {
    :unknown_command => error("unknown_command", "closing the connection")
    :usage(usage) => error("usage", usage)
  }
}

pub fn uneven(problem: Uneven) -> Text {
  Uneven { narrower, wider } = problem
  widths = if narrower is some(width) { "{width} or {wider}" } else { "{wider}" }
  error("uneven", "a channel must be an even number of hertz wide, so try a width of {widths}")
}

pub fn untunable(reason: Untunable) -> Text {
  match reason {
    :no_feed => error("no_feed", "no feed covers all of that band")
    :too_wide => error("too_wide", "no setting fits that band into {second_filter.pass}")
    :mirror(sky) => mirror(sky)
  }
}

pub fn flawed(flaw: Flaw) -> Text {
  match flaw {
    :unreachable(lo) => error("oscillator", "{lo.name} makes {lo.range} in steps of {lo.step}")
    :outside_feed => error("no_feed", "that feed doesn't cover all of that band")
    :outside_first_filter(band) => error("filter", "if1={band} isn't within {first_filter.pass}")
    :outside_second_filter(band) => error("filter", "if2={band} isn't within {second_filter.pass}")
    :mirror(sky) => mirror(sky)
  }
}

fn mirror(sky: Band) -> Text {
  error("mirror", "the sky at {sky} would land in the channels too")
}

pub fn refused(refusal: Refusal) -> Text {
  match refusal {
    :not_now(state) => error("not_now", state_fields(state))
    :setup_changed(current) => error("setup_changed", "the receiver now has setup={current}")
    :wrong_key => error("wrong_key", "that isn't this recording's key")
    :overload(Overload { amplifier, dbm }) => error(
      "overload",
      "{amplifier.drives} would get {dbm} dBm, and can take {amplifier.limit_dbm}",
    )
  }
}

pub const closed_during_wait: Text =
  error("not_now", "you closed the connection, or its sending half, during a wait")

pub fn report_refused(refusal: ReportRefusal) -> Text { error(refusal.name, refusal.explanation) }

pub fn feeds() -> Text { Feed.all.map(feed_line).join("") + done }

fn feed_line(feed: Feed) -> Text {
  "feed {feed.name} pass={feed.filter.pass} reach={feed.filter.reach}\n"
}

pub fn rfi_list(interferers: [Interferer]) -> Text {
  interferers.map(interferer_line).join("") + done
}

fn interferer_line(interferer: Interferer) -> Text {
  Interferer { name, band, dbm, origin } = interferer
  "interferer {name} sky={band} dbm={dbm} origin={origin.name}\n"
}

pub fn plan(tuning: Tuning, interferers: [Interferer]) -> Text {
  claim result == settings_lines(tuning) + landing_lines_spec(tuning, interferers) + "ok\n"

  settings_lines(tuning) + landing_lines(tuning, interferers) + done
}

pub fn status(receiver: Receiver, now: MonotonicTime) -> Text {
  claim if receiver.setup is some(setup) {
    result
      == settings_lines(setup.tuning)
        + gain_line(setup, receiver.survey.interferers)
        + landing_lines_spec(setup.tuning, receiver.survey.interferers)
        + "ok setup={setup.number} {state_fields(receiver.state(now))}"
        + (if receiver.is_spoiled { " spoiled=true" } else { "" })
        + if receiver.can_take(setup.tuning, setup.gains) { "\n" } else { " overloaded=true\n" }
  } else {
    result == "ok {state_fields(receiver.state(now))}\n"
  }

  state = state_fields(receiver.state(now))
  setup = receiver.setup else return "ok {state}\n"
  warning = if receiver.overload() is none { "" } else { " overloaded=true" }
  settings_lines(setup.tuning)
    + gain_line(setup, receiver.survey.interferers)
    + landing_lines(setup.tuning, receiver.survey.interferers)
    + "ok setup={setup.number} {state}{spoiled_field(receiver)}{warning}\n"
}

pub fn settled(setup: Setup) -> Text { "ok setup={setup.number}\n" }

pub fn recording(key: Str) -> Text { "ok key={key}\n" }

pub fn stopped(receiver: Receiver) -> Text { "ok{spoiled_field(receiver)}\n" }

fn spoiled_field(receiver: Receiver) -> Text {
  if receiver.is_spoiled { " spoiled=true" } else { "" }
}

pub const done: Text = "ok\n"

fn state_fields(state: State) -> Text {
  match state {
    :warming(left) => "state=warming {time_left(left)}"
    :untuned => "state=untuned"
    :locking(left) => "state=locking {time_left(left)}"
    :ready => "state=ready"
    :recording(left) => "state=recording {time_left(left)}"
  }
}

// This rounds up, so that a client which sleeps that long isn't early.
fn time_left(left: Duration) -> Text { "ms_left={left.round_up(1ms).ms()}" }

fn settings_lines(tuning: Tuning) -> Text {
  slice = tuning.slice
  route = tuning.route
  Route { feed, first, second } = route
  intermediate = first.output_band(slice.band())
  """
    band sky={slice.band()} feed={feed.name}
    stage1 lo1={first.oscillator} mix1={first.conversion.name} if1={intermediate}
    stage2 lo2={second.oscillator} mix2={second.conversion.name} if2={tuning.sampled_band()}
    output channels={slice.channels} width={slice.channel_width()} flipped={route.is_flipped()}

    """
}

fn gain_line(setup: Setup, interferers: [Interferer]) -> Text {
  gains = setup.gains
  levels = power.levels(setup.tuning.route, gains, interferers)
  "gain db1={gains.first} db2={gains.second} if1_dbm={levels.first} if2_dbm={levels.second}\n"
}

fn landing_lines(tuning: Tuning, interferers: [Interferer]) -> Text {
  claim result == landing_lines_spec(tuning, interferers)

  var lines = ""
  for at, interferer in interferers {
    invariant lines == interferers[..at].flat_map(earlier => landing_line_spec(earlier, tuning))

    landing = interferer.landing(tuning) else continue
    channels = "{landing.first_channel}..{landing.last_channel}"
    lines += "rfi {interferer.name} sky={landing.sky} if2={landing.sampled} channels={channels}\n"
  }

  lines
}

// A line for each interferer that has a landing, and for no other.
spec fn landing_lines_spec(tuning: Tuning, interferers: [Interferer]) -> [u8] {
  interferers.flat_map(interferer => landing_line_spec(interferer, tuning))
}

spec fn landing_line_spec(interferer: Interferer, tuning: Tuning) -> [u8] {
  landing = interferer.landing(tuning) else return []
  "rfi {interferer.name} sky={landing.sky} if2={landing.sampled} channels={landing.first_channel}..{landing.last_channel}\n"
}

pub fn channels(setup: Setup, interferers: [Interferer]) -> Text {
  claim result
    == channel_lines_spec(setup, interferers, setup.tuning.slice.channels) + settled(setup)

  channel_lines(setup, interferers) + settled(setup)
}

fn channel_lines(setup: Setup, interferers: [Interferer]) -> Text {
  claim result == channel_lines_spec(setup, interferers, setup.tuning.slice.channels)

  var lines = ""
  for number in 0..setup.tuning.slice.channels {
    invariant lines == channel_lines_spec(setup, interferers, number)

    channel = spectrum.measure(setup.tuning, setup.gains, interferers, number)
    names = channel.interferers.map(interferer => interferer.name)
    rfi = if names.is_empty() { "none" } else { names.join(",") }
    lines += "channel {number} sky={channel.sky} dbm={channel.dbm.to_fixed(1)} rfi={rfi}\n"
  }

  lines
}

// A line for each of the first `count` channels, in order.
spec fn channel_lines_spec(setup: Setup, interferers: [Interferer], count: Int) -> [u8] {
  require 0 <= count <= setup.tuning.slice.channels

  range_list(0, count).flat_map(
    number => channel_line_spec(
      number,
      spectrum.measure(setup.tuning, setup.gains, interferers, number),
    )
  )
}

spec fn channel_line_spec(number: Int, channel: Channel) -> [u8] {
  names = channel.interferers.map(interferer => interferer.name)
  "channel {number} sky={channel.sky} dbm={channel.dbm.to_fixed(1)} rfi=".bytes
    + (if names.is_empty() { "none".bytes } else { names.join(",").bytes })
    + "\n"
}
