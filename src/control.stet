// Carries out one command on the receiver, at one instant. The claims compare the receiver before
// and after, so they hold whatever a command calls.
part secrecy

import ./command { Command }
import ./lock { is_timed_right }
import ./planner { Untunable }
import ./power { no_gain }
import ./receiver { Receiver, Refusal }
import ./reply
import ./slice { Uneven }
import ./survey { ReportRefusal }
import ./tuning { Flaw }

// `new_key` is the recording's key, if the command starts one.
pub fn run(edit receiver: Receiver, request: Command, new_key: Str, now: MonotonicTime) -> Text {
  spec before = old receiver
  spec running = before.recording_at(now)
  spec listed = before.survey.interferers

  // Nothing is retuned during a recording.
  claim if running is not none { receiver.setup == before.setup }

  // Only a `tune`, `shift` or `gain` that succeeds changes the settings. It takes the next number.
  claim if succeeds and request is :tune(_) | :shift(_, _) | :gain(_, _) {
    receiver.setup?.number == before.next_number()
  } else {
    receiver.setup == before.setup
  }

  // A command that names a setup is refused, and so changes nothing, unless that one is in force.
  claim if request.named_setup() is some(number) and before.setup?.number != number { fails }

  claim receiver.warm_at == before.warm_at

  // Only a `record` or a `stop` that succeeds starts a recording, or ends one before its time.
  claim if fails or request is not (:record(_, _) | :stop(_)) {
    receiver.recording_at(now) == running
  }

  // Only an `rfi add` or an `rfi remove` that succeeds changes the list of interferers.
  claim if fails or request is not (:rfi_add(_) | :rfi_remove(_)) {
    receiver.survey == before.survey
  }

  // An overload spoils the recording that's under way, and nothing else does. The mark stays until
  // there's a new setup or a new recording.
  spec starts_afresh = request is :tune(_) | :shift(_, _) | :gain(_, _) | :record(_, _)
  claim receiver.is_spoiled
    == if succeeds and starts_afresh {
      false
    } else {
      before.is_spoiled or (running is not none and receiver.is_overloaded())
    }

  // When each command is refused. A recording whose time is up stands in nobody's way.
  claim succeeds == match request {
    :feeds | :status | :rfi_list => true
    :plan(wanted) =>
      planner.plan(wanted, listed) returns tuning and before.can_take(tuning, no_gain)
    :tune(wanted) => running is none
      and planner.plan(wanted, listed) returns tuning
      and before.can_take(tuning, no_gain)
    :shift(offset, from) => running is none
      and before.setup is some(setup)
      and (from is none or from == setup.number)
      and setup.tuning.shifted(offset) returns tuning
      and before.can_take(tuning, setup.gains)
    :gain(wanted, from) => running is none
      and before.setup is some(setup)
      and (from is none or from == setup.number)
      and before.can_take(setup.tuning, wanted else power.choose_gains(setup.tuning.route, listed))
    :wait => before.settled_setup(now) succeeds
    :spectrum =>
      before.settled_setup(now) returns setup and before.can_take(setup.tuning, setup.gains)
    :record(number, _) => running is none
      and before.settled_setup(now) returns setup
      and setup.number == number
      and before.can_take(setup.tuning, setup.gains)
    :stop(key) => running?.key == key
    :rfi_add(report) => before.survey.can_add(report.name)
    :rfi_remove(name) => before.survey.has_report(name)
  }

  // The state in a refusal is the one that `status` would give.
  claim if fails Refusal.not_now(state) { state == receiver.state(now) }

  // What each command does, and its reply.
  claim if succeeds {
    match request {
      :feeds => true
      :plan(wanted) => result == reply.plan(planner.plan(wanted, listed), listed)
      :tune(wanted) => receiver.setup is some(setup)
        and setup.tuning == planner.plan(wanted, listed)
        and setup.gains == power.choose_gains(setup.tuning.route, listed)
        and is_timed_right(setup.first, before.setup?.first, max(now, before.warm_at))
        and is_timed_right(setup.second, before.setup?.second, max(now, before.warm_at))
        and result == reply.status(receiver, now)
      :shift(offset, _) => receiver.setup is some(setup)
        and before.setup is some(was)
        and setup.tuning == was.tuning.shifted(offset)
        and setup.tuning.is_shift_of(was.tuning, offset)
        and setup.gains == was.gains
        and setup.first == was.first
        and is_timed_right(setup.second, was.second, max(now, before.warm_at))
        and result == reply.status(receiver, now)
      :gain(wanted, _) => receiver.setup is some(setup)
        and before.setup is some(was)
        and setup.gains == (wanted else power.choose_gains(was.tuning.route, listed))
        and setup.tuning == was.tuning
        and setup.first == was.first
        and setup.second == was.second
        and result == reply.status(receiver, now)
      :status => result == reply.status(receiver, now)
      :wait => receiver.setup is some(setup) and result == reply.settled(setup)
      :spectrum => receiver.setup is some(setup) and result == reply.channels(setup, listed)
      :record(_, seconds) => receiver.has_key(new_key)
        and every time: MonotonicTime {
          (receiver.recording_at(time) is not none) == (time < now + seconds * 1s)
        }
        and result == reply.recording(new_key)
      :stop(_) => receiver.recording_at(now) is none
        and result == if before.is_spoiled { "ok spoiled=true\n" } else { "ok\n" }
      :rfi_add(report) => receiver.survey.is_with(before.survey, report)
      :rfi_remove(name) => receiver.survey.is_without(before.survey, name)
      :rfi_list => result == reply.rfi_list(listed)
    }
  }

  receiver.expire(now)
  match request {
    :feeds => reply.feeds()
    :plan(wanted) => {
      tuning = planner.plan(wanted, receiver.survey.interferers)
      receiver.refuse_overload(tuning, no_gain)
      reply.plan(tuning, receiver.survey.interferers)
    }
    :tune(wanted) => {
      receiver.tune(planner.plan(wanted, receiver.survey.interferers), now)
      reply.status(receiver, now)
    }
    :shift(offset, from) => {
      receiver.shift(offset, from, now)
      reply.status(receiver, now)
    }
    :gain(wanted, from) => {
      receiver.set_gains(wanted, from, now)
      reply.status(receiver, now)
    }
    :status => reply.status(receiver, now)
    :wait => reply.settled(receiver.settled_setup(now))
    :spectrum => reply.channels(receiver.trusted_setup(now), receiver.survey.interferers)
    :record(setup, seconds) => {
      receiver.record(setup, seconds, new_key, now)
      reply.recording(new_key)
    }
    :stop(key) => {
      receiver.stop(key, now)
      reply.stopped(receiver)
    }
    :rfi_add(report) => {
      receiver.add_report(report)
      reply.done
    }
    :rfi_remove(name) => {
      receiver.remove_report(name)
      reply.done
    }
    :rfi_list => reply.rfi_list(receiver.survey.interferers)
  }
}
