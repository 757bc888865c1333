// Why the temperatures that are chosen for ejecting and loading make the shortest setup.
part of setup

proof fn no_stop_saves_time(instrument: Instrument, now: Celsius, next: Celsius) {
  claim every stop: Celsius {
    settling = if stop == now or stop == next { 0 } else { instrument.settle_minutes }
    waits_via(instrument, now, stop, next) >= temperature_wait(instrument, now, next) + settling
  }
}

// Stopping at `short` loses nothing to rounding, and no stop past it is quicker than `nearest`.
proof fn rounding_on_the_way(
  instrument: Instrument,
  exit: Range,
  now: Celsius,
  next: Celsius,
  nearest: Celsius,
  short: Celsius,
) {
  require not is_within(now, exit) and not is_within(next, exit)
  require nearest == next.clamp(exit.low, exit.high)
  require short
    == now + (nearest - now) / instrument.degrees_per_minute * instrument.degrees_per_minute
  claim if is_within(short, exit) and short != nearest {
    waits_via(instrument, now, short, next)
      == temperature_wait(instrument, now, next) + instrument.settle_minutes
  }

  claim every stop: Celsius {
    is_past =
      not is_within(short, exit) or short == nearest or (stop - next).abs() < (short - next).abs()
    if is_within(stop, exit) and is_past {
      waits_via(instrument, now, stop, next) >= waits_via(instrument, now, nearest, next)
    }
  }
}

// Whether loading at `chosen` is quicker than at `other`, or as quick and wins the tie.
spec fn is_as_good(
  instrument: Instrument,
  exit: Range,
  now: Celsius,
  target: Celsius,
  chosen: Celsius,
  other: Celsius,
) -> Bool {
  ours = exchange_waits(instrument, exit, now, chosen, target)
  theirs = exchange_waits(instrument, exit, now, other, target)
  ours < theirs or (ours == theirs and wins_tie(chosen, other, now, target))
}

// Whether the setup is no shorter than ours for its loading temperature, and in a tie, ejects no
// nearer.
spec fn is_no_better(
  instrument: Instrument,
  exit: Range,
  now: Celsius,
  target: Celsius,
  other: Setup,
  load: Loading,
) -> Bool {
  ours = exchange_waits(instrument, exit, now, load.temperature, target)
  theirs = setup_minutes(other) - load.minutes - other.tuning
  emptied_at = ejecting_temperature(instrument, exit, now, load.temperature)
  ours <= theirs
    and if ours == theirs and other.ejecting is some(eject) {
      (emptied_at - load.temperature).abs() <= (eject.temperature - load.temperature).abs()
    }
}

proof fn no_better_exchange(
  instrument: Instrument,
  probe: Probe,
  position: Size,
  experiment: Experiment,
  exit: Range,
  other: Setup,
) {
  require some(exit)
    == if probe.sample is some(inside) {
      lift_range(instrument, inside.allowed)
    } else {
      some(any_temperature)
    }

  claim if is_setup_from(instrument, probe, position, experiment, other)
      and other.loading is some(load) {
    is_no_better(instrument, exit, probe.temperature, experiment.temperature, other, load)
  }
}
