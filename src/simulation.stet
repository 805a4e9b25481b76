// Plays a schedule through, hour by hour, and checks it against the holding periods.

pub module

import ./farm { Farm }
import ./flow
import ./holds { Breach }
import ./ledger { Ledger, gain }
import ./schedule { Schedule }

pub data Hour { ledger: Ledger, breaches: List<Breach> }
pub data Forecast { hours: List<Hour> }

// A schedule that breaks a hold is followed all the same, to show what it would do.
pub fn forecast(farm: Farm, schedule: Schedule) -> Forecast {
  require schedule.settings.size == farm.hours

  claim result.hours.size == farm.hours
  claim is_unbroken(result.hours)
  claim if farm.hours > 0 { result.hours[0].ledger.opening == farm.start_volumes() }
  claim every at, hour in result.hours { is_sound(farm, at, schedule.settings[at], hour) }

  var hours = List<Hour>(), volumes = farm.start_volumes()
  for at, settings in schedule.settings {
    invariant at == 0 or volumes == hours[at - 1].ledger.volumes
    invariant farm.start_volumes() == if at == 0 { volumes } else { hours[0].ledger.opening }

    hour = next_hour(farm, at, volumes, settings)
    volumes = hour.ledger.volumes
    hours.push(hour)
  }

  Forecast { hours }
}

pub fn next_hour(farm: Farm, hour: Int, volumes: [Size], settings: [Size]) -> Hour {
  claim result.ledger.opening == volumes and is_sound(farm, hour, settings, result)

  ledger = flow.run_hour(farm, hour, volumes, settings)
  breaches = holds.breaches(farm, hour, settings, ledger)
  Hour { ledger, breaches }
}

// Each hour begins with the water that the one before it ended with.
spec fn is_unbroken(hours: [Hour]) -> Bool {
  every at in 1..hours.size { hours[at].ledger.opening == hours[at - 1].ledger.volumes }
}

pub spec fn is_sound(farm: Farm, at: Int, settings: [Size], hour: Hour) -> Bool {
  holds.names_every_leak(hour.breaches, farm, at, hour.ledger)
    and every breach in hour.breaches { holds.is_in_hold(farm, breach.field, at) }
    and holds.is_exact(hour.breaches, farm, at, settings, hour.ledger)
    and every move in hour.ledger.moves { flow.is_lawful(farm, settings, move) }
    and flow.never_climbs(farm, hour.ledger)
    and flow.is_within_brims(farm, hour.ledger.volumes)
    and flow.has_farms_figures(farm, at, hour.ledger)
}

pub fn Forecast.keeps_holds(self) -> Bool {
  claim result == every hour in @hours { hour.breaches.size == 0 }

  @hours.all(hour => hour.breaches.is_empty())
}

// The litres in each field once this many hours have passed.
pub fn Forecast.volumes_after(self, hours: Int) -> [Size] {
  if hours == 0 { @hours[0].ledger.opening } else { @hours[hours - 1].ledger.volumes }
}

// The whole period's account, in litres. The first three figures add up to the other four.
pub data Balance {
  at_start: Int,
  inflow: Int,
  rain: Int = 0,
  unused: Int,
  lost: Int,
  drained: Int,
  at_end: Int,
}

pub fn Forecast.balance(self) -> Balance {
  require not @hours.is_empty()

  claim result.at_start == @hours[0].ledger.opening.sum()
  claim result.inflow == @hours.sum(hour => hour.ledger.inflow.sum())
  claim result.rain == @hours.sum(hour => hour.ledger.rain.sum())
  claim result.unused == @hours.sum(hour => hour.ledger.unused.sum())
  claim result.lost == @hours.sum(hour => hour.ledger.lost.sum())
  claim result.drained == @hours.sum(hour => gain(hour.ledger.moves, :drain))
  claim result.at_end == @hours[@hours.size - 1].ledger.volumes.sum()
  claim if is_unbroken(@hours) {
    result.at_start + result.inflow + result.rain
      == result.unused + result.lost + result.drained + result.at_end
  }

  at_start = @hours[0].ledger.opening.sum()
  var sums = Balance { at_start, inflow: 0, unused: 0, lost: 0, drained: 0, at_end: at_start }
  for at, hour in @hours {
    invariant sums.at_end == if at == 0 { at_start } else { @hours[at - 1].ledger.volumes.sum() }

    sums.inflow += hour.ledger.inflow.sum()
    sums.rain += hour.ledger.rain.sum()
    sums.unused += hour.ledger.unused.sum()
    sums.lost += hour.ledger.lost.sum()
    sums.drained += hour.ledger.drained()
    sums.at_end = hour.ledger.volumes.sum()
  }

  sums
}
