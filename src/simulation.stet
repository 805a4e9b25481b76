// Plays a schedule through, hour by hour, and checks it against the holding periods.

pub module

import ./farm { Farm }
import ./flow
import ./holds { Breach }
import ./ledger { Ledger, gain }
import ./onward { Flood, Onward }
import ./schedule { Schedule }

// The litres in each field as they're `shown` in the figures, and the search for the floods that
// those don't show.
pub data Water { shown: List<Size>, flood_search: FloodSearch }

pub type FloodSearch =
  | under_way(List<Size>)  // the litres in each field if water always went onward within the hour
  | finished  // no field is held any more, so there are no floods left to find
  | skipped  // a shortcut was taken, and whatever comes of this water may hide a flood

pub fn Water.at_start(farm: Farm) -> Water {
  Water { shown: farm.start_volumes(), flood_search: :under_way(farm.start_volumes()) }
}

// This is the only way to skip the search. shortcut.stet says when that's safe.
internal fn Water.figures_only(volumes: [Size]) -> Water {
  Water { shown: volumes, flood_search: :skipped }
}

pub fn Water.skips_floods(self) -> Bool { @flood_search is :skipped }

// The ledger and the breaches are about the water that's shown, and the rest about water that goes
// onward.
pub data Hour {
  ledger: Ledger,
  breaches: List<Breach>,
  floods: List<Flood>,
  flood_search: FloodSearch,
}

pub fn Hour.water(self) -> Water {
  Water { shown: @ledger.volumes, flood_search: @flood_search }
}

pub data Forecast { hours: List<Hour> }

// A schedule that breaks a hold is followed all the same, to show what it would do.
pub fn forecast(farm: Farm, schedule: Schedule) -> Forecast {
  require schedule.settings.size == farm.hours

  claim result.hours.size == farm.hours
  claim is_unbroken(result.hours)
  claim if farm.hours > 0 { result.hours[0].ledger.opening == farm.start_volumes() }
  claim every at, hour in result.hours { is_sound(farm, at, schedule.settings[at], hour) }

  // Water is followed onward in every hour up to the end of the last hold.
  claim every at, hour in result.hours {
    if farm.has_holds_from(at) { hour.flood_search is :under_way(_) }
  }

  var hours = List<Hour>(), water = Water.at_start(farm)
  for at, settings in schedule.settings {
    invariant at == 0 or water.shown == hours[at - 1].ledger.volumes
    invariant farm.start_volumes() == if at == 0 { water.shown } else { hours[0].ledger.opening }
    invariant if farm.has_holds_from(at) { water.flood_search is :under_way(_) }

    hour = next_hour(farm, at, water, settings)
    water = hour.water()
    hours.push(hour)
  }

  Forecast { hours }
}

pub fn next_hour(farm: Farm, hour: Int, water: Water, settings: [Size]) -> Hour {
  claim result.ledger.opening == water.shown and is_sound(farm, hour, settings, result)
  claim if water.flood_search is :under_way(_) and farm.has_holds_from(hour) {
    result.flood_search is :under_way(_)
  }

  claim (result.flood_search is :skipped) == water.skips_floods()

  ledger = flow.run_hour(farm, hour, water.shown, settings)
  breaches = holds.breaches(farm, hour, settings, ledger)
  if water.flood_search is :under_way(opening) and farm.has_holds_from(hour) {
    Onward { volumes, floods } = take onward.run_hour(farm, hour, opening, settings)
    return Hour { ledger, breaches, floods, flood_search: :under_way(volumes) }
  }

  flood_search: FloodSearch = if water.skips_floods() { :skipped } else { :finished }
  Hour { ledger, breaches, floods: [], flood_search }
}

// Each hour begins with the water that the one before it ended with.
spec fn is_unbroken(hours: [Hour]) -> Bool {
  every at in 1..hours.size { hours[at].ledger.opening == hours[at - 1].ledger.volumes }
}

pub spec fn is_sound(farm: Farm, at: Int, settings: [Size], hour: Hour) -> Bool {
  holds.names_every_leak(hour.breaches, farm, at, hour.ledger)
    and every breach in hour.breaches { holds.is_in_hold(farm, breach.field, at) }
    and holds.is_exact(hour.breaches, farm, at, settings, hour.ledger)
    and every move in hour.ledger.moves { flow.is_lawful(farm, settings, move) }
    and flow.never_climbs(farm, hour.ledger)
    and flow.is_within_brims(farm, hour.ledger.volumes)
    and flow.has_farms_figures(farm, at, hour.ledger)
}

pub fn Forecast.keeps_holds(self) -> Bool {
  claim result == every hour in @hours { hour.breaches.size == 0 and hour.floods.size == 0 }

  @hours.all(hour => hour.breaches.is_empty() and hour.floods.is_empty())
}

// Lists the held fields that would overflow, though the figures never show it, from the top down.
pub fn Forecast.hidden_floods(self) -> List<Size> {
  var hidden = Set<Size>(), shown = Set<Size>()
  for hour in @hours {
    for flood in hour.floods { hidden.add(flood.field) }
    for breach in hour.breaches {
      if breach.cause is :overflow { shown.add(breach.field) }
    }
  }

  hidden.difference(shown).keys().sorted()
}

// The litres in each field once this many hours have passed.
pub fn Forecast.volumes_after(self, hours: Int) -> [Size] {
  if hours == 0 { @hours[0].ledger.opening } else { @hours[hours - 1].ledger.volumes }
}

// The whole period's account, in litres. The first three figures add up to the other four.
pub data Balance {
  at_start: Int,
  inflow: Int,
  rain: Int = 0,
  unused: Int,
  lost: Int,
  drained: Int,
  at_end: Int,
}

pub fn Forecast.balance(self) -> Balance {
  require not @hours.is_empty()

  claim result.at_start == @hours[0].ledger.opening.sum()
  claim result.inflow == @hours.sum(hour => hour.ledger.inflow.sum())
  claim result.rain == @hours.sum(hour => hour.ledger.rain.sum())
  claim result.unused == @hours.sum(hour => hour.ledger.unused.sum())
  claim result.lost == @hours.sum(hour => hour.ledger.lost.sum())
  claim result.drained == @hours.sum(hour => gain(hour.ledger.moves, :drain))
  claim result.at_end == @hours[@hours.size - 1].ledger.volumes.sum()
  claim if is_unbroken(@hours) {
    result.at_start + result.inflow + result.rain
      == result.unused + result.lost + result.drained + result.at_end
  }

  at_start = @hours[0].ledger.opening.sum()
  var sums = Balance { at_start, inflow: 0, unused: 0, lost: 0, drained: 0, at_end: at_start }
  for at, hour in @hours {
    invariant sums.at_end == if at == 0 { at_start } else { @hours[at - 1].ledger.volumes.sum() }

    sums.inflow += hour.ledger.inflow.sum()
    sums.rain += hour.ledger.rain.sum()
    sums.unused += hour.ledger.unused.sum()
    sums.lost += hour.ledger.lost.sum()
    sums.drained += hour.ledger.drained()
    sums.at_end = hour.ledger.volumes.sum()
  }

  sums
}
