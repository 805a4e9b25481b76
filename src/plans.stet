// What a plan is, and what every one has to be true of, whether it's a draft, rounded or final.

pub module

import ./farm { Farm }
import ./holds
import ./schedule { Schedule }
import ./shortfalls { Blocker, Shortfall }
import ./simulation { Forecast }

pub data Plan { schedule: Schedule, forecast: Forecast, unmet: List<Unmet> }
pub data Unmet { shortfall: Shortfall, blockers: List<Blocker> }

// Its forecast is that of its own schedule, it keeps every hold, and it lists just that forecast's
// shortfalls.
pub spec fn Plan.is_sound(self, farm: Farm) -> Bool {
  @forecast == simulation.forecast(farm, @schedule)
    and @forecast.keeps_holds()
    and nothing_leaves_a_hold(farm, @forecast)
    and @unmet.map(unmet => unmet.shortfall) == shortfalls.find(farm, @forecast)
}

spec fn nothing_leaves_a_hold(farm: Farm, forecast: Forecast) -> Bool {
  every at, hour in forecast.hours {
    every move in hour.ledger.moves {
      if move.from is :field(field) { not holds.is_in_hold(farm, field, at) }
    }
  }
}

// Makes a plan of a finished schedule, which goes through the same check as a handwritten one.
internal fn checked(
  farm: Farm,
  take schedule: Schedule,
  blockers_of: fn(Shortfall) -> List<Blocker>,
) -> Plan {
  claim result.schedule == schedule and schedule.settings.size == farm.hours
  claim result.is_sound(farm)

  forecast = simulation.forecast(farm, schedule)
  if not forecast.keeps_holds() { panic("each shift's settings kept the holds in their trial") }
  unmet = shortfalls.find(farm, forecast)
    .map(shortfall => Unmet { shortfall, blockers: blockers_of(shortfall) })
  Plan { schedule, forecast, unmet }
}

internal fn Plan.total_shortfall(self) -> i128 { @unmet.sum(unmet => i128(unmet.shortfall.litres)) }
