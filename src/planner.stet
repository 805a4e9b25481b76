// Plans the gate openings for a farm's whole period, one shift after another.
import ./allocation { Allocation }
import ./farm { Farm }
import ./holds
import ./routes { Blocker, Network }
import ./schedule { Opening, Schedule }
import ./shortfalls { Shortfall }
import ./simulation { Forecast }
import ./trial { Shift }

pub data Plan { schedule: Schedule, forecast: Forecast, unmet: List<Unmet> }
pub data Unmet { shortfall: Shortfall, blockers: List<Blocker> }

pub fn plan(farm: Farm) -> Plan {
  claim nothing_leaves_a_hold(farm, result.forecast)

  network = Network.new(farm)
  targets = farm.fields.map(field => field.target())
  var schedule = Schedule.all_shut(farm), volumes = farm.start_volumes()
  var blockers = List<List<List<Blocker>>>()  // by shift, and then by field
  for number in 0..farm.hours / farm.shift_hours {
    from = number * farm.shift_hours
    until = from + farm.shift_hours
    var allocation = Allocation.new(farm, network, Shift { from, until, opening: volumes })
    blockers.push(allocation.fill(targets))
    volumes = allocation.trial.volumes
    for gate, litres_per_hour in allocation.trial.settings {
      schedule.add(farm, Opening { gate, from, until, litres_per_hour }) catch e {
        panic("a planned opening is valid: {e}")
      }
    }
  }

  forecast = checked_forecast(farm, schedule)
  unmet = shortfalls.find(farm, forecast).map(shortfall => Unmet {
    shortfall,
    blockers: blockers[shortfall.hour / farm.shift_hours - 1][shortfall.field],
  })

  Plan { schedule, forecast, unmet }
}

// A finished plan goes through the same check as a handwritten schedule.
fn checked_forecast(farm: Farm, schedule: Schedule) -> Forecast {
  claim nothing_leaves_a_hold(farm, result)

  forecast = simulation.forecast(farm, schedule)
  if not forecast.keeps_holds() { panic("each shift's settings kept the holds in their trial") }
  forecast
}

spec fn nothing_leaves_a_hold(farm: Farm, forecast: Forecast) -> Bool {
  every at, hour in forecast.hours {
    every move in hour.ledger.moves {
      if move.from is :field(field) { not holds.is_in_hold(farm, field, at) }
    }
  }
}
