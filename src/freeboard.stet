// Finds the held fields that a forecast leaves with too little room for rain.

pub module

import ./farm { Farm }
import ./flow
import ./holds
import ./simulation { Forecast }

// A held field is at its deepest `hour` hours after the start. `room_mm` is rounded down.
pub data Peak { field: Size, hour: Int, room_mm: Int }

// Lists the first peak of each field that ends a held hour above its safe depth, from the top down.
pub fn peaks(farm: Farm, forecast: Forecast) -> List<Peak> {
  var found = List<Peak>()
  for at, field in farm.fields {
    var most = field.safe(), deepest: Int? = none
    for number, hour in forecast.hours {
      if hour.ledger.volumes[at] > most and field.is_held(number) {
        most = hour.ledger.volumes[at]
        deepest = number + 1
      }
    }

    if deepest is some(hour) {
      found.push(Peak { field: at, hour, room_mm: (field.brim() - most) / field.area_m2 })
    }
  }

  found
}

// No field ends a held hour above both its safe depth and its depth in the other forecast.
pub spec fn keeps_as_well(farm: Farm, forecast: Forecast, other: Forecast) -> Bool {
  every hour in 0..farm.hours {
    every at, field in farm.fields {
      if holds.is_in_hold(farm, at, hour) {
        litres_after(forecast, hour, at)
          <= max(field.safe_mm * field.area_m2, litres_after(other, hour, at))
      }
    }
  }
}

// With no freeboard, a field that's within its brim is at a safe depth.
internal proof fn is_kept_by_brims(farm: Farm, forecast: Forecast) {
  require every field in farm.fields { field.safe_mm >= field.brim_mm }
  require every hour in forecast.hours { flow.is_within_brims(farm, hour.ledger.volumes) }

  claim every other: Forecast { keeps_as_well(farm, forecast, other) }
}

spec fn litres_after(forecast: Forecast, number: Int, field: Int) -> Int {
  hour = forecast.hours.get(number) else return 0
  hour.ledger.volumes.get(field) else 0
}

internal fn is_no_worse(farm: Farm, forecast: Forecast, other: Forecast) -> Bool {
  claim if result { keeps_as_well(farm, forecast, other) }

  for hour in 0..farm.hours {
    for at, field in farm.fields {
      most = max(field.safe(), other.hours[hour].ledger.volumes[at])
      if forecast.hours[hour].ledger.volumes[at] > most and field.is_held(hour) { return false }
    }
  }

  true
}
