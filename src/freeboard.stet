// Finds the held fields that a forecast leaves with too little room for rain.

pub module

import ./farm { Farm }
import ./simulation { Forecast }

// A held field is at its deepest `hour` hours after the start. `room_mm` is rounded down.
pub data Peak { field: Size, hour: Int, room_mm: Int }

// Lists the first peak of each field that ends a held hour above its safe depth, from the top down.
pub fn peaks(farm: Farm, forecast: Forecast) -> List<Peak> {
  var found = List<Peak>()
  for at, field in farm.fields {
    var most = field.safe(), deepest: Int? = none
    for number, hour in forecast.hours {
      if hour.ledger.volumes[at] > most and field.is_held(number) {
        most = hour.ledger.volumes[at]
        deepest = number + 1
      }
    }

    if deepest is some(hour) {
      found.push(Peak { field: at, hour, room_mm: (field.brim() - most) / field.area_m2 })
    }
  }

  found
}
