// Finds when a forecast leaves fields below their targets.
import ./farm { Farm }
import ./simulation { Forecast }

// A field is short by this many litres at the end of a shift, `hour` hours after the start.
pub data Shortfall { field: Size, hour: Int, litres: Int }

// Lists them by field, and then by time. Half a millimetre or less doesn't count.
pub fn find(farm: Farm, forecast: Forecast) -> List<Shortfall> {
  var found = List<Shortfall>()
  for at, field in farm.fields {
    for shift in 0..farm.hours / farm.shift_hours {
      hour = (shift + 1) * farm.shift_hours
      litres = field.target() - forecast.volumes_after(hour)[at]
      if litres * 2 > field.area_m2 { found.push(Shortfall { field: at, hour, litres }) }
    }
  }

  found
}
