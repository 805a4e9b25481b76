// Finds when a forecast leaves fields below their targets.

pub module

import ./farm { Farm }
import ./simulation { Forecast }

// A field is short by this many litres at the end of a shift, `hour` hours after the start.
pub data Shortfall { field: Size, hour: Int, litres: Int }

// Why a field can't have more water.
pub type Blocker =
  | source_used_up(source: Size)
  | gate_full(gate: Size)
  | held_above(field: Size)  // the water would have to leave this held field
  | would_leak(gate: Size, field: Size)  // the gate would let water out of this held field
  | room_kept(field: Size)  // more water would leave this held field too little room for rain
  | uphill(gate: Size, field: Size)  // this outlet's floor is above the top level behind the gate
  | too_low(gate: Size)  // the water behind the gate doesn't stand high enough
  | needed_by(field: Size)  // the water would be taken from this field, which has none to spare
  | no_gain(gate: Size)  // the gate would only take water that already reaches the field
  | unconnected
  | notches  // rounding the flows to the gates' settings left it lower

// Lists the shortfalls by field, and then by time. Half a millimetre or less doesn't count.
pub fn find(farm: Farm, forecast: Forecast) -> List<Shortfall> {
  claim every shortfall in result { is_real(farm, forecast, shortfall) }
  claim every shortfall in result { shortfall.hour % farm.shift_hours == 0 }
  claim every at in 1..result.size { comes_before(result[at - 1], result[at]) }
  claim every at in 0..farm.fields.size {
    every shift in 0..farm.hours / farm.shift_hours { is_listed(result, farm, forecast, at, shift) }
  }

  var found = List<Shortfall>()
  for at, field in farm.fields {
    for shift in 0..farm.hours / farm.shift_hours {
      hour = (shift + 1) * farm.shift_hours
      litres = field.target() - forecast.volumes_after(hour)[at]
      if litres * 2 > field.area_m2 { found.push(Shortfall { field: at, hour, litres }) }
    }
  }

  found
}

spec fn comes_before(a: Shortfall, b: Shortfall) -> Bool {
  a.field < b.field or (a.field == b.field and a.hour < b.hour)
}

// The litres that a field lacks of its target once this many hours have passed.
spec fn missing(farm: Farm, forecast: Forecast, at: Int, hours: Int) -> Int {
  field = farm.fields.get(at) else return 0
  hour = forecast.hours.get(hours - 1) else return 0
  field.target_mm * field.area_m2 - (hour.ledger.volumes.get(at) else 0)
}

spec fn is_short(farm: Farm, forecast: Forecast, at: Int, hours: Int) -> Bool {
  farm.fields.get(at) is some(field) and 2 * missing(farm, forecast, at, hours) > field.area_m2
}

spec fn is_real(farm: Farm, forecast: Forecast, shortfall: Shortfall) -> Bool {
  is_short(farm, forecast, shortfall.field, shortfall.hour)
    and shortfall.litres == missing(farm, forecast, shortfall.field, shortfall.hour)
}

// Whether a field is in the list for the end of a shift, if it's short then.
spec fn is_listed(found: [Shortfall], farm: Farm, forecast: Forecast, at: Int, shift: Int) -> Bool {
  end = (shift + 1) * farm.shift_hours
  not is_short(farm, forecast, at, end)
    or found.any(shortfall => shortfall.field == at and shortfall.hour == end)
}
