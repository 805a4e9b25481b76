// A farm as its user describes it: by name, in everyday units. `Farm.new` checks that it makes
// sense.

pub module

import json { Json }
import ./clock { Time }

// The upper limits are far beyond any real terrace. They keep the arithmetic from overflowing.
pub type Days = Int where 1 <= it <= 3660
pub type Metres = Decimal(3) where -10_000 <= it <= 10_000
pub type Area = Int where 1 <= it <= 100_000_000
pub type Depth = Int where 0 <= it <= 10_000
pub type DailyLoss = Decimal(2) where 0 <= it <= 10_000
pub type DailyRain = DailyLoss
pub type Share = Int where 1 <= it <= 1000
pub type HoldHours = Int where 0 <= it <= 1_000_000

// With three places, the units of a number of cubic metres are litres.
pub type CubicMetres = Decimal(3)
pub type Flow = CubicMetres where 0 <= it <= 1_000_000
pub type Notch = Flow where it > 0, "must be above 0"

pub type ShiftHours = Int where it is 1 | 2 | 3 | 4 | 6 | 8 | 12 | 24, "must divide a day evenly"

pub type Name = Text where is_name(it), "must be printable text, with no space at either end"

fn is_name(text: Str) -> Bool {
  not text.is_empty()
    and text == text.trim()
    and not text.chars.any(c => c.is_unsafe_to_print() or c is '\t' | '\n')
}

// A list of daily figures, such as `inflow_m3h`, has one for each day, or just one for all of them.
pub data Survey {
  start: Time,
  days: Days,
  shift_hours: ShiftHours = 12,  // how often somebody goes round to set the gates
  sources: List<Source>,
  fields: List<Field>,
  gates: List<Gate>,
  treatments: List<Treatment> = [],
  rain_mm_per_day: List<DailyRain> = [0],
  freeboard_mm: Depth = 0,  // the room to keep in a held field, in case the forecast is wrong
}

pub data Source { name: Name, elevation_m: Metres, inflow_m3h: List<Flow> }

pub data Field {
  name: Name,
  elevation_m: Metres,
  area_m2: Area,
  depth_mm: Depth,
  target_mm: Depth,
  overflow_mm: Depth,
  overflows_to: Name,  // has no default, since a wrong guess could hide a flood in a held field
  loss_mm_per_day: List<DailyLoss>,
}

pub data Gate {
  name: Name,
  from: Name,
  to: List<Name>,
  capacity_m3h: Flow,
  shares: List<Share>? = none,  // how the flow divides among `to`, if not evenly
  sill_mm: Depth = 0,           // the depth that the gate leaves behind in its field
  notch_m3h: Notch? = none,     // the step between its settings, if it can't be set to any flow
}

pub data Treatment { field: Name, chemical: Name, applied: Time, hold_hours: HoldHours }

pub Survey is Json

// Unknown names are refused, so that a misspelled "treatments" can't drop the holds.
pub fn parse(text: Str) -> Survey fails json.Error { json.decode_strict<Survey>(text) }
