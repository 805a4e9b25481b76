// Works out how far to stock each field with spare water, from a draft in which none was stocked.
import ./farm { Farm }
import ./shortfalls
import ./simulation { Forecast }

// The litres that a field should end a shift with. `least` is its target plus the most that it will
// lack, and `full` also keeps any surplus that the draft lived on. Every field gets the first
// before any gets the second, so that none sits on water which a neighbor has to store now.
pub data Aim { least: Int, full: Int }

// An aim for each field, and then each shift.
pub type Reserves = List<List<Aim>>

// Whether a field can restock between two spells of shortfalls, or only gets what it did in the
// draft.
pub type Spells = apart | together

pub fn just_targets(farm: Farm) -> Reserves {
  farm.fields.map(field => {
    List.filled(farm.hours / farm.shift_hours, Aim { least: field.target(), full: field.target() })
  })
}

pub fn foreseen(farm: Farm, draft: Forecast, spells: Spells) -> Reserves {
  var is_short = List.filled(farm.fields.size, List.filled(farm.hours / farm.shift_hours, false))
  for short in shortfalls.find(farm, draft) {
    is_short[short.field][short.hour / farm.shift_hours - 1] = true
  }

  List.filled_by(farm.fields.size, at => aims_of(farm, draft, at, is_short[at], spells))
}

// Whether a draft that had the `modest` reserves leaves a field short, after stocking it as far as
// those asked, where the `generous` ones ask for over half a millimetre more.
pub fn could_help(farm: Farm, draft: Forecast, modest: Reserves, generous: Reserves) -> Bool {
  shortfalls.find(farm, draft).any(short => {
    at = short.field
    for shift, aim in modest[at][..short.hour / farm.shift_hours] {
      had = draft.volumes_after((shift + 1) * farm.shift_hours)[at]
      if had >= aim.full and 2 * (generous[at][shift].full - had) > farm.fields[at].area_m2 {
        return true
      }
    }

    false
  })
}

// Works back from the period's end. `needed` is what the field has to hold to meet its later
// targets, and `worst` is the most that it lacks of that while it's short. That can be more than
// its target, since a field that's dry would have gone on losing water.
fn aims_of(farm: Farm, draft: Forecast, at: Size, is_short: [Bool], spells: Spells) -> List<Aim> {
  field = farm.fields[at]
  var aims = List<Aim>(), needed: Int? = none, worst = 0
  for shift in reverse 0..is_short.size {
    least = min(field.target() + worst, field.brim())
    most = min(needed else 0, field.brim())
    aims.push(Aim { least, full: if 2 * (most - least) > field.area_m2 { most } else { least } })
    if needed is none and not is_short[shift] { continue }

    (from, until) = (shift * farm.shift_hours, (shift + 1) * farm.shift_hours)
    at_end = if not is_short[shift] {
      most
    } else if spells is :apart and is_short.get(shift + 1) == false {
      field.target()
    } else {
      max(most, field.target())
    }

    at_start = at_end + fall(farm, draft, at, from, until)
    needed = at_start
    if is_short[shift] {
      worst = max(worst, field.target() - draft.volumes_after(until)[at])
      worst = max(worst, at_start - draft.volumes_after(from)[at])
    }
  }

  aims.reversed()
}

// How far a field would fall in the hours `from..until`, if it got the draft's water, let none out,
// and never ran dry.
fn fall(farm: Farm, draft: Forecast, at: Size, from: Int, until: Int) -> Int {
  var loss = 0, rain = 0, supplied = 0
  for hour in from..until {
    ledger = draft.hours[hour].ledger
    loss += farm.fields[at].loss(hour)
    rain += ledger.rain[at]
    supplied += ledger.volumes[at] - (ledger.opening[at] + ledger.rain[at] - ledger.lost[at])
  }

  loss - rain - max(supplied, 0)
}
