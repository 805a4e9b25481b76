// A slow, plain simulator, written from README.md and NOTES.md. It works by name from the survey,
// and shares no code with the real one, so keep it that way.
import ./survey { Field, Gate, Survey, Treatment }

// `through` is a gate's name, or "spillway".
pub data Transfer { from: Text, to: Text, through: Text, litres: Int }

// Treated water can leave `field` through a gate or the spillway.
pub data Leak { field: Text, through: Text, is_backward: Bool = false }

// `water` has the litres that are left in each field, and at each source, when the hour ends.
// The rest is about just this hour.
pub data Hour {
  water: Map<Text, Int>,
  inflow: Int = 0,
  rain: Int = 0,
  lost: Int = 0,
  transfers: List<Transfer> = [],
  leaks: List<Leak> = [],
}

// The litres per hour that a gate is set to in an hour, for each that's open.
pub type Settings = Map<(Text, Int), Int>

pub fn simulate_plainly(given: Survey, settings: Settings) -> List<Hour> {
  var hours = List<Hour>(), water = at_start(given)
  for at in 0..given.days * 24 {
    open = given.gates
      .filter(gate => settings.has((gate.name, at)))
      .sorted_by(gate => -floor_mm(given, gate.from))
    var hour = Hour { water }
    hour.gain_and_lose(given, at)
    for gate in open { hour.run(given, gate, settings.get((gate.name, at)) else 0) }
    hour.spill(given)
    hour.leaks = leaks(given, at, open, water, hour)
    water = hour.water
    hours.push(hour)
  }

  hours
}

// Each outfall is fully open, except in the shifts that its field's holds touch.
pub fn only_outfalls(given: Survey) -> Settings {
  var settings: Settings = Map()
  for gate in given.gates {
    if surveyed(given, gate.from) is none or gate.to != ["drain"] or gate.capacity_m3h == 0 {
      continue
    }

    for hours in List.filled_by(given.days * 24, hour => Int(hour)).chunks(given.shift_hours) {
      if hours.any(hour => is_treated(given, gate.from, hour)) { continue }
      for hour in hours { settings[(gate.name, hour)] = gate.capacity_m3h.units }
    }
  }

  settings
}

// As `only_outfalls`, but for the first few days every other gate out of a field is fully open too,
// except in the shifts that a hold on its own field or an outlet touches.
pub fn wide_open_for(given: Survey, days: Int) -> Settings {
  var settings = only_outfalls(given)
  for gate in given.gates {
    if surveyed(given, gate.from) is none or gate.capacity_m3h == 0 { continue }
    for hours in List.filled_by(days * 24, hour => Int(hour)).chunks(given.shift_hours) {
      if hours.any(hour => (gate.to + [gate.from]).any(name => is_treated(given, name, hour))) {
        continue
      }

      for hour in hours { settings[(gate.name, hour)] = gate.capacity_m3h.units }
    }
  }

  settings
}

// Shift by shift, a gate with notches gets the setting that brings the total of its settings
// nearest to the total of its planned flows, and the higher one in a tie.
pub fn nearest_notches(given: Survey, planned: Settings) -> Settings {
  var settings = copy planned
  for gate in given.gates {
    notch = gate.notch_m3h?.units else continue
    var planned_total = 0, set_total = 0
    for from in 0..given.days * 24 by given.shift_hours {
      planned_total += planned.get((gate.name, from)) else 0

      // To save time, this leaves out the notches that are far from the mark.
      choices = List
          .filled_by(5, at => ((planned_total - set_total) / notch + at - 2) * notch)
          .filter(litres => 0 < litres <= gate.capacity_m3h.units)
        + [0, gate.capacity_m3h.units]
      best = choices.min_by(litres => ((set_total + litres - planned_total).abs(), -litres))
        else panic("a gate can be shut")
      set_total += best
      for hour in from..from + given.shift_hours { settings[(gate.name, hour)] = best }
    }
  }

  settings.retain((_, litres) => litres > 0)
  settings
}

fn at_start(given: Survey) -> Map<Text, Int> {
  Map.of(given.fields, field => ("{field.name}", field.depth_mm * field.area_m2))
}

pub fn top_down(given: Survey) -> List<Field> {
  given.fields.sorted_by(field => -field.elevation_m.units)
}

pub fn surveyed(given: Survey, name: Str) -> Field? {
  given.fields.first_where(field => field.name == name)
}

// The height of a field's floor, or of a source's water.
pub fn floor_mm(given: Survey, name: Str) -> Int {
  if name == "drain" { return -20_000_000 }
  source = given.sources.first_where(known => known.name == name)
  (source?.elevation_m else surveyed(given, name)?.elevation_m else panic("it's surveyed")).units
}

// A source's elevation, or a field's floor plus its overflow depth.
pub fn top_level_mm(given: Survey, name: Str) -> Int {
  floor_mm(given, name) + (surveyed(given, name)?.overflow_mm else 0)
}

pub fn is_too_small(given: Survey, field: Field) -> Bool {
  given.gates.filter(gate => gate.to.has(field.name)).any(inlet => {
    litres = field.area_m2 * (top_level_mm(given, inlet.from) - field.elevation_m.units)
    0 < litres < inlet.capacity_m3h.units
      and given.gates.any(out => out.from == field.name and litres < out.capacity_m3h.units)
  })
}

pub fn holds_back(given: Survey, spray: Treatment, name: Str, hour: Int) -> Bool {
  since = given.start.hours_since_1970 + hour - spray.applied.hours_since_1970
  spray.field == name and 0 <= since < spray.hold_hours
}

pub fn is_treated(given: Survey, name: Str, hour: Int) -> Bool {
  given.treatments.any(spray => holds_back(given, spray, name, hour))
}

pub fn safe_litres(given: Survey, field: Field) -> Int {
  if given.freeboard_mm > field.overflow_mm { return 0 }
  (field.overflow_mm - given.freeboard_mm) * field.area_m2
}

pub fn litres_in(water: Map<Text, Int>, name: Str) -> Int { water.get(name) else 0 }

fn Hour.gain_and_lose(edit self, given: Survey, at: Int) {
  for source in given.sources {
    litres = source.inflow_m3h[at / 24 % source.inflow_m3h.size].units
    @water[source.name] = litres
    @inflow += litres
  }

  for field in given.fields {
    fallen = hourly_litres(given.rain_mm_per_day, field, at)
    @water.get_or_insert(field.name, 0) += fallen
    @rain += fallen

    litres = min(hourly_litres(field.loss_mm_per_day, field, at), litres_in(@water, field.name))
    @water.get_or_insert(field.name, 0) -= litres
    @lost += litres
  }
}

pub fn hourly_litres(mm_per_day: [survey.DailyLoss], field: Field, at: Int) -> Int {
  hundredths_mm = mm_per_day[at / 24 % mm_per_day.size].units
  daily = (hundredths_mm * field.area_m2 + 99) / 100
  daily * (at % 24 + 1) / 24 - daily * (at % 24) / 24
}

// Goes through the setting a litre at a time, and gives each outlet its share until it refuses one.
// To save time, it takes a longer stride wherever no outlet would refuse any of it.
fn Hour.run(edit self, given: Survey, gate: Gate, setting: Int) {
  var taken = List.filled(gate.to.size, 0), is_running = List.filled(gate.to.size, true)
  var done = 0, stride = setting
  while done < setting {
    stride = min(stride, setting - done)
    wanted = List.filled_by(taken.size, at => if is_running[at] {
      share_of(done + stride, gate, at)
    } else {
      taken[at]
    })

    is_refused = List
      .filled_by(taken.size, at => at)
      .any(at => wanted[at] > taken[at] and not @can_carry(given, gate, wanted, at))
    if not is_refused {
      taken = wanted
    } else if stride > 1 {
      stride /= 2
      continue
    } else {
      for at, litres in wanted {
        before = replace(edit taken[at], litres)
        if litres == before or @can_carry(given, gate, taken, at) { continue }
        taken[at] = before
        is_running[at] = false
      }
    }

    done += stride
    stride *= 2
  }

  for at, to in gate.to {
    @transfer(Transfer { from: gate.from, to, through: gate.name, litres: taken[at] })
  }
}

fn share_of(litres: Int, gate: Gate, outlet: Size) -> Int {
  shares = gate.shares else return litres / gate.to.size
  litres * shares[outlet] / shares.sum(share => Int(share))
}

fn Hour.above_sill(self, given: Survey, gate: Gate) -> Int {
  area = surveyed(given, gate.from)?.area_m2 else 0
  max(litres_in(@water, gate.from) - gate.sill_mm * area, 0)
}

// Whether a gate has this much for its outlets, and one of them ends up no higher than the water
// behind it.
fn Hour.can_carry(self, given: Survey, gate: Gate, litres: [Int], outlet: Size) -> Bool {
  to = gate.to[outlet]
  if litres.sum() > @above_sill(given, gate) { return false }
  behind = litres_in(@water, gate.from) - litres.sum()
  upper = surface(given, gate.from, min(behind, brimful(given, gate.from) else behind))
  not surface(given, to, litres_in(@water, to) + litres[outlet]).is_above(upper)
}

fn Hour.spill(edit self, given: Survey) {
  for field in top_down(given) {
    litres = litres_in(@water, field.name) - field.overflow_mm * field.area_m2
    @transfer(Transfer { from: field.name, to: field.overflows_to, through: "spillway", litres })
  }
}

fn Hour.transfer(edit self, take transfer: Transfer) {
  if transfer.litres <= 0 { return }
  @water.get_or_insert(transfer.from, 0) -= transfer.litres
  if transfer.to != "drain" { @water.get_or_insert(transfer.to, 0) += transfer.litres }
  @transfers.push(transfer)
}

fn brimful(given: Survey, name: Str) -> Int? {
  field = try surveyed(given, name)
  field.overflow_mm * field.area_m2
}

// A height in millimetres, as an exact fraction.
type Surface { numerator: i128, denominator: i128 }

fn Surface.is_above(self, other: Surface) -> Bool {
  @numerator * other.denominator > other.numerator * @denominator
}

fn surface(given: Survey, name: Str, litres: Int) -> Surface {
  floor = i128(floor_mm(given, name))
  field = surveyed(given, name) else return Surface { numerator: floor, denominator: 1 }
  Surface { numerator: floor * field.area_m2 + litres, denominator: field.area_m2 }
}

fn leaks(given: Survey, at: Int, open: [Gate], before: Map<Text, Int>, hour: Hour) -> List<Leak> {
  var found = hour.transfers
    .filter(transfer => transfer.through == "spillway")
    .map(transfer => Leak { field: transfer.from, through: "spillway" })
  for gate in open { found.push(Leak { field: gate.from, through: gate.name }) }
  for gate in open {
    for to in gate.to {
      if runs_back(given, at, gate, to, before) or runs_back(given, at, gate, to, hour.water) {
        found.push(Leak { field: to, through: gate.name, is_backward: true })
      }
    }
  }

  found.filter(leak => is_treated(given, leak.field, at))
}

fn runs_back(given: Survey, at: Int, gate: Gate, to: Str, water: Map<Text, Int>) -> Bool {
  is_turned_off = given.sources.any(
    source => source.name == gate.from and source.inflow_m3h[at / 24 % source.inflow_m3h.size] == 0
  )
  behind = surface(given, gate.from, litres_in(water, gate.from))
  litres_in(water, to) > 0
    and (is_turned_off or surface(given, to, litres_in(water, to)).is_above(behind))
}
