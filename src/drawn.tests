// Random farms and schedules for the audits. A seed always gives the same farm.
import random { Rng }
import ./farm { Farm }
import ./model { Settings }
import ./samples { hillside, paddy, sluice, sprayed }
import ./schedule { Opening, Schedule }
import ./survey { CubicMetres, DailyLoss, DailyRain, Share, Survey }

// An even farm has equal shares, brims of 100 mm and whole millimetres of loss. A stepped one is
// uneven, and its floors are so close that water often stands above a higher one.
pub type Kind = even | uneven | stepped

pub fn random_survey(edit rng: Rng, kind: Kind) -> Survey {
  var given = even_survey(edit rng)
  if kind is :stepped { make_stepped(edit rng, edit given) }
  if kind is not :even { make_uneven(edit rng, edit given) }
  given
}

// A farm with rain, a freeboard or both. It has more holds, and many of them begin late.
pub fn wet_survey(edit rng: Rng, kind: Kind) -> Survey {
  var given = random_survey(edit rng, kind)
  given.freeboard_mm = pick(edit rng, [0, 0, 10, 30, 60, 300])
  if given.freeboard_mm == 0 or rng.chance(0.8) {
    given.rain_mm_per_day = [DailyRain.units(rng.below(2500))]
    if rng.chance(0.7) { given.rain_mm_per_day.push(DailyRain.units(rng.below(7000))) }
  }

  for field in given.fields {
    from = rng.below(44)
    if rng.chance(0.3) {
      given.treatments.push(sprayed(field.name, from, from + rng.below(60)))
    }
  }

  given
}

// A dry or a wet farm, on which most gates have notches. Some are wider than the gate itself.
pub fn notched_survey(edit rng: Rng, kind: Kind) -> Survey {
  var given = if rng.chance(0.6) {
    wet_survey(edit rng, kind)
  } else {
    random_survey(edit rng, kind)
  }

  for edit gate in given.gates {
    if rng.chance(0.7) {
      gate.notch_m3h = thousandths(pick(edit rng, [1, 2, 100, 250, 700, 5000]))
    }
  }

  given
}

// Fields that compete for a scarce canal, with one way in to each. Many can only be fed by raising
// the one above: to a high sill, to its brim, or over their own level.
pub fn branching_survey(edit rng: Rng) -> Survey {
  var given = hillside([], [], inflow: [thousandths(pick(edit rng, [700, 2000, 5000]))], days: 2)
  given.shift_hours = pick(edit rng, [3, 12, 24])
  for at in 0..2 + rng.below(5) {
    var field = random_field(edit rng, "f{at}", [])
    field.elevation_m = 10
    if at == 0 or rng.chance(0.4) {
      given.gates.push(sluice("g{at}", "canal", field.name))
    } else {
      edit above = given.fields[rng.below(at)]
      is_level = rng.chance(0.3)
      field.elevation_m = if is_level { above.elevation_m } else { above.elevation_m - 1 }
      if not is_level and above.overflows_to == "drain" and rng.chance(0.3) {
        above.overflows_to = field.name
      } else {
        sill = pick(edit rng, [0, 20, 70, 100])
        given.gates.push(sluice("g{at}", above.name, field.name, sill_mm: sill))
      }
    }

    given.fields.push(field)
  }

  given
}

// Terraces with narrow gates, most of which spill into the next. Some are treated shortly before a
// storm, so they and those above them have to be lowered first.
pub fn stormy_survey(edit rng: Rng) -> Survey {
  var given = hillside([], [sluice("in", "canal", "f0", 5)], days: 4)
  given.shift_hours = pick(edit rng, [6, 12, 24])
  given.freeboard_mm = pick(edit rng, [0, 0, 20])
  storm = 1 + rng.below(3)
  given.rain_mm_per_day = List<DailyRain>.filled(4, 0)
  given.rain_mm_per_day[storm] = DailyRain.units(4000 + rng.below(4000))
  count = 2 + rng.below(4)
  for at in 0..count {
    below: Text = if at + 1 < count { "f{at + 1}" } else { "drain" }
    spillway: Text = if rng.chance(0.8) { below } else { "drain" }
    given.fields.push(survey.Field {
      ..paddy(
        "f{at}",
        survey.Metres.units(9000 - 1000 * at),
        30 + rng.below(70),
        spillway,
        loss: 4,
      ),
      area_m2: pick(edit rng, [500, 1000, 2000]),
    })

    var gate = sluice("g{at}", "f{at}", below, thousandths(500 + rng.below(5000)))
    if rng.chance(0.2) { gate.notch_m3h = 1 }
    given.gates.push(gate)
    from = 24 * storm - rng.below(24)
    if rng.chance(0.4) { given.treatments.push(sprayed("f{at}", from, from + 48)) }
  }

  given
}

// Opens each gate a few times, with no thought for the holds.
pub fn careless_schedule(edit rng: Rng, farm: Farm) -> Schedule {
  var careless = Schedule.all_shut(farm)
  for at, gate in farm.gates {
    var from = rng.below(24)
    while from < farm.hours {
      until = min(from + 1 + rng.below(24), farm.hours)
      litres_per_hour = if rng.chance(0.2) { gate.capacity } else { rng.below(gate.capacity + 1) }
      careless.add(farm, Opening { gate: at, from, until, litres_per_hour })
      from = until + pick(edit rng, [0, 1, 5, 48])
    }
  }

  careless
}

// A schedule as the plain simulator takes it.
pub fn by_name(farm: Farm, followed: Schedule) -> Settings {
  var settings: Settings = Map()
  for hour, gates in followed.settings {
    for at, litres in gates {
      if litres > 0 { settings[(farm.gates[at].name, hour)] = litres }
    }
  }

  settings
}

// The reverse of `by_name`.
pub fn by_position(farm: Farm, settings: Settings) -> Schedule {
  var followed = Schedule.all_shut(farm)
  for (name, hour), litres_per_hour in settings {
    gate = farm.gates.find_where(known => known.name == name) else panic("it's surveyed")
    followed.add(farm, Opening { gate, from: hour, until: hour + 1, litres_per_hour })
  }

  followed
}

pub fn pick(edit rng: Rng, choices: [Int]) -> Int { choices[rng.below(choices.size)] }
pub fn thousandths(count: Int) -> CubicMetres { CubicMetres.units(count) }

// Level neighbors, loops, uphill outlets, dry days and overlapping holds are all common.
fn even_survey(edit rng: Rng) -> Survey {
  inflow = List<survey.Flow>.filled_by(2, _ => thousandths(pick(edit rng, [0, 700, 5000, 90_000])))
  var given = hillside([], [], inflow: inflow, days: 2)
  given.shift_hours = pick(edit rng, [3, 12, 24])
  given.sources.push(survey.Source { name: "spring", elevation_m: 1.06, inflow_m3h: [2] })
  count = 1 + rng.below(6)
  for at in 0..count {
    given.fields.push(random_field(edit rng, "f{at}", given.fields))
    from = rng.below(60) - 20
    if rng.chance(0.4) {
      given.treatments.push(sprayed("f{rng.below(count)}", from, from + rng.below(60)))
    }
  }

  for at in 0..rng.below(2 * count + 2) {
    from: Text = match rng.below(5) {
      0 => "canal"
      1 => "spring"
      else => "f{rng.below(count)}"
    }

    to = given.fields
      .filter(field => field.name != from and rng.chance(0.35))
      .map(field => field.name)
    outlets: Text = if to.is_empty() { "drain" } else { to.join(" ") }
    sill = if from.starts_with("f") { pick(edit rng, [0, 20, 70, 100]) } else { 0 }
    given.gates.push(
      sluice("g{at}", from, outlets, thousandths(pick(edit rng, [0, 900, 8000, 60_000])), sill)
    )
  }

  given
}

fn random_field(edit rng: Rng, name: Str, others: [survey.Field]) -> survey.Field {
  heights: List<survey.Metres> = [0, 1, 1, 1.02, 2, 3]
  height = heights[rng.below(heights.size)]
  lower = others.last_where(other => other.elevation_m < height)
  survey.Field {
    ..paddy(name, height, pick(edit rng, [0, 30, 95, 100]), lower?.name else "drain"),
    area_m2: pick(edit rng, [1, 137, 1000, 4000]),
    target_mm: pick(edit rng, [0, 50, 50, 100]),
    loss_mm_per_day: [6, if rng.chance(0.5) { 0 } else { 30 }],
  }
}

// Some floors come out just at the spring's level or at a neighbor's brim, and some just above.
fn make_stepped(edit rng: Rng, edit given: Survey) {
  for edit field in given.fields {
    field.elevation_m =
      survey.Metres.units(1000 + pick(edit rng, [0, 0, 20, 40, 60, 100, 101, 140]))
  }
}

fn make_uneven(edit rng: Rng, edit given: Survey) {
  given.shift_hours = pick(edit rng, [1, 2, 4, 6, 8, 12, 24])
  for at in 0..given.fields.size {
    set_brim(edit given, at, pick(edit rng, [40, 100, 115, 250]))
  }

  for edit field in given.fields {
    field.area_m2 += rng.below(3)
    if rng.chance(0.5) { field.loss_mm_per_day = [DailyLoss.units(rng.below(2000))] }
  }

  for at in 0..given.fields.size {
    below =
      given.fields.first_where(field => field.name == given.fields[at].overflows_to) else continue
    if below.elevation_m >= given.fields[at].elevation_m
        or top_level_mm(below) > top_level_mm(given.fields[at]) {
      given.fields[at].overflows_to = "drain"
    }
  }

  for edit gate in given.gates {
    if not gate.to.has("drain") and rng.chance(0.15) { gate.to.insert(0, "drain") }
    gate.shares = List<Share>.filled_by(gate.to.size, _ => pick(edit rng, [1, 1, 2, 3, 7]))
  }

  for at, edit treatment in given.treatments { treatment.chemical = "spray{at}" }
}

// Scales a field's depths and sills along with its brim, which was 100 mm.
fn set_brim(edit given: Survey, at: Size, brim_mm: Int) {
  edit field = given.fields[at]
  field.overflow_mm = brim_mm
  field.depth_mm = field.depth_mm * brim_mm / 100
  field.target_mm = field.target_mm * brim_mm / 100
  for edit gate in given.gates {
    if gate.from == field.name { gate.sill_mm = gate.sill_mm * brim_mm / 100 }
  }
}

fn top_level_mm(field: survey.Field) -> Int { field.elevation_m.units + field.overflow_mm }
