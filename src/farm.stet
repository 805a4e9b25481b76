// A checked farm, in the units that the simulator uses: litres, millimetres, and hours since the
// start. A millimetre of water on a square metre is a litre, so all the arithmetic is exact.

pub module

import ./clock { Time, hours_per_day }
import ./survey { Area, Depth, Share, ShiftHours, Survey, Treatment }

// A source or a field is given by its position in the farm's list. The drain is below everything.
pub type Place = source(Size) | field(Size) | drain

pub data Source { name: Text, level_mm: Int, litres_per_hour: List<Size> }

pub data Field {
  name: Text,
  floor_mm: Int,
  area_m2: Area,
  start_mm: Depth,
  target_mm: Depth,
  brim_mm: Depth,  // water that's deeper than this goes over the spillway
  safe_mm: Depth,  // the deepest that it should be while it's held
  spillway: Place,
  litres_lost_per_day: List<Size>,
  litres_of_rain_per_day: List<Size>,
  holds: List<Hold>,
} where start_mm <= brim_mm and target_mm <= brim_mm

// A hold covers the hours `from..until`, which may begin before the plan or end after it.
pub data Hold { chemical: Text, from: Int, until: Int }

// `capacity` is in litres per hour, for all the outlets together. They can't be opened separately.
pub data Gate {
  name: Text,
  from: Place,
  outlets: List<Outlet>,
  capacity: Size,
  sill_mm: Depth,
  notch: Size = 1,  // flows are in whole litres, so a step of 1 is the same as having no notches
} where notch > 0

pub data Outlet { to: Place, share: Share }

// Fields and gates are in order from the top of the hill down, and ties keep the survey's order.
pub type Farm {
  pub readonly start: Time,
  pub readonly hours: Size,
  pub readonly shift_hours: ShiftHours,
  pub readonly sources: List<Source>,
  pub readonly fields: List<Field>,
  pub readonly gates: List<Gate>,
} where every at in 0..fields.size { spills_downhill(fields, at) }

// A spillway leads to the drain, or to a later field with a lower floor and no higher a brim.
fn spills_downhill(fields: [Field], from: Size) -> Bool {
  high = fields[from]
  match high.spillway {
    :source(_) => false
    :field(to) => from < to < fields.size
      and fields[to].floor_mm < high.floor_mm
      and fields[to].floor_mm + fields[to].brim_mm <= high.floor_mm + high.brim_mm
    :drain => true
  }
}

pub data Invalid { message: Text }

pub Invalid is Shown {
  fn text(self) -> Text { @message }
}

fn figure_at(daily: [Size], hour: Int) -> Size {
  if daily.size == 1 { daily[0] } else { daily[hour / hours_per_day] }
}

// A daily list has a figure for each day, or one for all of them.
pub spec fn figure_on(daily: [Size], day: Int) -> Int {
  daily.get(if daily.size == 1 { 0 } else { day }) else 0
}

pub fn Source.inflow(self, hour: Int) -> Size {
  claim result == figure_on(@litres_per_hour, hour / 24)

  figure_at(@litres_per_hour, hour)
}

pub fn Field.loss(self, hour: Int) -> Size {
  claim result == part_due(@litres_lost_per_day, hour)

  spread(@litres_lost_per_day, hour)
}

pub fn Field.rain(self, hour: Int) -> Size {
  claim result == part_due(@litres_of_rain_per_day, hour)

  spread(@litres_of_rain_per_day, hour)
}

// Spreads a day's litres over its hours, so that they add up to it exactly.
fn spread(litres_per_day: [Size], hour: Int) -> Size {
  claim result == part_due(litres_per_day, hour)

  daily = figure_at(litres_per_day, hour)
  passed = hour % hours_per_day
  daily * (passed + 1) / hours_per_day - daily * passed / hours_per_day
}

pub spec fn part_due(litres_per_day: [Size], hour: Int) -> Int {
  daily = figure_on(litres_per_day, hour / 24)
  daily * (hour % 24 + 1) / 24 - daily * (hour % 24) / 24
}

// The hours of a day add up to its loss or its rain, and each is within a litre of an even part.
pub proof fn spreads_evenly(litres_per_day: [Size], day: Size) {
  spec daily = figure_on(litres_per_day, day)

  claim range_list(0, 24).sum(passed => part_due(litres_per_day, 24 * day + passed)) == daily
  claim every passed in 0..24 {
    -24 < 24 * part_due(litres_per_day, 24 * day + passed) - daily < 24
  }

  spread_so_far(litres_per_day, day, 24)
}

proof fn spread_so_far(litres_per_day: [Size], day: Size, hours: Int) {
  require 0 <= hours <= 24

  claim range_list(0, hours).sum(passed => part_due(litres_per_day, 24 * day + passed))
    == figure_on(litres_per_day, day) * hours / 24

  if hours > 0 { spread_so_far(litres_per_day, day, hours - 1) }
}

pub fn Field.litres_at(self, depth_mm: Int) -> Int { depth_mm * @area_m2 }
pub fn Field.target(self) -> Int { @litres_at(@target_mm) }
pub fn Field.brim(self) -> Int { @litres_at(@brim_mm) }
pub fn Field.safe(self) -> Int { @litres_at(@safe_mm) }

// Rounds to the nearest millimetre.
pub fn Field.depth_mm(self, litres: Int) -> Int { (litres + @area_m2 / 2) / @area_m2 }

pub fn Hold.covers(self, hour: Int) -> Bool { @from <= hour < @until }
pub fn Hold.overlaps(self, from: Int, until: Int) -> Bool { max(@from, from) < min(@until, until) }
pub fn Field.is_held(self, hour: Int) -> Bool { @holds.any(hold => hold.covers(hour)) }

pub fn Field.is_held_during(self, from: Int, until: Int) -> Bool {
  @holds.any(hold => hold.overlaps(from, until))
}

pub fn Gate.only_drains(self) -> Bool { @outlets.all(outlet => outlet.to is :drain) }
pub fn Gate.total_shares(self) -> Int { @outlets.sum(outlet => outlet.share) }
pub fn Gate.has_notches(self) -> Bool { @notch > 1 }

// A gate can be shut, at a whole number of notches up to its capacity, or fully open.
pub spec fn Gate.can_be_set_to(self, litres: Int) -> Bool {
  0 <= litres <= @capacity and (litres % @notch == 0 or litres == @capacity)
}

// A gate's positions number its settings, from 0 for shut up to this one for fully open.
fn Gate.last_position(self) -> Size { @capacity.ceil_div(@notch) }

internal fn Gate.setting_at(self, position: Size) -> Size {
  claim @can_be_set_to(result)

  min(position * @notch, @capacity)
}

internal fn Gate.position_nearest(self, litres: Int) -> Size {
  // No setting is nearer, and a tie goes to the higher one.
  spec chosen = @setting_at(result)
  claim every other: Int {
    if @can_be_set_to(other) {
      (chosen - litres).abs() < (other - litres).abs()
        or ((chosen - litres).abs() == (other - litres).abs() and chosen >= other)
    }
  }

  if litres <= 0 { return 0 }
  if litres >= @capacity { return @last_position() }
  below = litres / @notch
  if 2 * litres < @setting_at(below) + @setting_at(below + 1) { below } else { below + 1 }
}

pub fn Farm.name(self, place: Place) -> Str {
  match place {
    :source(at) => @sources[at].name
    :field(at) => @fields[at].name
    :drain => "drain"
  }
}

// The height of a field's floor, or of a source's water.
pub fn Farm.height_mm(self, place: Place) -> Int {
  match place {
    :source(at) => @sources[at].level_mm
    :field(at) => @fields[at].floor_mm
    :drain => Int.min_value()
  }
}

// The highest that a place's water can stand.
pub fn Farm.top_level_mm(self, place: Place) -> Int {
  @height_mm(place) + if place is :field(at) { @fields[at].brim_mm } else { 0 }
}

// Whether a floor is above any water that could be behind a gate.
pub fn Farm.is_uphill(self, from: Place, to: Place) -> Bool { @height_mm(to) > @top_level_mm(from) }

// Whether water that overflows in a place would reach a field.
internal fn Farm.spills_to(self, from: Place, field: Size) -> Bool {
  @overflow_reaches(from, at => at == field)
}

// Whether it would reach one that's held at some time from this hour on.
internal fn Farm.spills_to_hold(self, from: Place, hour: Int) -> Bool {
  @overflow_reaches(from, at => @fields[at].is_held_during(hour, @hours))
}

// Follows the spillways down from a place, and looks for a field that `matters`.
fn Farm.overflow_reaches(self, from: Place, matters: fn(Size) -> Bool) -> Bool {
  var place = from
  while place is :field(at) {
    if matters(at) { return true }
    place = @fields[at].spillway
  }

  false
}

// Lists the fields that an hour's step may throttle, from the top down. A gate can only fill a
// field to the top level behind it once an hour, however much it and a gate out of the field could
// carry.
pub fn Farm.too_small_fields(self) -> List<Size> {
  var widest_out = List.filled(@fields.size, 0), found = Set<Size>()
  for gate in @gates {
    if gate.from is :field(at) { widest_out[at] = max(widest_out[at], gate.capacity) }
  }

  for gate in @gates {
    for outlet in gate.outlets {
      :field(at) = outlet.to else continue
      litres = @fields[at].litres_at(@top_level_mm(gate.from) - @fields[at].floor_mm)
      if 0 < litres < min(gate.capacity, widest_out[at]) { found.add(at) }
    }
  }

  found.keys().sorted()
}

pub fn Farm.start_volumes(self) -> List<Size> {
  claim result.size == @fields.size
  claim every at, field in @fields { result[at] == field.start_mm * field.area_m2 }

  @fields.map(field => Size(field.litres_at(field.start_mm)))
}

// Without rain or a freeboard, shutting every gate keeps any field safe.
pub fn Farm.needs_room(self) -> Bool {
  @fields.any(
    field => field.safe_mm < field.brim_mm or field.litres_of_rain_per_day.any(litres => litres > 0)
  )
}

// Whether a place is a field with a hold in any hour of a shift.
internal fn Farm.is_held_in_shift(self, place: Place, shift: Int) -> Bool {
  from = shift * @shift_hours
  place is :field(at) and @fields[at].is_held_during(from, from + @shift_hours)
}

pub fn Farm.has_holds_from(self, hour: Int) -> Bool {
  claim every field in @fields {
    every hold in field.holds {
      every later in hour..@hours {
        if hold.from <= later < hold.until { result }
      }
    }
  }

  @fields.any(field => field.is_held_during(hour, @hours))
}

pub fn Farm.has_notches(self) -> Bool { @gates.any(gate => gate.has_notches()) }

pub spec fn Farm.can_be_set_to(self, settings: [Size]) -> Bool {
  settings.size == @gates.size and every at, gate in @gates { gate.can_be_set_to(settings[at]) }
}

internal fn Farm.settings_at(self, positions: [Size]) -> List<Size> {
  claim @can_be_set_to(result)

  List.filled_by(@gates.size, at => @gates[at].setting_at(positions[at]))
}

internal fn Farm.without_notches(self) -> Farm {
  Farm { ..self, gates: @gates.map(gate => Gate { ..gate, notch: 1 }) }
}

// The same farm, with sources that no gate can use up.
internal fn Farm.with_ample_inflow(self) -> Farm {
  ample = Size(@gates.sum(gate => gate.capacity) + 1)
  Farm { ..self, sources: @sources.map(source => Source { ..source, litres_per_hour: [ample] }) }
}

// Whether a field has a hold for just the hours that a treatment asks for.
spec fn holds_for(field: Field, treatment: Treatment, start: Time) -> Bool {
  from = treatment.applied.hours_since_1970 - start.hours_since_1970
  field.holds.any(hold => hold.from == from and hold.until == from + treatment.hold_hours)
}

spec fn has_its_treatments(field: Field, given: Survey) -> Bool {
  every treatment in given.treatments {
    if treatment.field == field.name { holds_for(field, treatment, given.start) }
  }
}

pub fn Farm.new(given: Survey) -> Farm fails Invalid {
  // No treatment is dropped, or given to the wrong field or hours.
  claim if succeeds {
    every treatment in given.treatments {
      result.fields.any(field => field.name == treatment.field)
    }
  }

  claim if succeeds {
    every field in result.fields { has_its_treatments(field, given) }
  }

  hours = given.days * hours_per_day
  if not given.start.plus(hours).is_on_calendar() {
    fail Invalid { message: "the plan runs past the year 9999" }
  }

  check_daily(given.rain_mm_per_day.size, given.days, "the farm", "rain_mm_per_day")
  fields = given.fields.sorted_by(field => -field.elevation_m.units)
  var sites = Sites { by_name: Map() }
  sites.add("drain", Site {
    place: :drain,
    floor_mm: Int.min_value(),
    top_level_mm: Int.min_value(),
  })

  for at, source in given.sources {
    level_mm = source.elevation_m.units
    sites.add(source.name, Site { place: :source(at), floor_mm: level_mm, top_level_mm: level_mm })
  }

  for at, field in fields {
    floor_mm = field.elevation_m.units
    top_level_mm = floor_mm + field.overflow_mm
    sites.add(field.name, Site { place: :field(at), floor_mm, top_level_mm })
  }

  for treatment in given.treatments {
    if not fields.any(field => field.name == treatment.field) {
      fail invalid("treatment {treatment.chemical}", "there is no field called {treatment.field}")
    }
  }

  Farm {
    start: given.start,
    hours,
    shift_hours: given.shift_hours,
    sources: given.sources.map(source => checked_source(source, given.days)),
    fields: fields.map(field => checked_field(field, given, sites)),
    gates: checked_gates(given.gates, sites),
  }
}

fn invalid(subject: Str, problem: Str) -> Invalid { Invalid { message: "{subject}: {problem}" } }

// What a name in the survey stands for.
type Site { place: Place, floor_mm: Int, top_level_mm: Int }
type Sites { by_name: Map<Text, Site> }

fn Sites.add(edit self, name: Str, site: Site) {
  if @by_name.has(name) { fail invalid(name, "that name is already taken") }
  @by_name[name] = site
}

fn Sites.find(self, name: Str, subject: Str) -> Site {
  @by_name.get(name) else fail invalid(subject, "there is no place called {name}")
}

fn check_daily(count: Int, days: Int, subject: Str, list: Str) {
  if count != 1 and count != days {
    fail invalid(subject, "{list} needs one figure, or one for each day")
  }
}

fn checked_source(source: survey.Source, days: Int) -> Source {
  check_daily(source.inflow_m3h.size, days, "source {source.name}", "inflow_m3h")
  Source {
    name: source.name,
    level_mm: source.elevation_m.units,
    litres_per_hour: source.inflow_m3h.map(flow => Size(flow.units)),
  }
}

fn checked_field(field: survey.Field, whole: Survey, sites: Sites) -> Field {
  claim if succeeds {
    result.name == field.name and has_its_treatments(result, whole)
  }

  subject = "field {field.name}"
  check_daily(field.loss_mm_per_day.size, whole.days, subject, "loss_mm_per_day")
  if max(field.depth_mm, field.target_mm) > field.overflow_mm {
    fail invalid(subject, "depth_mm and target_mm can't be above overflow_mm")
  }

  // Nobody can close a spillway, so it has to run downhill however full the lower field is.
  here = sites.find(field.name, subject)
  below = sites.find(field.overflows_to, subject)
  if below.place is :source(_)
      or below.floor_mm >= here.floor_mm
      or below.top_level_mm > here.top_level_mm {
    fail invalid(
      subject,
      "it must overflow to the drain, or to a lower field with no higher a brim",
    )
  }

  treatments = whole.treatments.filter(treatment => treatment.field == field.name)
  Field {
    name: field.name,
    floor_mm: here.floor_mm,
    area_m2: field.area_m2,
    start_mm: field.depth_mm,
    target_mm: field.target_mm,
    brim_mm: field.overflow_mm,
    safe_mm: max(field.overflow_mm - whole.freeboard_mm, 0),
    spillway: below.place,
    litres_lost_per_day: whole_litres(field.loss_mm_per_day, field.area_m2),
    litres_of_rain_per_day: whole_litres(whole.rain_mm_per_day, field.area_m2),
    holds: treatments.map(treatment => {
      from = treatment.applied.hours_after(whole.start)
      Hold { chemical: treatment.chemical, from, until: from + treatment.hold_hours }
    }),
  }
}

fn whole_litres(mm_per_day: [survey.DailyLoss], area_m2: Area) -> List<Size> {
  mm_per_day.map(depth => Size((depth.units * area_m2).ceil_div(100)))
}

fn checked_gates(gates: [survey.Gate], sites: Sites) -> List<Gate> {
  var names = Set<Text>(), with_heights = List<(Int, Gate)>()
  for gate in gates {
    subject = "gate {gate.name}"
    if names.has(gate.name) { fail invalid(subject, "that name is already taken") }
    names.add(gate.name)

    from = sites.find(gate.from, subject)
    if from.place is :drain { fail invalid(subject, "it can't draw from the drain") }
    if from.place is :source(_) and gate.sill_mm > 0 {
      fail invalid(subject, "only a gate out of a field has a sill")
    }

    if from.floor_mm + gate.sill_mm > from.top_level_mm {
      fail invalid(subject, "its sill is above the depth at which its field overflows")
    }

    outlets = checked_outlets(gate, sites, subject)
    checked = Gate {
      name: gate.name,
      from: from.place,
      outlets,
      capacity: gate.capacity_m3h.units,
      sill_mm: gate.sill_mm,
      notch: gate.notch_m3h?.units else 1,
    }

    with_heights.push((from.floor_mm, checked))
  }

  with_heights.sorted_by(((height, _)) => -height).map(((_, gate)) => gate)
}

fn checked_outlets(gate: survey.Gate, sites: Sites, subject: Str) -> List<Outlet> {
  if gate.to.is_empty() { fail invalid(subject, "it leads nowhere") }
  shares = gate.shares else List<Share>.filled(gate.to.size, 1)
  if shares.size != gate.to.size { fail invalid(subject, "it needs one share for each outlet") }

  var outlets = List<Outlet>()
  for at, name in gate.to {
    to = sites.find(name, subject).place
    if to is :source(_) { fail invalid(subject, "it can't feed a source") }
    if name == gate.from or gate.to[..at].has(name) {
      fail invalid(subject, "it names {name} twice")
    }

    outlets.push(Outlet { to, share: shares[at] })
  }

  outlets
}
