// Audits what a plan says about its shortfalls. A blocker has to lie on a way to the field that's
// short, and be borne out by the forecast. Between them, they have to block every way.
import ./farm { Farm, Place }
import ./ledger { Ledger }
import ./model { is_treated }
import ./planner { Plan, Unmet }
import ./shortfalls { Blocker }
import ./survey { Survey }

// A gate or a spillway that water would pass. `step` is the litres an hour that it has to carry for
// one litre an hour to reach the field that's short, since a shared gate feeds all its outlets.
pub data Link { from: Place, to: Size, gate: Size?, step: Int }

// The links from a field up to some place, with none visited twice.
pub type Path = List<Link>

// One shortfall, and every path that leads to its field.
data Case {
  given: read Survey,
  farm: read Farm,
  plan: read Plan,
  unmet: read Unmet,
  paths: [Path],
  most_slack: Int,
}

// Rounding may leave a step's worth of litres over, but no more than `most_slack`.
pub fn audit_shortfalls(given: Survey, farm: Farm, plan: Plan, most_slack: Int) {
  for at, field in farm.fields {
    paths = paths_to(farm, at, [], 1)
    for hour in given.shift_hours..=48 by given.shift_hours {
      missing = field.target_mm * field.area_m2 - plan.forecast.hours[hour - 1].ledger.volumes[at]
      listed =
        plan.unmet.filter(unmet => unmet.shortfall.field == at and unmet.shortfall.hour == hour)
      expect listed.size == if F64(missing) / F64(field.area_m2) > 0.5 { 1 } else { 0 }
      for unmet in listed {
        expect unmet.shortfall.litres == missing and not unmet.blockers.is_empty()
        if Case { given, farm, plan, unmet, paths, most_slack }.fault() is some(fault) {
          panic("{fault}: {unmet}")
        }
      }
    }
  }
}

fn Case.fault(self) -> Text? {
  for blocker in @unmet.blockers {
    if not @is_true(blocker) { return "{blocker} isn't true" }
  }

  for path in @paths {
    if is_usable(@farm, path) and not @is_blocked(path) { return "nothing blocks {path}" }
  }

  none
}

// `below` is the path that's been followed up to `field` so far.
pub fn paths_to(farm: Farm, field: Size, below: [Link], rate: Int) -> List<Path> {
  var links = List<Link>()
  for at, gate in farm.gates {
    outlet = gate.outlets.first_where(outlet => outlet.to == :field(field)) else continue
    step = (rate * gate.total_shares()).ceil_div(outlet.share)
    links.push(Link { from: gate.from, to: field, gate: at, step })
  }

  for at, above in farm.fields {
    if above.spillway != :field(field) { continue }
    links.push(Link { from: :field(at), to: field, gate: none, step: rate })
  }

  var paths = List<Path>()
  for link in links {
    if below.any(passed => link.from == :field(passed.to)) { continue }
    path = below + [link]
    paths.push(path)
    if link.from is :field(feeder) and not is_uphill(farm, link) {
      paths.append(paths_to(farm, feeder, path, link.step))
    }
  }

  paths
}

fn top_level_mm(farm: Farm, place: Place) -> Int {
  farm.height_mm(place) + if place is :field(at) { farm.fields[at].brim_mm } else { 0 }
}

fn is_uphill(farm: Farm, link: Link) -> Bool {
  farm.fields[link.to].floor_mm > top_level_mm(farm, link.from)
}

pub fn is_from_source(farm: Farm, path: Path) -> Bool {
  top = path[path.size - 1]
  top.from is :source(_) and not is_uphill(farm, top)
}

// Whether a path starts at a source, and only overflows into fields that no gates connect to one.
pub fn is_usable(farm: Farm, path: Path) -> Bool {
  is_from_source(farm, path)
    and path.all(link => link.gate is not none or not is_fed_by_gates(farm, link.to))
}

fn is_fed_by_gates(farm: Farm, field: Size) -> Bool {
  paths_to(farm, field, [], 1).any(path => {
    is_from_source(farm, path)
      and path.all(link => link.gate is some(gate) and farm.gates[gate].capacity > 0)
      and can_be_climbed(farm, path)
  })
}

// Whether each step up is to a floor below the top level of every place that the water has passed.
fn can_be_climbed(farm: Farm, path: Path) -> Bool {
  for at, link in path {
    floor_mm = farm.fields[link.to].floor_mm
    if floor_mm <= farm.height_mm(link.from) { continue }
    if path[at..].any(passed => top_level_mm(farm, passed.from) <= floor_mm) { return false }
  }

  true
}

fn Case.is_blocked(self, path: Path) -> Bool {
  path.any(link => @unmet.blockers.any(blocker => @stands_at(blocker, link)))
}

fn Case.is_true(self, blocker: Blocker) -> Bool {
  if blocker is :room_kept(field) { return @may_need_room(field) }
  if blocker is :unconnected { return not @paths.any(path => is_from_source(@farm, path)) }
  @paths.any(path => {
    top = path[path.size - 1]
    @stands_at(blocker, top) and @is_borne_out(blocker, min(top.step + 1, @most_slack))
  })
}

// Whether a blocker is about this link, or the water behind it.
fn Case.stands_at(self, blocker: Blocker, link: Link) -> Bool {
  if is_uphill(@farm, link) {
    return blocker is :uphill(gate, field) and link.gate == gate and link.to == field
  }

  match blocker {
    :source_used_up(source) => link.from == :source(source)
    :gate_full(gate) | :too_low(gate) => link.gate == gate
    :held_above(field) => link.from == :field(field)
    :would_leak(gate, field) =>
      link.gate == gate and @disturbed_by(gate).any(place => @reaches(place, field))
    :room_kept(field) => link.gate is some(gate) and @is_joined(gate, field)
    :no_gain(gate) => link.gate == gate
    :needed_by(field) => field != @unmet.shortfall.field and @reaches(link.from, field)
    :uphill(_, _) | :unconnected | :notches => false
  }
}

// Whether a field is held in this shift or a later one, with rain still to come or a freeboard.
fn Case.may_need_room(self, field: Size) -> Bool {
  from = @unmet.shortfall.hour - @given.shift_hours
  hours = List.filled_by(@farm.hours - from, passed => from + passed)
  hours.any(hour => is_treated(@given, @farm.fields[field].name, hour))
    and (@given.freeboard_mm > 0
      or hours.any(hour => @plan.forecast.hours[hour].ledger.rain.sum() > 0))
}

// Whether a gate's outlets are joined to a field by spillways and gates between fields. These count
// in both directions, since a fuller neighbor takes less of the water that has to be let out.
fn Case.is_joined(self, gate: Size, field: Size) -> Bool {
  var joins = List<(Place, Place)>()
  for at, above in @farm.fields { joins.push((:field(at), above.spillway)) }
  for other in @farm.gates {
    for outlet in other.outlets { joins.push((other.from, outlet.to)) }
  }

  var reached: List<Place> = [:field(field)]
  for _ in @farm.fields {
    for (a, b) in joins {
      if a is :field(_) and reached.has(b) { reached.push_unique(a) }
      if b is :field(_) and reached.has(a) { reached.push_unique(b) }
    }
  }

  @farm.gates[gate].outlets.any(outlet => reached.has(outlet.to))
}

// A gate raises its outlets and lowers its supply, and water backs up in the fields that feed those
// outlets. Any of them could then make a held field below it leak.
fn Case.disturbed_by(self, at: Size) -> List<Place> {
  gate = @farm.gates[at]
  List<Place>.filled_by(@farm.fields.size, field => :field(field)).filter(place => {
    place == gate.from
      or gate.outlets.any(outlet => outlet.to is :field(field) and @reaches(place, field))
  })
}

fn Case.setting(self, gate: Size) -> Int {
  @plan.schedule.settings[@unmet.shortfall.hour - 1][gate]
}

// Whether a field is this place, or is fed from it by spillways and the gates that are open.
fn Case.reaches(self, from: Place, field: Size) -> Bool {
  var reached: List<Place> = [from], next = 0
  while next < reached.size {
    place = reached[next]
    next += 1
    if place is :field(at) { reached.push_unique(@farm.fields[at].spillway) }
    for at, gate in @farm.gates {
      if gate.from != place or @setting(at) == 0 { continue }
      for outlet in gate.outlets { reached.push_unique(outlet.to) }
    }
  }

  reached.has(:field(field))
}

// Whether the forecast agrees with a blocker, give or take `slack` litres an hour.
fn Case.is_borne_out(self, blocker: Blocker, slack: Int) -> Bool {
  end = @unmet.shortfall.hour
  hours = List.filled_by(@given.shift_hours, back => end - 1 - back)
  forecast = @plan.forecast
  match blocker {
    :source_used_up(source) => hours.any(hour => forecast.hours[hour].ledger.unused[source] < slack)
    :gate_full(gate) => @farm.gates[gate].capacity - @setting(gate) < slack
    :held_above(field) | :would_leak(_, field) =>
      hours.any(hour => is_treated(@given, @farm.fields[field].name, hour))
    :too_low(gate) =>
      hours.any(hour => has_stalled(@farm, gate, forecast.hours[hour].ledger, @over_shift(slack)))
    :needed_by(field) =>
      forecast.volumes_after(end)[field] < @farm.fields[field].target() + @over_shift(slack)
    :room_kept(field) => @may_need_room(field)
    :no_gain(_) => hours.any(
      hour => forecast.hours[hour].ledger.moves.any(
        move => move.to == :field(@unmet.shortfall.field)
      )
    )
    :uphill(_, _) | :unconnected => true  // These only depend on the lie of the land.
    :notches => false                     // These farms have none.
  }
}

fn Case.over_shift(self, slack: Int) -> Int { min(slack * @given.shift_hours, @most_slack) }

// Whether the water behind a gate is down to its sill, or to the surface of one of its outlets.
fn has_stalled(farm: Farm, at: Size, ledger: Ledger, slack: Int) -> Bool {
  gate = farm.gates[at]
  top_mm = top_level_mm(farm, gate.from)
  behind = min(surface_mm(farm, gate.from, ledger, at, -slack), F64(top_mm))
  if gate.from is :field(_) and behind <= F64(farm.height_mm(gate.from) + gate.sill_mm) {
    return true
  }

  gate.outlets.any(outlet => {
    farm.height_mm(outlet.to) <= top_mm and behind <= surface_mm(farm, outlet.to, ledger, at, slack)
  })
}

// A place's surface just after a gate has run.
fn surface_mm(farm: Farm, place: Place, ledger: Ledger, gate: Size, extra_litres: Int) -> F64 {
  height = F64(farm.height_mm(place))
  :field(at) = place else return height
  var litres = ledger.opening[at] + ledger.rain[at] - ledger.lost[at] + extra_litres
  for move in ledger.moves {
    if not (move.way is :gate(earlier) and earlier <= gate) { continue }
    if move.to == place { litres += move.litres }
    if move.from == place { litres -= move.litres }
  }

  height + F64(litres) / F64(farm.fields[at].area_m2)
}
