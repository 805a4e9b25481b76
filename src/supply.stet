// Brings one portion of water to a field, by trying routes in the simulator. A route is only taken
// if it breaks no hold, leaves room for rain, reaches its field, and takes nothing that another
// field needs.
import ./blame { Rejection }
import ./farm { Farm }
import ./outlook { Outlook }
import ./routes { Leg, Network, Request, Route, Search }
import ./shortcut
import ./shortfalls { Blocker }
import ./trial { Shift, Trial }

// `trial` has a shift's settings so far, and `aims` the litres that each field should end it with.
pub data Supply {
  farm: read Farm,
  network: read Network,
  outlook: read Outlook,
  shift: read Shift,
  trial: read Trial,
  aims: [Int],
  relief: [Size],  // the gates that were opened to make room for rain
}

// A portion starts as a millimetre of depth. When it won't fit, it's divided into more parts, until
// one is just a litre an hour on any field that might have to be primed.
pub fn most_parts(farm: Farm, shift: Shift) -> Int {
  widest = farm.fields.map(field => field.area_m2).max() else panic("a field is being served")
  widest.ceil_div(shift.hours())
}

// The portion goes to the field that asked, or primes one on the way to it.
pub type Outcome = supplied(field: Size, Trial) | blocked(List<Blocker>)

// Tries one route after another, until one works or none is left.
pub fn Supply.portion(self, take request: Request) -> Outcome {
  var blockers = List<Blocker>()
  loop {
    search = Search {
      farm: @farm,
      network: @network,
      shift: @shift,
      trial: @trial,
      aims: @aims,
      relief: @relief,
    }

    route = search.find(request, edit blockers) else break
    trial = @try_route(route, request.field) catch rejection {
      is_worth_reporting = avoid(edit request, route, rejection)
      if is_worth_reporting and not route.diverts() { blockers.push_unique(rejection.blocker) }
      continue
    }

    return :supplied(route.field, trial)
  }

  if blockers.is_empty() { blockers.push(:unconnected) }
  :blocked(blockers)
}

// Changes a request so that the next search finds another route. Returns whether the blocker is
// worth reporting.
fn avoid(edit request: Request, route: Route, rejection: Rejection) -> Bool {
  if route.donors.last() is some(donor)
      and (rejection.blocker is not :would_leak(_, _) | :room_kept(_)
        or not route.eased.is_empty()) {
    // The surplus may lie too low, or be feeding someone, so try fresh water from above.
    request.barred_donors.push(donor)
    return rejection.blocker is :needed_by(_)
  }

  if rejection.blocker is :too_low(gate) and not request.stalled.has(gate) {
    request.stalled.push(gate)
  } else {
    request.barred.push((rejection.leg.gate, rejection.leg.to))
  }

  true
}

fn Supply.try_route(self, route: Route, short: Size) -> Trial {
  var settings = @trial.settings
  for leg in route.legs {
    settings[leg.gate] = min(settings[leg.gate] + leg.change, @farm.gates[leg.gate].capacity)
  }

  for (gate, rate) in route.eased { settings[gate] -= min(rate, settings[gate]) }

  // Most routes fail by the figures alone. For one that doesn't, the check is to try it in full.
  shortcut.figures_first(
    @shift,
    search: shift => @try_settings(shift, settings, route, short),
    confirm: _ => none,
  )
}

fn Supply.try_settings(self, shift: Shift, settings: [Size], route: Route, short: Size) -> Trial {
  trial = @outlook.attempt(shift, copy settings, @trial.volumes) catch refusal {
    if refusal is :no_room(_) and @passed_through(settings, route.field) is some(other) {
      return other
    }

    fail blame.for_refusal(@farm, route, refusal)
  }

  deprived = trial.deprives(@trial, @aims)
  if deprived is none and @is_progress(route, trial) { return trial }
  fail blame.for_no_help(self, route, short, trial, deprived)
}

// A shared gate can still feed the field that's `served`, if the others let their part out again.
fn Supply.passed_through(self, settings: [Size], served: Size) -> Trial? {
  unaided = Trial.new(@farm, @shift, settings) catch _ { return none }
  var wider = copy settings
  for field, litres in unaided.volumes {
    var rate = (litres + unaided.spilled[field] - @trial.volumes[field] - @trial.spilled[field])
      / @shift.hours()
    if rate <= 0 or field == served or not @farm.spills_to_hold(:field(field), @shift.from) {
      continue
    }

    if @farm.fields[field].is_held_during(@shift.from, @shift.until) { continue }
    for at, gate in @farm.gates {
      if gate.from != :field(field) or not (gate.only_drains() or @relief.has(at)) { continue }
      more = min(rate, gate.capacity - wider[at])
      wider[at] += more
      rate -= more
    }
  }

  if wider == settings { return none }
  trial = @outlook.attempt(@shift, wider, @trial.volumes) catch _ { return none }
  if trial.volumes[served] > @trial.volumes[served] and trial.deprives(@trial, @aims) is none {
    trial
  } else {
    none
  }
}

fn Supply.is_progress(self, route: Route, trial: Trial) -> Bool {
  if trial.volumes[route.field] > @trial.volumes[route.field] { return true }

  // A field that's level with a neighbor may not rise at first, as the new water only takes the
  // place of the neighbor's. This can't go on forever, as long as gates are only being opened.
  leg = route.legs[0]
  not route.diverts() and route.eased.is_empty() and @has_delivered(leg, trial)
}

// Whether a trial brings all the extra water that a leg was meant to.
pub fn Supply.has_delivered(self, leg: Leg, trial: Trial) -> Bool {
  trial.delivered(leg.gate, leg.to) - @trial.delivered(leg.gate, leg.to)
    >= leg.rate * @shift.hours()
}
