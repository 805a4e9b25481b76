// Improves on the fallback by lowering fields through their neighbors. It's a local search, which
// keeps a change if some held field is the better for it and none is the worse.
import ./farm { Farm, Place }
import ./harm { Trouble }
import ./outlook { Outlook }
import ./schedule { Course }
import ./simulation { Water }

// One move can clear the way for another, but later passes gain less and less.
const most_passes = 8

// Changes a course from the shift `first` on, so that it comes closer to the ceilings if the fields
// then hold `opening`. Each change has to be one that `is_allowed`.
pub fn improved(
  outlook: Outlook,
  first: Int,
  opening: Water,
  is_allowed: fn(Course) -> Bool,
) -> Course {
  var search = Search {
    outlook,
    first,
    opening,
    best: judged(outlook, first, opening, outlook.course),
  }

  for _ in 0..most_passes {
    before = copy search.best.troubles
    for gate in reverse 0..outlook.farm.gates.size {
      var windows: List<Window> = [Window { gate, from: first, until: outlook.course.size }]
      while windows.pop() is some(window) {
        if not search.could_help(gate) { break }
        harmed = search.relieve(window, is_allowed) else continue
        windows.append(window.split(outlook.farm, harmed))
      }
    }

    if search.best.troubles == before { break }
  }

  search.best.course
}

// Estimates how full each field could be when the shift `first` begins, and trouble no held field.
// That's its brim, or else the litres that are `wanted`, or else 0. It goes by the figures, and a
// shift that relies on it is checked when it's finished.
pub fn leeway(outlook: Outlook, first: Int, wanted: [Int]) -> List<Size> {
  var volumes: List<Size> = outlook.farm.fields.map(field => Size(field.brim()))
  loop {
    before = copy volumes
    spillers = judged(outlook, first, Water.figures_only(before), copy outlook.course).spillers
    for at, edit litres in volumes {
      if spillers[at] {
        litres = if litres > wanted[at] { wanted[at] } else { 0 }
      }
    }

    if volumes == before { return volumes }
  }
}

// One gate, in the shifts `from..until`.
type Window { gate: Size, from: Int, until: Int }

// Cuts a window in two where one of a field's holds begins or ends, if any does.
fn Window.split(self, farm: Farm, field: Size) -> List<Window> {
  for hold in farm.fields[field].holds {
    for shift in [hold.from.floor_div(farm.shift_hours), hold.until.ceil_div(farm.shift_hours)] {
      if @from < shift < @until {
        return [Window { ..self, until: shift }, Window { ..self, from: shift }]
      }
    }
  }

  []
}

// `troubles` has one for each field. `spillers` are the fields whose water adds to some trouble.
type Judged { course: Course, troubles: List<Trouble>, spillers: List<Bool> }

fn judged(outlook: Outlook, first: Int, opening: Water, take course: Course) -> Judged {
  farm = outlook.farm
  var troubles = List.filled(farm.fields.size, Trouble {}), water = copy opening
  var spillers = List.filled(farm.fields.size, false)
  for at in first * farm.shift_hours..outlook.ceilings.until() {
    settings = course[at / farm.shift_hours]
    harms = harm.play_hour(farm, outlook.ceilings, at, edit water, settings, ledger => {
      for move in ledger.moves {
        if move.way is :spillway and move.from is :field(field) { spillers[field] = true }
      }
    })

    for found in harms { troubles[found.field()].add(found) }
  }

  for at, field in reverse farm.fields {
    spillers[at] = not troubles[at].is_nil()
      or (spillers[at] and field.spillway is :field(below) and spillers[below])
  }

  Judged { course, troubles, spillers }
}

// Finds a field that has more trouble here than in the other.
fn Judged.worse_than(self, other: Judged) -> Size? {
  for at, trouble in @troubles {
    if trouble > other.troubles[at] { return at }
  }

  none
}

type Search { outlook: read Outlook, first: Int, opening: read Water, best: Judged }

fn Search.could_help(self, at: Size) -> Bool {
  gate = @outlook.farm.gates[at]
  gate.from is :field(field) and @best.spillers[field] and not gate.only_drains()
}

// Opens a gate further, first alone and then with the gates beyond it. Returns a held field that
// stood in the way, if one did.
fn Search.relieve(edit self, window: Window, is_allowed: fn(Course) -> Bool) -> Size? {
  harmed = @widen(copy @best.course, window, is_allowed)
  if not @could_help(window.gate) { return none }
  farm = @outlook.farm
  var beyond = gates_beyond(farm, window.gate)
  while not beyond.is_empty() {
    var course = @best.course
    for gate in beyond {
      open_by(edit course, farm, Window { ..window, gate }, farm.gates[gate].capacity)
    }

    flooded = @widen(course, window, is_allowed) else break

    // Try again without the gates into that field, or failing those, into any that spill to it.
    var others = beyond.filter(
      gate => not farm.gates[gate].outlets.any(outlet => outlet.to == :field(flooded))
    )
    if others == beyond {
      others.retain(
        gate => not farm.gates[gate].outlets.any(outlet => farm.spills_to(outlet.to, flooded))
      )
    }

    if others == beyond or not window.split(farm, flooded).is_empty() { return flooded }
    beyond = others
  }

  harmed
}

// Tries ever smaller additions to a gate's setting, and keeps those that help. Returns the first
// field that one of them would have harmed.
fn Search.widen(
  edit self,
  take start: Course,
  window: Window,
  is_allowed: fn(Course) -> Bool,
) -> Size? {
  var course = start, harmed: Size? = none
  var rate: Int = @outlook.farm.gates[window.gate].capacity
  while rate > 0 and @could_help(window.gate) {
    wider = @opened(course, window, rate)
    if wider.worse_than(@best) is some(field) {
      if harmed is none and @opened(course, window, 1).worse_than(@best) is not none {
        return field
      }

      harmed = harmed else field
    } else if @best.worse_than(wider) is none {
      break
    } else if is_allowed(wider.course) {
      @best = @sparing(course, window, rate, wider, is_allowed)
      course = @best.course
    }

    rate = if rate == 1 { 0 } else { rate.ceil_div(2) }
  }

  harmed
}

// Where a gate uses up room that a held field may need, it's opened no wider than helps.
fn Search.sparing(
  self,
  course: Course,
  window: Window,
  rate: Int,
  take wide: Judged,
  is_allowed: fn(Course) -> Bool,
) -> Judged {
  farm = @outlook.farm
  is_scarce = farm.gates[window.gate].outlets.any(
    outlet => farm.spills_to_hold(outlet.to, window.from * farm.shift_hours)
  )
  if not is_scarce { return wide }
  least = rate.partition_point(less => @opened(course, window, less).worse_than(wide) is not none)
  narrow = @opened(course, window, least)
  if is_allowed(narrow.course) { narrow } else { wide }
}

fn Search.opened(self, before: Course, window: Window, rate: Int) -> Judged {
  var course = copy before
  open_by(edit course, @outlook.farm, window, rate)
  judged(@outlook, @first, @opening, course)
}

// The gate goes on to its next notch, and stays shut in the shifts that its own field's holds
// touch.
fn open_by(edit course: Course, farm: Farm, window: Window, rate: Int) {
  gate = farm.gates[window.gate]
  if gate.from is not :field(_) { panic("only a field is lowered") }
  for shift in window.from..window.until {
    if farm.is_held_in_shift(gate.from, shift) { continue }
    edit setting = course[shift][window.gate]
    setting = gate.setting_at((setting + rate).ceil_div(gate.notch))
  }
}

// The gates that could carry a gate's water further on.
fn gates_beyond(farm: Farm, first: Size) -> List<Size> {
  var found = List<Size>(), seen = Set<Place>()
  seen.add(farm.gates[first].from)
  var places = farm.gates[first].outlets.map(outlet => outlet.to)
  while places.pop() is some(place) {
    :field(field) = place else continue
    if seen.has(place) { continue }
    seen.add(place)
    places.push(farm.fields[field].spillway)
    for at, gate in farm.gates {
      if gate.from != place or gate.only_drains() { continue }
      found.push(at)
      for outlet in gate.outlets { places.push(outlet.to) }
    }
  }

  found
}
