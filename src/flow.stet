// How water moves in one hour. Fields gain rain and lose water, then the open gates run from the
// top of the hill down, and then whatever is above a field's brim goes over its spillway.
import ./farm { Farm, Field, Gate, Outlet, Place, figure_on, part_due }
import ./gravity
import ./ledger { Ledger, Move }

// `settings` has the litres per hour that each gate is opened for, and 0 for one that's shut.
pub fn run_hour(farm: Farm, hour: Int, volumes: [Size], settings: [Size]) -> Ledger {
  require volumes.size == farm.fields.size and settings.size == farm.gates.size

  claim result.opening == volumes
  claim has_farms_figures(farm, hour, result)
  claim every move in result.moves { is_lawful(farm, settings, move) }
  claim never_climbs(farm, result)
  claim is_within_brims(farm, result.volumes)

  rain = farm.fields.map(field => field.rain(hour))
  losses = farm.fields.map(field => field.loss(hour))
  var ledger = Ledger.new(volumes, rain, losses, farm.sources.map(source => source.inflow(hour)))
  for gate, setting in settings {
    if setting > 0 { run_gate(edit ledger, farm, settings, gate) }
  }

  for at, field in farm.fields {
    invariant never_climbs(farm, ledger)
    invariant every done in 0..at {
      ledger.volumes[done] <= farm.fields[done].brim_mm * farm.fields[done].area_m2
    }

    litres = ledger.volumes[at] - field.brim()
    if litres > 0 {
      ledger.record(Move { from: :field(at), to: field.spillway, way: :spillway, litres })
    }
  }

  ledger
}

// The books have each source's inflow for that hour, each field's rain, and its loss unless it ran
// dry.
pub spec fn has_farms_figures(farm: Farm, hour: Int, ledger: Ledger) -> Bool {
  ledger.inflow.size == farm.sources.size
    and ledger.opening.size == farm.fields.size
    and every at, source in farm.sources {
      ledger.inflow[at] == figure_on(source.litres_per_hour, hour / 24)
    }
    and every at, field in farm.fields {
      ledger.rain[at] == part_due(field.litres_of_rain_per_day, hour)
        and ledger.lost[at]
          == min(part_due(field.litres_lost_per_day, hour), ledger.opening[at] + ledger.rain[at])
    }
}

// Water leaves a place only through an open gate of its own, for one of that gate's outlets, or
// over its spillway, for the place that the spillway leads to, which is on no higher ground.
pub spec fn is_lawful(farm: Farm, settings: [Size], move: Move) -> Bool {
  match move.way {
    :gate(at) => at < settings.size
      and at < farm.gates.size
      and settings[at] > 0
      and farm.gates[at].from == move.from
      and any outlet in farm.gates[at].outlets { outlet.to == move.to }
    :spillway => move.from is :field(at)
      and at < farm.fields.size
      and farm.fields[at].spillway == move.to
      and height(farm, move.to) <= height(farm, move.from)
  }
}

pub spec fn height(farm: Farm, place: Place) -> Int {
  match place {
    :source(at) if at < farm.sources.size => farm.sources[at].level_mm
    :field(at) if at < farm.fields.size => farm.fields[at].floor_mm
    else => Int.min_value()
  }
}

// Every move ran downhill, judged by the water that it left on its two sides.
pub spec fn never_climbs(farm: Farm, ledger: Ledger) -> Bool {
  every at, move in ledger.moves {
    runs_downhill(
      farm,
      move,
      ledger.litres_after(at + 1, move.from),
      ledger.litres_after(at + 1, move.to),
    )
  }
}

// `behind` and `ahead` are the litres on each side once the move is made.
spec fn runs_downhill(farm: Farm, move: Move, behind: Int, ahead: Int) -> Bool {
  :field(to) = move.to else return move.to is :drain
  low = farm.fields.get(to) else return false
  :field(from) = move.from else return gravity.is_at_or_below(low, ahead, height(farm, move.from))
  high = farm.fields.get(from) else return false
  top_level_mm = high.floor_mm + high.brim_mm
  match move.way {
    :gate(_) => gravity.is_at_or_below(low, ahead, top_level_mm)
      and gravity.is_no_higher(low, ahead, high, behind)
    // The upper field is left full, and the lower one can't stand above its own brim.
    :spillway =>
      behind == high.brim_mm * high.area_m2 and low.floor_mm + low.brim_mm <= top_level_mm
  }
}

// Whether one more litre through a gate would stand higher than the water that it came from.
spec fn would_climb(farm: Farm, ledger: Ledger, gate: Size, to: Place) -> Bool {
  from = farm.gates.get(gate)?.from else return false
  not runs_downhill(
    farm,
    Move { from, to, way: :gate(gate), litres: 1 },
    ledger.litres_after(ledger.moves.size, from) - 1,
    ledger.litres_after(ledger.moves.size, to) + 1,
  )
}

pub spec fn is_within_brims(farm: Farm, volumes: [Size]) -> Bool {
  volumes.size == farm.fields.size
    and every at, field in farm.fields { volumes[at] <= field.brim_mm * field.area_m2 }
}

fn run_gate(edit ledger: Ledger, farm: Farm, settings: [Size], at: Size) {
  require settings[at] > 0
  proved require every move in ledger.moves { is_lawful(farm, settings, move) }
  proved require never_climbs(farm, ledger)

  claim never_climbs(farm, ledger)
  claim ledger.opening == old ledger.opening and ledger.rain == old ledger.rain
  claim ledger.lost == old ledger.lost and ledger.inflow == old ledger.inflow
  claim every move in ledger.moves { is_lawful(farm, settings, move) }

  // The outlets run side by side, each at its share of the setting, until it's level with the water
  // behind the gate or that water is gone. Each stage ends when one of them is about to stop.
  gate = farm.gates[at]
  var stage = Stage { shares: gate.total_shares() }
  while stage.until < settings[at]
      and stage.stopped.size < gate.outlets.size
      and available(ledger, farm, gate) > 0 {
    stage.from = stage.until
    stage.until = stage_end(ledger, farm, gate, stage, settings[at])
    for outlet in gate.outlets {
      due = stage.due(outlet, stage.until)
      poured = pour(edit ledger, farm, at, outlet.to, min(due, available(ledger, farm, gate)))
      if poured < due { stage.stopped.push(outlet.to) }
    }
  }
}

// The litres `from..until` of a gate's setting, and the outlets that can take no more.
type Stage { shares: Int, from: Int = 0, until: Int = 0, stopped: List<Place> = [] }

// An outlet's part of a stage, if that ends at `until`. A gate only runs once, so an outlet has
// either had all of its share so far, or has stopped for the hour.
fn Stage.due(self, outlet: Outlet, until: Int) -> Int {
  if @stopped.has(outlet.to) { return 0 }
  given = if @from == 0 { 0 } else { gravity.part_of(@from, outlet.share, @shares) }
  gravity.part_of(until, outlet.share, @shares) - given
}

// How far the outlets can all keep running. It's at least a litre further, to see which of them
// stops.
fn stage_end(ledger: Ledger, farm: Farm, gate: Gate, stage: Stage, setting: Int) -> Int {
  is_alone = stage.stopped.size + 1 == gate.outlets.size
  if is_alone or all_keep_running(ledger, farm, gate, stage, setting) { return setting }
  least = stage.from + 1
  if not all_keep_running(ledger, farm, gate, stage, least) { return least }
  least + (setting - least).partition_point(
    passed => all_keep_running(ledger, farm, gate, stage, least + passed + 1)
  )
}

inline fn all_keep_running(
  ledger: Ledger,
  farm: Farm,
  gate: Gate,
  stage: Stage,
  until: Int,
) -> Bool {
  gravity.all_keep_running(
    gate.outlets,
    available(ledger, farm, gate),
    due: outlet => stage.due(outlet, until),
    takes: (outlet, part, drawn) => gravity.carried(
      farm, ledger.volumes, gate.from, outlet.to, part, drawn,
    ),
  )
}

fn available(ledger: Ledger, farm: Farm, gate: Gate) -> Int {
  gravity.available(farm, gate, ledger.volumes, ledger.unused)
}

// Moves as much of `offered` through a gate as gravity will carry, and returns how much that is.
fn pour(edit ledger: Ledger, farm: Farm, gate: Size, to: Place, offered: Int) -> Int {
  proved require never_climbs(farm, ledger)

  claim never_climbs(farm, ledger)
  claim if result > 0 {
    ledger.moves
      == old ledger.moves
        + [Move { from: farm.gates[gate].from, to, way: :gate(gate), litres: result }]
  }

  claim if result < offered { would_climb(farm, ledger, gate, to) }

  from = farm.gates[gate].from
  litres = gravity.carried(farm, ledger.volumes, from, to, offered, 0)
  if litres <= 0 { return 0 }
  move = Move { from, to, way: :gate(gate), litres }
  ledger.record(move)
  prove runs_downhill(
    farm,
    move,
    ledger.litres_after(ledger.moves.size, from),
    ledger.litres_after(ledger.moves.size, to),
  )

  litres
}
