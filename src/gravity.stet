// The rules for what a gate can carry, which both simulations follow: flow.stet for the figures,
// and onward.stet for the floods that those don't show. Each keeps its own books, and passes in the
// `volumes` in the fields and what's `unused` at the sources.
import ./farm { Farm, Field, Gate, Place }

// An outlet's share of the first so many litres of its gate's setting, in whole litres.
pub fn part_of(litres: Int, share: Int, total_shares: Int) -> Int { litres * share / total_shares }

// The water that can reach a gate.
pub inline fn available(farm: Farm, gate: Gate, volumes: [Int], unused: [Int]) -> Int {
  match gate.from {
    :source(at) => unused[at]
    :field(at) => max(volumes[at] - farm.fields[at].litres_at(gate.sill_mm), 0)
    :drain => panic("no gate draws from the drain")
  }
}

// How much of `offered` runs from one place to another before their surfaces meet, once `drawn`
// litres have left by other outlets. It can be negative, if the water ahead already stands higher.
pub inline fn carried(
  farm: Farm,
  volumes: [Int],
  from: Place,
  to: Place,
  offered: Int,
  drawn: Int,
) -> Int {
  match (from, to) {
    (:source(source), :field(low)) =>
      min(offered, room_below(farm.sources[source].level_mm, farm.fields[low], volumes[low]))
    (:field(high), :field(low)) =>
      until_level(offered, farm.fields[high], volumes[high] - drawn, farm.fields[low], volumes[low])
    else => offered
  }
}

// Whether a shared gate has enough `water` for what's `due` to its outlets, and each could take its
// part even after the others have drawn theirs. `takes` is given an outlet, its part and theirs,
// and says how much of that part would be carried.
pub inline fn all_keep_running<T>(
  outlets: [T],
  water: Int,
  due: fn(T) -> Int,
  takes: fn(T, Int, Int) -> Int,
) -> Bool {
  total = outlets.sum(outlet => due(outlet))
  total <= water and outlets.all(outlet => {
    part = due(outlet)
    part == 0 or takes(outlet, part, total - part) == part
  })
}

// These two compare surfaces. The heights are multiplied by areas, to keep them whole.
pub spec fn is_at_or_below(field: Field, litres: Int, level_mm: Int) -> Bool {
  field.floor_mm * field.area_m2 + litres <= level_mm * field.area_m2
}

pub spec fn is_no_higher(low: Field, low_litres: Int, high: Field, high_litres: Int) -> Bool {
  opaque
  (low.floor_mm * low.area_m2 + low_litres) * high.area_m2
    <= (high.floor_mm * high.area_m2 + high_litres) * low.area_m2
}

// The litres that would bring a field's surface to a level. It's negative if it's already higher.
pub fn room_below(level_mm: Int, field: Field, volume: Int) -> Int {
  field.litres_at(level_mm - field.floor_mm) - volume
}

// How far one field's surface is above another's, multiplied by both areas to keep it whole.
pub fn scaled_head(high: Field, high_volume: Int, low: Field, low_volume: Int) -> i128 {
  i128(high_volume) * low.area_m2 + i128(room_below(high.floor_mm, low, low_volume)) * high.area_m2
}

// How much of `offered` runs from one field to another before their surfaces meet.
pub fn until_level(
  offered: Int,
  high: Field,
  high_volume: Int,
  low: Field,
  low_volume: Int,
) -> Int {
  // Afterward, the lower surface is no higher than the upper one.
  claim result <= offered
  claim is_at_or_below(low, low_volume + result, high.floor_mm + high.brim_mm)
  claim if result > 0 {
    is_no_higher(low, low_volume + result, high, high_volume - result)
  }

  // One more litre would put it higher.
  spec more = max(result, 0) + 1
  claim if more <= offered {
    not is_at_or_below(low, low_volume + more, high.floor_mm + high.brim_mm)
      or not is_no_higher(low, low_volume + more, high, high_volume - more)
  }

  // Water that's passing through can put a field over its brim for a moment, but gains no height by
  // it.
  litres = min(offered, room_below(high.floor_mm + high.brim_mm, low, low_volume))
  head = scaled_head(high, high_volume, low, low_volume)
  both_areas = i128(high.area_m2 + low.area_m2)
  if litres * both_areas <= head { litres } else { min(litres, Int(head / both_areas)) }
}
