import ./samples { built, hillside, paddy, sluice, sprayed }
import ./simulation { Water }
import ./survey { Survey }

// With every gate shut, looks for 1,000 litres an hour for the lowest field. Returns the changes to
// make, and the obstacles.
fn search_lowest(given: Survey) -> (Text, List<Blocker>) {
  farm = built(given)
  network = Network.new(farm)
  shift = Shift { from: 0, until: 1, opening: Water.at_start(farm) }
  trial = Trial.new(farm, shift, List<Size>.filled(farm.gates.size, 0))
  var aims = farm.fields.map(field => field.target())
  aims[aims.size - 1] += 1000
  request = Request { field: farm.fields.size - 1, parts_per_mm: 1 }

  var blockers = List<Blocker>()
  route = Search { farm, network, shift, trial, aims }.find(request, edit blockers)
    else return ("none", blockers)
  (route.legs.map(leg => "{farm.gates[leg.gate].name} {leg.change}").join(", "), blockers)
}

test "a shared gate draws for all its outlets, first from the surplus of the field above" {
  fields = [paddy("top", 3, 51), paddy("a", 2), paddy("b", 1)]
  gates = [sluice("in", "canal", "top"), sluice("fork", "top", "a b")]
  expect search_lowest(hillside(fields, gates)).0 == "fork 2000, in 1000"
}

test "a field's own gate is preferred to a shared one" {
  gates = [sluice("fork", "canal", "a b"), sluice("own", "canal", "b")]
  expect search_lowest(hillside([paddy("a", 2), paddy("b", 1)], gates)).0 == "own 1000"
}

test "each way in has its obstacle named" {
  gates = [
    sluice("wide", "canal", "b"),
    sluice("narrow", "canal", "b", 0.9),
    sluice("ab", "a", "b"),
  ]
  given = hillside([paddy("a", 2), paddy("b", 1)], gates, [sprayed("a", 0, 1)], inflow: [0.5])
  (route, blockers) = search_lowest(given)
  expect route == "none" and blockers == [:gate_full(1), :held_above(0), :source_used_up(0)]
}
