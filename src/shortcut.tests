import ./farm { Farm }
import ./samples { built, hillside, paddy, sluice, sprayed }
import ./trial { Trial }

// The canal spills through a small field into a held one with room for 100 m3, but the figures only
// pass on 4 m3 an hour. Returns the first of some flows that's safe for a shift, and whether each
// search for it looked for floods.
fn first_safe(flows: [Size]) -> (Size?, List<Bool>) {
  fields = [paddy("box", 19.7, 100, "held", area_m2: 20), paddy("held", 1, 0)]
  farm = built(hillside(fields, [sluice("in", "canal", "box")], [sprayed("held", 0, 24)]))
  real = Shift.first(farm)
  var searches = List<Bool>()
  found = figures_first(
    real,
    search: shift => {
      searches.push(not shift.opening.skips_floods())
      flows.first_where(flow => keeps_holds(farm, shift, flow)).map(flow => Size(flow))
    },
    confirm: flow => if keeps_holds(farm, real, try flow) { some(flow) } else { none },
  )

  (found, searches)
}

fn keeps_holds(farm: Farm, shift: Shift, flow: Size) -> Bool {
  _ = Trial.new(farm, shift, [flow]) catch _ { return false }
  true
}

test "an answer by the figures is kept if it hides no flood, and is otherwise found again in full" {
  expect first_safe([8000, 50_000]) == (8000, [false])
  expect first_safe([50_000, 8000]) == (8000, [false, true])
}
