// The most water that a plan may leave in each held field, hour by hour.
import ./farm { Farm }
import ./simulation { Forecast }

pub data Ceiling { field: Size, litres: Int }

// It's negative for a field that's below its ceiling.
pub fn Ceiling.excess(self, volumes: [Size]) -> Int { volumes[@field] - @litres }

// There's a list for the end of each hour, up to the last in which a field is held.
pub type Ceilings { by_hour: List<List<Ceiling>> }

pub fn Ceilings.empty() -> Ceilings { Ceilings { by_hour: [] } }

// `litres` is given a field and an hour.
pub fn Ceilings.new(farm: Farm, litres: fn(Size, Size) -> Int) -> Ceilings {
  var by_hour = List<List<Ceiling>>()
  for hour in 0..farm.hours {
    for at, field in farm.fields {
      if not field.is_held(hour) { continue }
      by_hour.grow_to(hour + 1, [])
      by_hour[hour].push(Ceiling { field: at, litres: litres(at, hour) })
    }
  }

  Ceilings { by_hour }
}

// The safe depths, or a forecast's own wherever it doesn't keep to them.
pub fn Ceilings.matching(farm: Farm, forecast: Forecast) -> Ceilings {
  Ceilings.new(
    farm,
    (at, hour) => max(farm.fields[at].safe(), forecast.hours[hour].ledger.volumes[at]),
  )
}

pub fn Ceilings.before(self, hour: Size) -> Ceilings {
  Ceilings { by_hour: @by_hour.first_items(hour) }
}

// No hour from this one on has a ceiling.
pub fn Ceilings.until(self) -> Int { @by_hour.size }

pub fn Ceilings.after(self, hour: Int) -> [Ceiling] {
  if hour < @by_hour.size { @by_hour[hour] } else { [] }
}

// Finds a field that ends an hour above its ceiling.
pub fn Ceilings.too_deep(self, hour: Int, volumes: [Size]) -> Size? {
  @after(hour).first_where(ceiling => ceiling.excess(volumes) > 0)?.field
}
