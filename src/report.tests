// Reads the printed reports as a grower would, and checks every figure against the plain simulator.
import random
import ./drawn { Kind, careless_schedule, notched_survey, random_survey, wet_survey }
import ./model { Hour, Leak, Settings, litres_in }
import ./samples { built, hillside, open_for, paddy, sluice, sprayed }
import ./survey { Field, Survey }
import ./unhindered

// A report, and the hours that the model expects it to describe.
data Reading { given: read Survey, printed: Str, hours: [Hour] }

// The lines under a title, without their indent.
fn lines_under(printed: Str, title: Str) -> List<Text> {
  part = printed.split_text("\n\n").first_where(part => part.starts_with(title))
    else panic("the report has a section called {title}")
  part.lines()[1..].map(line => "{line[2..]}")
}

fn cells(line: Str) -> List<Text> { line.words().map(word => "{word}") }
fn time_at(given: Survey, hour: Int) -> Text { "{given.start.plus(hour)}" }

fn hour_of(given: Survey, text: Str) -> Int {
  (clock.Time.read(text) else panic("{text} is a time")).hours_after(given.start)
}

fn padded_m3(litres: Int) -> Text { "{litres / 1000}.{(litres % 1000).zero_pad(3)}" }
fn m3(litres: Int) -> Text { padded_m3(litres).without_trailing_zeros() }

fn nearest_mm(field: Field, litres: Int) -> Int {
  (2 * litres + field.area_m2) / (2 * field.area_m2)
}

fn Reading.litres(self, field: Field, after_hours: Int) -> Int {
  if after_hours == 0 { return field.depth_mm * field.area_m2 }
  litres_in(@hours[after_hours - 1].water, field.name)
}

fn Reading.check_depths(self) {
  rows = lines_under(@printed, "Depths")[1..].map(line => cells(line))
  expect rows == model.top_down(@given).map(field => {
    var row: List<Text> = [field.name, "{field.target_mm}"]
    for hour in 0..=@hours.size by 24 {
      mark = if model.is_treated(@given, field.name, hour) { "*" } else { "" }
      row.push("{mark}{nearest_mm(field, @litres(field, hour))}")
    }

    row
  })
}

fn Reading.check_cautions(self) {
  var expected = model.top_down(@given)
    .filter(field => model.is_too_small(@given, field))
    .map(
      field => "{field.name} is too small for its gates, so more water may pass through it than is shown"
    )
  expected.append(model.top_down(@given).filter_map(field => @room_line(field)))
  if expected.is_empty() {
    expect not @printed.contains("Cautions")
  } else {
    expect lines_under(@printed, "Cautions") == expected
  }
}

fn Reading.room_line(self, field: Field) -> Text? {
  ends = List
    .filled_by(@hours.size, hour => hour + 1)
    .filter(end => model.is_treated(@given, field.name, end - 1))
  deepest = try ends.min_by(end => (-@litres(field, end), end))
  if @litres(field, deepest) <= model.safe_litres(@given, field) { return none }
  room_mm = field.overflow_mm - @litres(field, deepest).ceil_div(field.area_m2)
  "{field.name} has only {room_mm} mm of room for rain at {time_at(@given, deepest)}"
}

fn Reading.check_balance(self) {
  var expected: List<Int> = [
    @given.fields.sum(field => @litres(field, 0)),
    @hours.sum(hour => hour.inflow),
    @hours.sum(hour => @given.sources.sum(source => litres_in(hour.water, source.name))),
    @hours.sum(hour => hour.lost),
    @hours.sum(hour => hour.transfers.filter(each => each.to == "drain").sum(each => each.litres)),
    @given.fields.sum(field => @litres(field, @hours.size)),
  ]
  rain = @hours.sum(hour => hour.rain)
  if rain > 0 { expected.insert(2, rain) }
  figures = lines_under(@printed, "Water balance").map(line => "{line.cut_last(' ').1 else ""}")
  expect figures == expected.map(litres => padded_m3(litres))
}

// Each unbroken run of hours with the same leak has one line. Then so has each of the fields that
// are `flooded` if water doesn't wait, unless it's already said to overflow.
fn Reading.check_breaches(self, flooded: [Text]) {
  var expected = List<Text>()
  for from, hour in @hours {
    for leak in hour.leaks {
      if from > 0 and @hours[from - 1].leaks.has(leak) { continue }
      var until = from + 1
      while until < @hours.size and @hours[until].leaks.has(leak) { until += 1 }
      expected.push(@breach_line(leak, from, until))
    }
  }

  for field in flooded {
    if @hours.any(hour => hour.leaks.has(Leak { field, through: "spillway" })) { continue }
    expected.push("BROKEN: {field} would overflow, since more water can reach it than is shown")
  }

  if expected.is_empty() { expected.push("No treated water leaves its field.") }
  expect lines_under(@printed, "Holding periods") == expected
}

fn Reading.breach_line(self, leak: Leak, from: Size, until: Size) -> Text {
  litres = @hours[from..until]
    .flat_map(hour => hour.transfers)
    .filter(transfer => transfer.from == leak.field and transfer.through == leak.through)
    .sum(transfer => transfer.litres)
  what = if leak.is_backward {
    "can drain backward through gate {leak.through}"
  } else if leak.through == "spillway" {
    "overflows {m3(litres)} m3 into {model.surveyed(@given, leak.field)?.overflows_to else ""}"
  } else {
    "has gate {leak.through} open, which lets out {m3(litres)} m3"
  }

  hours = List.filled_by(until - from, passed => from + passed)
  sprays = @given.treatments
    .filter(spray => hours.any(hour => model.holds_back(@given, spray, leak.field, hour)))
    .map(spray => "{spray.chemical}")
  period = "from {time_at(@given, from)} to {time_at(@given, until)}"
  "BROKEN: {leak.field} ({sprays.join(", ")}) {what}, {period}"
}

// `reasons` has what the plan gives for a field at the end of a shift. A check gives none.
fn Reading.check_shortfalls(self, reasons: Map<(Text, Int), List<Text>>) {
  shift = @given.shift_hours
  var expected = List<Text>()
  for field in model.top_down(@given) {
    ends = List.filled_by(@hours.size / shift, number => (number + 1) * shift)
    runs = ends.chunks_by(
      end => (2 * @missing(field, end) > field.area_m2, reasons.get((field.name, end)) else [])
    )
    for run in runs {
      if 2 * @missing(field, run[0]) <= field.area_m2 { continue }
      expected.push(@shortfall_line(field, run))
      for reason in reasons.get((field.name, run[0])) else [] { expected.push("  - {reason}") }
    }
  }

  if expected.is_empty() { expected.push("Every field meets its target.") }
  expect lines_under(@printed, "Shortfalls") == expected
}

fn Reading.missing(self, field: Field, hour: Int) -> Int {
  field.target_mm * field.area_m2 - @litres(field, hour)
}

// The millimetres are what the printed depth would lack, so they're never 0.
fn Reading.shortfall_line(self, field: Field, ends: [Int]) -> Text {
  worst = ends.max_by(end => @missing(field, end)) else panic("a run isn't empty")
  lacking_mm = field.target_mm - nearest_mm(field, @litres(field, worst))
  expect lacking_mm > 0
  amount = "{lacking_mm} mm ({m3(@missing(field, worst))} m3)"
  (first, last) = (time_at(@given, ends[0]), time_at(@given, ends[ends.size - 1]))
  if ends.size == 1 { return "{field.name} is {amount} short at {first}" }
  "{field.name} is up to {amount} short from {first} to {last}"
}

fn check_report(
  given: Survey,
  settings: Settings,
  printed: Str,
  reasons: Map<(Text, Int), List<Text>>,
) {
  hours = model.simulate_plainly(given, settings)
  reading = Reading { given, printed, hours }
  reading.check_breaches(unhindered.flooded(given, settings))
  reading.check_cautions()
  reading.check_depths()
  reading.check_shortfalls(reasons)
  reading.check_balance()
}

// The settings that someone would make who followed a plan's table of openings.
fn follow_openings(given: Survey, printed: Str) -> Settings {
  var settings: Settings = Map()
  for line in lines_under(printed, "Gate openings")[1..] {
    [gate, open_day, open_hour, close_day, close_hour, flow] = cells(line) else panic("a bad row")
    litres = (CubicMetres.read(flow) else panic("a bad flow")).units
    from = hour_of(given, "{open_day} {open_hour}")
    for hour in from..hour_of(given, "{close_day} {close_hour}") {
      expect not settings.has((gate, hour))
      settings[(gate, hour)] = litres
    }
  }

  settings
}

fn check_plan(given: Survey) {
  farm = built(given)
  plan = planner.plan(farm)
  printed = of_plan(farm, plan)
  reasons = Map.of(
    plan.unmet,
    unmet => (
      (farm.fields[unmet.shortfall.field].name, unmet.shortfall.hour),
      unmet.blockers.map(blocker => explain(farm, blocker)),
    ),
  )
  expect not printed.contains("BROKEN")
  check_report(given, follow_openings(given, printed), printed, reasons)
}

fn check_careless(edit rng: random.Rng, given: Survey) {
  farm = built(given)
  careless = careless_schedule(edit rng, farm)
  printed = of_check(farm, simulation.forecast(farm, careless))
  check_report(given, drawn.by_name(farm, careless), printed, Map())
}

test "following a plan's printed openings gives its printed depths, shortfalls and balance" {
  set_time_limit(120s)
  var rng = random.new(each(0..300))
  check_plan(random_survey(edit rng, each(Kind.all)))
}

fn check_plan_or_fallback(given: Survey) {
  farm = built(given)
  _ = planner.plan(farm) catch failure {
    check_report(given, model.only_outfalls(given), of_no_safe_plan(farm, failure), Map())
    return
  }

  check_plan(given)
}

test "following a plan for rain, or the fallback if there's none, gives the printed figures" {
  set_time_limit(120s)
  var rng = random.new(each(0..100))
  check_plan_or_fallback(wet_survey(edit rng, each(Kind.all)))
}

test "following a plan for gates with notches gives the printed figures" {
  set_time_limit(120s)
  var rng = random.new(each(0..200))
  check_plan_or_fallback(notched_survey(edit rng, each(Kind.all)))
}

test "a check prints the hours and litres of each breach, and what else comes of a schedule" {
  set_time_limit(120s)
  var rng = random.new(each(0..300))
  given = random_survey(edit rng, each(Kind.all))
  check_careless(edit rng, given)
}

test "a check in the rain prints each breach, and what else comes of a schedule" {
  set_time_limit(120s)
  var rng = random.new(each(0..150))
  given = wet_survey(edit rng, each(Kind.all))
  check_careless(edit rng, given)
}

test "a report has a caution just when the hourly step throttles a ditch" {
  // The dry ditch holds 0, 1 or 2 m3 below the canal. Real water would pass at the narrower gate's
  // rate.
  ditch = Field { ..paddy("ditch", each(20.1, 20, 19.9, 19.8), 0), area_m2: 10, overflow_mm: 200 }
  gates = [
    sluice("in", "canal", "ditch", each(0, 1, 1.001, 2, 50)),
    sluice("out", "ditch", "drain", each(0, 1, 1.001, 2, 50)),
  ]
  farm = built(hillside([ditch], gates))
  forecast = simulation.forecast(farm, open_for(farm, 1, farm.gates.map(gate => gate.capacity)))
  is_throttled =
    0 < forecast.balance().drained < min(farm.gates[0].capacity, farm.gates[1].capacity)
  expect of_check(farm, forecast).contains("ditch is too small") == is_throttled
}

test "each blocker is explained, with the right names" {
  fields = [paddy("a", 2), paddy("b", 1)]
  farm = built(hillside(fields, [sluice("in", "canal", "a"), sluice("ab", "a", "b")]))
  cases: List<(Blocker, Text)> = [
    (:source_used_up(0), "canal has no more water"),
    (:gate_full(1), "gate ab can't carry any more"),
    (:held_above(1), "the water would have to come from b, which is in a holding period"),
    (:would_leak(0, 1), "opening gate in any more would let treated water out of b"),
    (:room_kept(1), "room is kept for rain in b"),
    (:uphill(1, 0), "gate ab would have to run uphill to a"),
    (:too_low(1), "the water behind gate ab doesn't stand high enough"),
    (:needed_by(1), "the water would be taken from b, which needs it"),
    (:no_gain(1), "opening gate ab any more would only take water that already reaches it"),
    (:unconnected, "no gates connect it to a source"),
    (:notches, "the gates are set to their nearest notches"),
  ]
  for (blocker, words) in cases { expect explain(farm, blocker) == words }
}

test "a farm with nothing on it has a report" {
  var given = hillside([], [])
  if each(true, false) { given.sources.clear() }
  check_plan(given)
}

// Its numbers are at the limits in survey.stet.
fn extreme_survey(small_area_m2: Int) -> Survey {
  vast = Field { ..paddy("vast", 9999, 0, "small"), area_m2: 100_000_000, overflow_mm: 10_000 }
  small = Field { ..paddy("small", -10_000, 0, loss: 10_000), area_m2: small_area_m2 }
  fork = survey.Gate {
    ..sluice("fork", "canal", "vast small drain", 1_000_000),
    shares: [1000, 1, 1000],
  }

  gates = [
    fork,
    sluice("step", "vast", "small", 1_000_000),
    sluice("out", "small", "drain", 1_000_000),
  ]
  treatments = [sprayed("small", -999_990, 10), sprayed("vast", 1_000_000, 2_000_000)]
  var given = hillside([vast, small], gates, treatments, inflow: [1_000_000], days: 2)
  given.sources[0].elevation_m = 10_000
  given
}

test "the largest and smallest numbers that a survey allows are worked out exactly" {
  given = extreme_survey(each(1, 100_000_000))
  check_plan(given)
  var rng = random.new(each(0..5))
  check_careless(edit rng, given)
}

test "the finest and the widest notches that a survey allows are worked out exactly" {
  var given = extreme_survey(each(1, 100_000_000))
  notch = each<survey.Notch>(0.001, 0.002, 999_999.999, 1_000_000)
  for edit gate in given.gates { gate.notch_m3h = notch }
  check_plan(given)
}
