// Writes plans and forecasts out for people to read.

pub module

import unicode { Align }
import ./clock { hours_per_day }
import ./farm { Farm }
import ./freeboard
import ./holds { Breach }
import ./planner { NoSafePlan, Plan }
import ./schedule { Schedule, cubic_metres }
import ./shortfalls { Blocker, Shortfall }
import ./simulation { Forecast }
import ./survey { CubicMetres }

pub fn of_check(farm: Farm, forecast: Forecast) -> Text {
  short = shortfalls.find(farm, forecast).map(shortfall => (shortfall, List<Text>()))
  forecast_sections(farm, forecast, short).join("\n")
}

pub fn of_plan(farm: Farm, plan: Plan) -> Text {
  openings = section("Gate openings", opening_lines(farm, plan.schedule), "Every gate stays shut.")
  short = plan.unmet.map(
    unmet => (unmet.shortfall, unmet.blockers.map(blocker => explain(farm, blocker)))
  )
  "{openings}\n{forecast_sections(farm, plan.forecast, short).join("\n")}"
}

pub fn of_no_safe_plan(farm: Farm, failure: NoSafePlan) -> Text {
  "{failure} With only the outfalls open:\n\n{of_check(farm, failure.fallback)}"
}

pub fn explain(farm: Farm, blocker: Blocker) -> Text {
  match blocker {
    :source_used_up(source) => "{farm.sources[source].name} has no more water"
    :gate_full(gate) => "gate {farm.gates[gate].name} can't carry any more"
    :held_above(field) =>
      "the water would have to come from {farm.fields[field].name}, which is in a holding period"
    :would_leak(gate, field) => "opening gate {farm.gates[gate].name} any more would let treated water out of {farm.fields[field].name}"
    :room_kept(field) => "room is kept for rain in {farm.fields[field].name}"
    :uphill(gate, field) =>
      "gate {farm.gates[gate].name} would have to run uphill to {farm.fields[field].name}"
    :too_low(gate) => "the water behind gate {farm.gates[gate].name} doesn't stand high enough"
    :needed_by(field) => "the water would be taken from {farm.fields[field].name}, which needs it"
    :no_gain(gate) =>
      "opening gate {farm.gates[gate].name} any more would only take water that already reaches it"
    :unconnected => "no gates connect it to a source"
    :notches => "the gates are set to their nearest notches"
  }
}

fn opening_lines(farm: Farm, schedule: Schedule) -> List<Text> {
  var rows = schedule.openings().map(opening => opening.cells(farm))
  if rows.is_empty() { return [] }
  rows.insert(0, ["gate", "open", "close", "m3/h"])
  table_lines(rows, word_columns: 3)
}

// Each shortfall comes with its reasons, if any are known.
fn forecast_sections(
  farm: Farm,
  forecast: Forecast,
  short: [(Shortfall, List<Text>)],
) -> List<Text> {
  var sections: List<Text> = [
    section("Holding periods", breach_lines(farm, forecast), "No treated water leaves its field."),
    section("Depths in mm (* in a holding period)", depth_lines(farm, forecast)),
    section("Shortfalls", shortfall_lines(farm, short), "Every field meets its target."),
    section("Water balance in m3", balance_lines(forecast)),
  ]
  cautions = caution_lines(farm, forecast)
  if not cautions.is_empty() { sections.insert(1, section("Cautions", cautions)) }
  sections
}

fn section(title: Str, lines: [Text], if_empty: Str = "") -> Text {
  body: Text = if lines.is_empty() { if_empty } else { lines.join("\n  ") }
  "{title}\n  {body}\n"
}

// The first few columns hold words, and the others hold numbers.
fn table_lines(rows: [List<Text>], word_columns: Int = 1) -> List<Text> {
  alignments =
    List.filled_by(rows[0].size, at => if at < word_columns { Align.left } else { Align.right })
  unicode.format_table(rows, alignments).lines().map(line => "{line}")
}

// The same breach in each of the hours `from..until`, and the water that it let out.
type Incident { breach: Breach, from: Int, until: Int, litres: Int = 0 }

fn incidents(forecast: Forecast) -> List<Incident> {
  var found = List<Incident>(), latest = Map<Breach, Size>()
  for at, hour in forecast.hours {
    for breach in hour.breaches {
      goes_on = latest.get(breach) is some(last) and found[last].until == at
      if not goes_on {
        latest[breach] = found.size
        found.push(Incident { breach, from: at, until: at })
      }

      edit incident = found[latest.get(breach) else panic("it was just added")]
      incident.until += 1
      incident.litres += breach.litres_let_out(hour.ledger)
    }
  }

  found
}

fn breach_lines(farm: Farm, forecast: Forecast) -> List<Text> {
  shown = incidents(forecast).map(incident => {
    field = farm.fields[incident.breach.field]
    amount = "{cubic_metres(incident.litres)} m3"
    what = match incident.breach.cause {
      :open_gate(gate) => "has gate {farm.gates[gate].name} open, which lets out {amount}"
      :backflow(gate) => "can drain backward through gate {farm.gates[gate].name}"
      :overflow => "overflows {amount} into {farm.name(field.spillway)}"
    }

    holds = field.holds.filter(hold => hold.overlaps(incident.from, incident.until))
    chemicals = holds.map(hold => hold.chemical).join(", ")
    "BROKEN: {field.name} ({chemicals}) {what}, {period(farm, incident.from, incident.until)}"
  })

  hidden = forecast.hidden_floods().map(
    at => "BROKEN: {farm.fields[at].name} would overflow, since more water can reach it than is shown"
  )
  shown + hidden
}

fn caution_lines(farm: Farm, forecast: Forecast) -> List<Text> {
  too_small = farm.too_small_fields().map(
    at => "{farm.fields[at].name} is too small for its gates, so more water may pass through it than is shown"
  )
  too_deep = freeboard.peaks(farm, forecast).map(
    peak => "{farm.fields[peak.field].name} has only {peak.room_mm} mm of room for rain at {farm.start.plus(peak.hour)}"
  )
  too_small + too_deep
}

fn period(farm: Farm, from: Int, until: Int) -> Text {
  first = farm.start.plus(from)
  if from == until { "at {first}" } else { "from {first} to {farm.start.plus(until)}" }
}

fn depth_lines(farm: Farm, forecast: Forecast) -> List<Text> {
  days = farm.hours / hours_per_day
  var header: List<Text> = ["field", "target", "start"]
  for day in 1..=days { header.push("day {day}") }

  var rows: List<List<Text>> = [header]
  for at, field in farm.fields {
    var row: List<Text> = [field.name, "{field.target_mm}"]
    for day in 0..=days {
      hour = day * hours_per_day
      mark = if field.is_held(hour) { "*" } else { "" }
      row.push("{mark}{field.depth_mm(forecast.volumes_after(hour)[at])}")
    }

    rows.push(row)
  }

  table_lines(rows)
}

// Shifts in a row that leave a field short for the same reasons share an entry.
fn shortfall_lines(farm: Farm, short: [(Shortfall, List<Text>)]) -> List<Text> {
  var lines = List<Text>(), first = 0
  for at, (shortfall, reasons) in short {
    goes_on = short.get(at + 1) is some((next, next_reasons))
      and next.field == shortfall.field
      and next.hour == shortfall.hour + farm.shift_hours
      and next_reasons == reasons
    if goes_on { continue }

    field = farm.fields[shortfall.field]
    worst = short[first..at + 1].map(entry => entry.0.litres).max() else panic("it has this one")
    amount =
      "{field.target_mm - field.depth_mm(field.target() - worst)} mm ({cubic_metres(worst)} m3)"
    at_most = if first == at { "" } else { "up to " }
    lines.push(
      "{field.name} is {at_most}{amount} short {period(farm, short[first].0.hour, shortfall.hour)}"
    )
    for reason in reasons { lines.push("  - {reason}") }
    first = at + 1
  }

  lines
}

fn balance_lines(forecast: Forecast) -> List<Text> {
  balance = forecast.balance()
  var rows: List<List<Text>> = [
    balance_row("  in the fields at the start", balance.at_start),
    balance_row("+ inflow", balance.inflow),
    balance_row("- inflow not taken", balance.unused),
    balance_row("- daily losses", balance.lost),
    balance_row("- sent to the drain", balance.drained),
    balance_row("= in the fields at the end", balance.at_end),
  ]
  if balance.rain > 0 { rows.insert(2, balance_row("+ rain", balance.rain)) }
  table_lines(rows)
}

fn balance_row(label: Str, litres: Int) -> List<Text> { [label, CubicMetres.units(litres).text()] }
