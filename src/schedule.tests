import ./samples { built, hillside, paddy, sluice }

const header = "gate,open,close,flow_m3h\n"

fn one_gate(name: Str = "g") -> Farm {
  built(hillside([paddy("a", 1)], [sluice(name, "canal", "a")]))
}

fn complaint(text: Str) -> Text {
  _ = parse(text, one_gate()) catch e { return "{e}" }
  "none"
}

test "rows may come in any order, and a blank flow opens the gate fully" {
  rows = "g, 2027-05-01 09:00, 2027-05-01 10:00, \ng,2027-05-01 07:00,2027-05-01 09:00,1.5\n"
  schedule = parse(header + rows, one_gate())
  expect schedule.settings[..5].map(gates => gates[0]) == [0, 1500, 1500, 100_000, 0]
}

test "a row that can't be followed is refused, with its line" {
  (row, problem) = each(
    ("h,2027-05-01 09:00,2027-05-01 10:00,", "there is no gate called h"),
    ("g,2027-05-01 09:00,2027-05-01 09:00,", "gate g has to open before it closes"),
    ("g,2027-05-01 05:00,2027-05-01 06:00,", "gate g can only be scheduled from"),
    ("g,2027-05-02 05:00,2027-05-02 07:00,", "gate g can only be scheduled from"),
    ("g,2027-05-01 09:00,2027-05-01 10:00,100.001", "gate g can't carry more than 100 m3/h"),
    ("g,2027-05-01 07:00,2027-05-01 10:00,0", "gate g is already open"),
  )
  text = "{header}g,2027-05-01 06:00,2027-05-01 08:00,\n{row}"
  expect complaint(text).starts_with("line 3: {problem}")
}

test "a schedule needs its header" {
  expect complaint(each("", "g,2027-05-01 06:00,2027-05-01 08:00,1")).contains("the first line")
}

test "a schedule reads back as it was written" (flows: [u8; 24]) {
  farm = one_gate(each("g", "=1+1", `Ann's, "old"`, "'=x"))
  var schedule = Schedule.all_shut(farm)
  for hour, flow in flows {
    schedule.add(farm, Opening {
      gate: 0,
      from: hour,
      until: hour + 1,
      litres_per_hour: Int(flow) % 3 * 1001,
    })
  }

  expect parse(schedule.to_csv(farm), farm) == schedule
}

test "any gate's name reads back as it was written" (name: survey.Name) {
  farm = one_gate(name)
  var schedule = Schedule.all_shut(farm)
  schedule.add(farm, Opening { gate: 0, from: 1, until: 24, litres_per_hour: 1 })
  expect parse(schedule.to_csv(farm), farm) == schedule
}

test "a slip that could hide an opening from the check is refused" {
  row = "g,2027-05-01 09:00,2027-05-01 10:00"
  (text, problem) = each(
    ("gate,open,close,flow_m3h,note\n{row},0,\"oops\n{row},5,\n", "a quote isn't closed"),
    ("gate,open,close,flow_m3h, flow_m3h\n{row},0,5\n", "two columns have the same name"),
    ("gate,open,close,flow_m3h,note\r{row},5,\r", "a CR isn't followed by an LF"),
    ("{header}{row},0,5\n", "a different number of cells"),
    ("{header}{row},0.0004\n", "at most 3 decimal places"),
  )
  expect complaint(text).contains(problem)
}
