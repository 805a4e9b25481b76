// Uses the library without the command: plans the example farm, and lists who goes short.
import /src/farm { Farm }
import /src/planner
import /src/report
import /src/survey

const terraces: [u8] = embed "terraces.json"

fn main() {
  farm = Farm.new(survey.parse(terraces.utf8_lossy()))
  for unmet in planner.plan(farm).unmet {
    short = unmet.shortfall
    why = unmet.blockers.map(blocker => report.explain(farm, blocker)).join("; ")
    Console.print(
      "hour {short.hour}: {farm.fields[short.field].name} lacks {short.litres} L: {why}"
    )
  }
}
