import random
import ./drawn { by_name, stormy_survey }
import ./model
import ./samples { built, hillside, paddy, sluice, sprayed }
import ./survey { DailyRain }

test "the safe numbers of days are just those whose schedules pass the check" {
  set_time_limit(120s)
  var rng = random.new(each(0..300))
  var given = stormy_survey(edit rng)
  given.days = 8
  given.rain_mm_per_day.grow_to(8, DailyRain.units(rng.below(3000)))
  given.treatments.push(sprayed("f1", 24 * 6, 24 * 8))
  farm = built(given)
  expect safe_days(farm) == List.filled_by(8, passed => passed + 1).filter(days => {
    opened = Schedule.of_course(farm, open_for_days(farm, days))
    expect by_name(farm, opened) == model.wide_open_for(given, days)
    simulation.forecast(farm, opened).keeps_holds()
  })
}

// If each start were followed to the end, this would outlast the test's time limit.
test "it's soon found that no start helps with a flood ten years off" {
  holds = [sprayed("b", 24 * 3659, 24 * 3660)]
  fields = [paddy("a", 2, loss: 5), paddy("b", 1, loss: 5)]
  var given = hillside(fields, [sluice("ab", "a", "b")], holds, days: 3660)
  given.rain_mm_per_day = List<DailyRain>.filled(3660, 0)
  given.rain_mm_per_day[3659] = 300
  expect course(built(given)) is none
}
