import ./testing/model { model_harm, model_retunes }
import ./testing/shows { random_settings, small_show, theater_show, with_today }

test "harm is what the model counts" (seed: Int) {
  drawn = each(small_show(seed), theater_show(seed))
  settings = random_settings(drawn, seed)
  found = of_plan(drawn, settings)
  expect (found.direct, found.total) == model_harm(drawn, settings)
}

test "the least harmful plan wins, and then the one with the fewest retunes" (seed: Int) {
  small = with_today(small_show(seed), seed)
  plans = List.filled_by(6, at => random_settings(small, seed ^ at))
  best = least(small, plans)
  expect (model_harm(small, best), model_retunes(small, best))
    == plans.map(plan => (model_harm(small, plan), model_retunes(small, plan))).min()
}
