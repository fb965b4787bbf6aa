import ./small_shows { model_harm, model_retunes, random_settings, small_show, with_today }
import ./theater_shows { theater_show }

test "harm is what the model counts" (seed: Int) {
  drawn = each(small_show(seed), theater_show(seed))
  settings = random_settings(drawn, seed)
  found = of_plan(drawn, settings)
  expect (found.direct, found.total) == model_harm(drawn, settings)
}

test "the least harmful plan wins, and then the one with the fewest retunes" (seed: Int) {
  small = with_today(small_show(seed), seed)
  plans = List.filled_by(6, at => random_settings(small, seed ^ at))
  best = least(small, plans)
  expect (model_harm(small, best), model_retunes(small, best))
    == plans.map(plan => (model_harm(small, plan), model_retunes(small, plan))).min()
}
