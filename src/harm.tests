import ./groups
import ./small_shows {
  model_channels, model_harm, model_has_needless_retune, model_retunes, random_settings, small_show,
  with_today,
}
import ./theater_shows { divided_show, theater_show }

test "harm is what the model counts" (seed: Int) {
  drawn = each(small_show(seed), theater_show(seed))
  settings = random_settings(drawn, seed)
  found = of_plan(drawn, settings)
  expect (found.direct, found.total) == model_harm(drawn, settings)
}

test "the least harmful plan wins, and then the one with the fewest retunes" (seed: Int) {
  small = with_today(small_show(seed), seed)
  plans = List.filled_by(6, at => random_settings(small, seed ^ at))
  best = least(small, plans)
  expect (model_harm(small, best), model_retunes(small, best))
    == plans.map(plan => (model_harm(small, plan), model_retunes(small, plan))).min()
}

test "settling any plan adds no harm, and leaves no needless retune" (seed: Int, start: Int) {
  drawn = with_today(each(small_show(seed), theater_show(seed)), seed)
  var solver = Solver(drawn), settings = random_settings(drawn, start)
  before = model_harm(drawn, settings)
  settle(drawn, edit solver, edit settings)
  expect model_harm(drawn, settings) <= before
  expect not model_has_needless_retune(drawn, settings)
  for mic, setting in settings { expect model_channels(drawn, mic).has(setting) }
}

test "separating groups changes no harm or retunes, and leaves a plan settled" (
  seed: Int,
  start: Int,
) {
  drawn = with_today(divided_show(seed), seed)
  var solver = Solver(drawn), settings = random_settings(drawn, start)
  numbers = groups.numbers(drawn)
  for number in Set.of(numbers) {
    group = drawn.mic_ids().filter(mic => numbers[mic] == number)
    own = groups.own_show(drawn, group)
    var own_solver = Solver(own), own_settings = group.map(mic => settings[mic])
    settle(own, edit own_solver, edit own_settings)
    for at, mic in group { settings[mic] = own_settings[at] }
  }

  before = (model_harm(drawn, settings), model_retunes(drawn, settings))
  separate_groups(drawn, edit settings)
  expect (model_harm(drawn, settings), model_retunes(drawn, settings)) == before
  if drawn.has_today() {
    expect drawn.mic_ids().all(mic => better_channel(drawn, edit solver, settings, mic) is none)
  }
}
