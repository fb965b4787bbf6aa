import ./show_file
import ./testing/model {
  model_channels, model_fewest_retunes, model_plans, model_retunes, model_unstuck_clashes,
}
import ./testing/shows { small_show, with_today }

fn searched(show: Show, work_limit: Int) -> (List<Hz>?, Bound) {
  var solver = Solver(show), bound = Bound(show)
  found = search(show, edit solver, work_limit, edit bound)
  (found, bound)
}

test "finds the fewest retunes that trying every plan does" (seed: Int) {
  small = with_today(small_show(seed), seed)
  (found, bound) = searched(small, Int.max_value())
  plans = model_plans(small).filter(plan => model_unstuck_clashes(small, plan).is_empty())
  expect bound.is_hopeless == (found is none)
  if found is some(settings) {
    least = bound.least_retunes
    expect model_unstuck_clashes(small, settings).is_empty()
    for mic, setting in settings { expect model_channels(small, mic).has(setting) }
    expect model_retunes(small, settings) == least
    expect plans.map(plan => model_retunes(small, plan)).min() == least
    expect model_fewest_retunes(small) == if has_stuck_clash(small) { none } else { least }
  } else {
    expect plans.is_empty()
  }
}

test "a search that's cut short rules out no clean plan" (seed: Int, work: u8) {
  small = with_today(small_show(seed), seed)
  (_, bound) = searched(small, work)
  if model_fewest_retunes(small) is some(least) {
    expect not bound.is_hopeless and bound.least_retunes <= least
  }
}

test "one that's in no clash is retuned to make room, in a chain of any length" {
  length = each(1..=6)
  links = List.filled_by(length, at => {
    "mic M{at + 1}: {601 + at}, {602 + at}\nnow M{at + 1}: {601 + at}\nscene S{at}: M{at}, M{at + 1}"
  })

  chain = show_file.parse("permit: 600 to 700\nmic M0: 601\n{links.join("\n")}")
  (found, bound) = searched(chain, 1_000_000)
  expect found is not none and bound.least_retunes == length
}
