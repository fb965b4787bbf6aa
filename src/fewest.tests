import ./show_file
import ./small_shows {
  model_channels, model_fewest_retunes, model_plans, model_retunes, model_unstuck_clashes,
  small_show, with_today,
}

fn finding_for(show: Show, work_limit: Int) -> Finding {
  var solver = Solver(show)
  search(show, edit solver, work_limit)
}

test "finds the fewest retunes that trying every plan does" (seed: Int) {
  small = with_today(small_show(seed), seed)
  found = finding_for(small, Int.max_value())
  plans = model_plans(small).filter(plan => model_unstuck_clashes(small, plan).is_empty())
  is_stuck = has_stuck_clash(small, Solver(small))
  match found.outcome {
    :clean(settings) => {
      expect model_unstuck_clashes(small, settings).is_empty()
      for mic, setting in settings { expect model_channels(small, mic).has(setting) }
      expect model_retunes(small, settings) == found.at_least
      expect plans.map(plan => model_retunes(small, plan)).min() == found.at_least
      expect model_fewest_retunes(small) == if is_stuck { none } else { found.at_least }
    }
    :impossible => expect plans.is_empty()
    :gave_up => panic("there was no limit")
  }
}

test "a search that's cut short rules out no clean plan" (seed: Int, work: u8) {
  small = with_today(small_show(seed), seed)
  found = finding_for(small, work)
  if model_fewest_retunes(small) is some(least) {
    expect found.outcome is not :impossible and found.at_least <= least
  }
}

test "one that's in no clash is retuned to make room, in a chain of any length" {
  length = each(1..=6)
  links = List.filled_by(length, at => {
    "mic M{at + 1}: {601 + at}, {602 + at}\nnow M{at + 1}: {601 + at}\nscene S{at}: M{at}, M{at + 1}"
  })

  chain = show_file.parse("permit: 600 to 700\nmic M0: 601\n{links.join("\n")}")
  found = finding_for(chain, 1_000_000)
  expect found.outcome is :clean(_) and found.at_least == length
}
