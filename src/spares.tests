import ./testing/model { model_free_channels }
import ./testing/shows { random_settings, small_show, small_show_top }

test "spares are free and well apart, and run short only if the free channels do" (seed: Int) {
  small = small_show(seed)
  settings = random_settings(small, seed)
  spacing = max(small.distances.get(:direct), 1)
  var solver = Solver(small)
  for mic in small.mic_ids() {
    free = model_free_channels(small, settings, mic)
    picked = pick(small, edit solver, settings, mic, 2)
    expect picked.size <= 2 and picked.all(spare => free.has(spare))

    taken = (picked + [settings[mic]]).sorted()
    for at in 1..taken.size { expect taken[at] - taken[at - 1] >= spacing }
    if picked.size < 2 {
      expect free.all(channel => taken.any(other => (channel - other).abs() < spacing))
    }
  }
}

test "the check passes the free channels and no others" (seed: Int) {
  small = small_show(seed)
  settings = random_settings(small, seed)
  free = model_free_channels(small, settings, 0)
  for hertz in 0..=small_show_top {
    expect passes_check(small, settings, 0, hertz) == free.has(hertz)
  }
}
