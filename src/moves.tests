import ./groups
import ./sharing
import ./show_file
import ./testing/model {
  model_channels, model_clashes, model_free_channels, model_harm, model_has_needless_retune,
  model_retunes,
}
import ./testing/shows { divided_show, random_settings, small_show, theater_show, with_today }

test "settling any plan adds no harm, and leaves no needless retune" (seed: Int, start: Int) {
  drawn = with_today(each(small_show(seed), theater_show(seed)), seed)
  var solver = Solver(drawn), settings = random_settings(drawn, start)
  before = model_harm(drawn, settings)
  settle(drawn, edit solver, edit settings)
  expect model_harm(drawn, settings) <= before
  expect not model_has_needless_retune(drawn, settings)
  for mic, setting in settings { expect model_channels(drawn, mic).has(setting) }
}

test "microphones that never meet get their own channels if there's room" {
  mics = "mic A: 606, 607\nmic B: 606, 607\nmic C: 606"
  solos = show_file.parse("permit: 600 to 700\n{mics}\nscene 1: A\nscene 2: B\nscene 3: C")
  var solver = Solver(solos), settings = List.filled(3, Hz(606_000_000))
  separate(solos, edit solver, edit settings, solos.mic_ids())
  expect settings == [607_000_000, 606_000_000, 606_000_000]
  expect sharing.sharers(solos, settings, 0).is_empty()
  expect sharing.sharers(solos, settings, 1) == [2]
}

test "separating microphones never adds a clash" (seed: Int) {
  small = small_show(seed)
  var solver = Solver(small), settings = random_settings(small, seed)
  before = model_clashes(small, settings)
  separate(small, edit solver, edit settings, small.mic_ids())
  expect model_clashes(small, settings).all(clash => before.has(clash))
  for mic, setting in settings { expect model_channels(small, mic).has(setting) }
}

test "a microphone takes a channel that a later one has left" {
  mics = "mic A: 606, 607\nmic B: 606\nmic C: 607.3, 610\nmic D: 607.6"
  solos =
    show_file.parse("permit: 600 to 700\n{mics}\nscene 1: A\nscene 2: B\nscene 3: C\nscene 4: D")
  var solver = Solver(solos)
  var settings: List<Hz> = [606_000_000, 606_000_000, 607_300_000, 607_600_000]
  separate(solos, edit solver, edit settings, solos.mic_ids())
  expect settings == [607_000_000, 606_000_000, 610_000_000, 607_600_000]
}

test "a microphone is left sharing only if it has no free channel of its own" (seed: Int) {
  var drawn = theater_show(seed)
  for edit scene in drawn.scenes { scene.live.truncate(3) }  // Few meet, so many can share.
  var solver = Solver(drawn), settings = random_settings(drawn, seed)
  separate(drawn, edit solver, edit settings, drawn.mic_ids())

  for mic, setting in settings {
    others = settings[..mic] + settings[mic + 1..]
    own = model_free_channels(drawn, settings, mic).filter(channel => {
      others.all(other => (other - channel).abs() >= drawn.distances.get(:direct))
    })

    expect own.is_empty()
      or others.all(other => (other - setting).abs() >= drawn.distances.get(:direct))
  }
}

test "separating groups changes no harm or retunes, and leaves a plan settled" (
  seed: Int,
  start: Int,
) {
  drawn = with_today(divided_show(seed), seed)
  var solver = Solver(drawn), settings = random_settings(drawn, start)
  numbers = groups.numbers(drawn)
  for number in Set.of(numbers) {
    group = drawn.mic_ids().filter(mic => numbers[mic] == number)
    own = groups.own_show(drawn, group)
    var own_solver = Solver(own), own_settings = group.map(mic => settings[mic])
    settle(own, edit own_solver, edit own_settings)
    for at, mic in group { settings[mic] = own_settings[at] }
  }

  before = (model_harm(drawn, settings), model_retunes(drawn, settings))
  separate_groups(drawn, edit settings)
  expect (model_harm(drawn, settings), model_retunes(drawn, settings)) == before
  if drawn.has_today() {
    expect drawn.mic_ids().all(mic => better_channel(drawn, edit solver, settings, mic) is none)
  }
}
