import ./show_file
import ./testing/model { model_channels, model_unstuck_clashes }
import ./testing/shows { random_settings, small_show, with_today }

fn khz_for(text: Str) -> List<Int> {
  parsed = show_file.parse(text)
  var solver = Solver(parsed)
  search(parsed, edit solver, 200_000).map(setting => setting / 1000)
}

test "the running cost is 0 just when every clash is among those that can't move" (
  seed: Int,
  work: u8,
) {
  small = small_show(seed)
  var solver = Solver(small), rng = random.new(seed)
  from: List<Hz>? = if each(false, true) { random_settings(small, seed) } else { none }
  found = cool(edit solver, 20 * Int(work), edit rng, from)
  expect (found.cost == 0) == model_unstuck_clashes(small, found.settings).is_empty()
  for mic, setting in found.settings { expect model_channels(small, mic).has(setting) }
}

test "accepts two ghosts to avoid one direct clash" {
  expect khz_for("""
    permit: 600 to 700
    mic A: 606
    mic B: 607
    mic X: 606.3, 608
    scene All: A, B, X
    """)
    == [606_000, 607_000, 608_000]
}

test "keeps microphones well apart when they can't be far enough" {
  settings = khz_for("""
    permit: 863 to 863.2
    mic A: 863
    mic X: 863 to 865 step 100 kHz
    scene All: A, X
    """)

  expect settings == [863_000, 863_200]
}

test "finds the one clean plan that a first guess would miss" {
  expect khz_for("""
    permit: 600 to 700
    mic A: 601, 602
    mic B: 602, 610
    mic C: 610, 630
    mic D: 630, 630.1
    scene One: A, B
    scene Two: B, C
    scene Three: C, D
    """)[..3]
    == [601_000, 602_000, 610_000]
}

test "with homes to go to, the running count of retunes is right too" (seed: Int, work: u8) {
  small = small_show(seed)
  homes = random_settings(small, seed ^ 1)
  aim = Aim { homes: Map.of(small.mic_ids(), mic => (mic, homes[mic])) }
  var solver = Solver(small), rng = random.new(seed)
  from: List<Hz>? = if each(false, true) { random_settings(small, seed) } else { none }
  found = cool(edit solver, 20 * Int(work), edit rng, from, aim)
  expect (found.cost == 0) == model_unstuck_clashes(small, found.settings).is_empty()
  expect found.away == small.mic_ids().count(mic => found.settings[mic] != homes[mic])
}

test "near today's settings, it still picks only allowed channels" (seed: Int, work: u16) {
  small = with_today(small_show(seed), seed)
  found = search_near_today(small, work, random_settings(small, seed ^ 1), 0)
  for mic, setting in found { expect model_channels(small, mic).has(setting) }
}
