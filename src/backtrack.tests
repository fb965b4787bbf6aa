import ./show_file
import ./testing/model { model_channels, model_clashes, model_has_clean_plan }
import ./testing/shows { finale_of, small_show }

// With only the third order checked, and a channel at each MHz, a clean plan is a Golomb ruler.
fn search_ruler(marks: Size, length: Int, work_limit: Int = 100_000_000) -> Outcome {
  finale = finale_of(marks, "600 to 700 step 1 MHz")
  text = "permit: 600 to {600 + length}\n{finale}\ndistance 3a-2b: 0 kHz"
  var solver = Solver(show_file.parse(text))
  search(edit solver, work_limit)
}

test "finds the known shortest Golomb rulers, and that none is shorter" {
  (marks, length) = each((2, 1), (3, 3), (4, 6), (5, 11))
  expect search_ruler(marks, length) is :found(_)
  expect search_ruler(marks, length - 1) is :impossible
}

test "running out of effort isn't taken to mean that there's no plan" {
  expect search_ruler(5, 11, work_limit: each(0, 10, 1000)) is :gave_up
}

test "finds a clean plan just when trying every plan does" (seed: Int) {
  small = small_show(seed)
  var solver = Solver(small)
  match search(edit solver, Int.max_value()) {
    :found(settings) => {
      expect model_clashes(small, settings).is_empty()
      for mic, setting in settings { expect model_channels(small, mic).has(setting) }
    }
    :impossible => expect not model_has_clean_plan(small)
    :gave_up => panic("there was no limit")
  }
}

fn work_to_finish(show: Show) -> Int {
  var solver = Solver(show)
  _ = search(edit solver, Int.max_value())
  solver.work
}

test "listing every channel or permit twice takes at most twice the work" (seed: Int) {
  small = small_show(seed)
  var mics = copy small.mics
  for edit mic in mics { mic.tuning.runs = mic.tuning.runs + mic.tuning.runs }
  doubled =
    each(Show { ..small, mics }, Show { ..small, permitted: small.permitted + small.permitted })
  expect work_to_finish(doubled) <= 2 * work_to_finish(small)
}
