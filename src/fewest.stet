// Looks for the clean plan with the fewest retunes. It first sets only the microphones that can't
// stay where they are, then those and any one more, then any two more, and so on.

import ./backtrack { Outcome }
import ./channels { Channels }
import ./clashes { Combination, is_clean_plan }
import ./frequency { Hz }
import ./retunes
import ./show { MicId, Show }
import ./solver { Solver }

// No clean plan has fewer retunes than `at_least`, even if the search gave up.
pub data Finding { outcome: Outcome, at_least: Int }

// Gives up once the solver's work has passed `work_limit`, but not while it's trying plans that set
// at most one microphone.
pub fn search(show: Show, edit solver: Solver, work_limit: Int) -> Finding {
  require show.knows_every_live_mic()
  proved require solver.show == show
  claim solver.show == show
  claim if result.outcome is :clean(settings) { show.allows_all(settings) }
  claim result.at_least >= retunes.unavoidable(show)
  claim every plan: List<Hz> {
    if is_clean_plan(show, plan) {
      result.outcome is not :impossible and retunes.needed_for(show, plan) >= result.at_least
    }
  }

  homes = List.filled_by(show.mics.size, mic => show.home(mic))
  settings: List<Hz> = homes.map(home => home else 0)
  moving = show.mic_ids().filter(mic => homes[mic] is none)
  undecided = show.mic_ids().filter(mic => homes[mic] is not none)
  unsolved = show.scenes.flat_map(scene => {
    clashes.among(scene.live.filter(mic => homes[mic] is not none), settings, show.distances)
  })

  unavoidable = retunes.count_unavoidable(show)
  for extra in 0..=undecided.size {
    limit = if moving.size + extra <= 1 { Int.max_value() } else { work_limit }
    start = Start { settings: copy settings, work_limit: limit }
    outcome = start.move_more(extra, moving, undecided, unsolved, edit solver)
    if outcome is not :impossible { return Finding { outcome, at_least: unavoidable + extra } }
  }

  Finding { outcome: :impossible, at_least: unavoidable }
}

// `settings` are today's. They mean nothing for a microphone that can't stay.
type Start { settings: List<Hz>, work_limit: Int }

// Tries the plans that set the microphones in `moving`, and retune `extra` of those in `undecided`.
// `unsolved` has today's clashes that none of `moving` is in.
fn Start.move_more(
  self,
  extra: Int,
  moving: [MicId],
  take undecided: List<MicId>,
  unsolved: [Combination],
  edit solver: Solver,
) -> Outcome {
  if extra == 0 {
    if not unsolved.is_empty() { return :impossible }
    return backtrack.search_around(@settings, moving, edit solver, @work_limit)
  }

  // A clash stays until one of its own microphones moves, so only those need trying.
  first = unsolved.first()
  while undecided.find_where(mic => first is not some(clash) or clash.involves(mic)) is some(at) {
    solver.work += work_per_choice + undecided.size + unsolved.size
    if solver.work > @work_limit { return :gave_up }

    mic = undecided.remove(at)
    rest = unsolved.filter(clash => not clash.involves(mic))
    outcome = @move_more(extra - 1, moving + [mic], copy undecided, rest, edit solver)
    if outcome is not :impossible { return outcome }
  }

  :impossible
}

const work_per_choice = 20

// Says whether a show has up to six microphones of ten channels each, which is few enough to try
// every plan.
pub fn is_small(show: Show) -> Bool {
  show.mics.size <= 6 and show.mic_ids().all(mic => has_at_most(show.usable_channels(mic), 10))
}

// A channel that's in several runs counts once.
fn has_at_most(usable: Channels, most: Int) -> Bool {
  if usable.runs.any(run => run.count() > most) { return false }
  Set.of(usable.runs.flat_map(run => List.filled_by(run.count(), at => run.channel(at)))).size
    <= most
}
