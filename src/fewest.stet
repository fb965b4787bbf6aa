// Looks for the clean plan with the fewest retunes. It first sets only the microphones that can't
// stay where they are, then those and any one more, then any two more, and so on.

import ./answers { Bound }
import ./backtrack { Outcome }
import ./clashes { Combination, is_clean_plan }
import ./frequency { Hz }
import ./mic_lists { agree_but_for, are_different }
import ./retunes
import ./show { MicId, Show }
import ./solver { Solver }

// Returns none if there's no clean plan, or if it gives up. Either way, `bound` gets what it has
// ruled out. It gives up once the solver's work has passed `work_limit`, but not while it's trying
// plans that set at most one microphone. Its plan may still have clashes that are wholly among
// microphones that can't move.
pub fn search(show: Show, edit solver: Solver, work_limit: Int, edit bound: Bound) -> List<Hz>? {
  require show.knows_every_live_mic()
  proved require solver.show == show, bound.is_true_of(show)
  claim solver.show == show and bound.is_true_of(show)
  claim if result is some(settings) { show.allows_all(settings) }

  // Settings that are already clean are kept.
  claim every today: List<Hz> {
    if show.is_tuned_to(today) and is_clean_plan(show, today) {
      result is some(settings) and settings == today
    }
  }

  homes = List.filled_by(show.mics.size, mic => show.home(mic))
  settings = List.filled_by(homes.size, mic => homes[mic] else solver.lowest[mic])
  moving = solver.movable.filter(mic => homes[mic] is none)
  spec movable = solver.movable
  undecided = show.mic_ids().filter(mic => show.home(mic) is not none and solver.movable.has(mic))
  prove every mic in 0..homes.size {
    show.mic_ids()[mic] == mic
      and moving.has(mic) == (homes[mic] is none and movable.has(mic))
      and undecided.has(mic) == (homes[mic] is not none and movable.has(mic))
  }

  prove every today: List<Hz> {
    if show.is_tuned_to(today) and show.allows_all(today) { moving.is_empty() }
  }

  unsolved = clashes_without(show, moving, settings)
    .filter(clash => undecided.any(mic => clash.involves(mic)))
  unavoidable = retunes.count_unavoidable(show)
  prove every plan: List<Hz> {
    if show.allows_all(plan) {
      retunes.needed_for(show, plan) == unavoidable + count_moved(undecided, plan, settings)
    }
  } by {
    retunes_add_up(show, plan, settings, movable, show.mic_ids())
  }

  for extra in 0..undecided.size + 1 {
    invariant solver.show == show
    invariant every plan: List<Hz> {
      if is_clean_plan(show, plan) { count_moved(undecided, plan, settings) >= extra }
    }

    limit = if moving.size + extra <= 1 { Int.max_value() } else { work_limit }
    start = Start { settings: copy settings, work_limit: limit }
    outcome = start.move_more(extra, moving, copy undecided, unsolved, edit solver)
    if outcome is :impossible { continue }

    bound.least_retunes = unavoidable + extra
    return if outcome is :found(plan) { plan } else { none }
  }

  bound.is_hopeless = true
  none
}

spec fn count_moved(mics: [MicId], plan: [Hz], settings: [Hz]) -> Int {
  mics.count(mic => plan.get(mic) != settings.get(mic))
}

// A plan retunes all those that can't stay, and some of the others.
proof fn retunes_add_up(show: Show, plan: [Hz], settings: [Hz], movable: [MicId], mics: [MicId]) {
  require show.allows_all(plan), settings.size == plan.size, every mic in mics { mic < plan.size }
  require every mic in mics { show.home(mic) is not some(home) or settings[mic] == home }
  require every mic in mics { movable.has(mic) or plan[mic] == settings[mic] }
  claim mics.count(mic => show.mics[mic].today is some(today) and today != plan[mic])
    == mics.count(mic => show.mics[mic].today is some(today) and not show.allows(mic, today))
      + count_moved(
        mics.filter(mic => show.home(mic) is not none and movable.has(mic)),
        plan,
        settings,
      )

  if not mics.is_empty() {
    retunes_add_up(show, plan, settings, movable, mics[..mics.size - 1])
  }
}

// Says whether each of these clashes has no microphone in `moving`, and one that any clean plan has
// to move.
spec fn are_unsolved(show: Show, found: [Combination], moving: [MicId], settings: [Hz]) -> Bool {
  every clash in found {
    (every mic in [clash.a, clash.b, clash.c, clash.victim] {
      mic < settings.size and not moving.has(mic)
    })
      and every plan: List<Hz> {
        not (is_clean_plan(show, plan) and clash.is_unmoved(plan, settings))
      }
  }
}

// Says whether there's a clash that's wholly among microphones that can't move.
pub fn has_stuck_clash(show: Show) -> Bool {
  require show.knows_every_live_mic()
  claim every plan: List<Hz> { not (result and is_clean_plan(show, plan)) }

  solver = Solver(show)
  not clashes_without(show, solver.movable, solver.lowest).is_empty()
}

// Returns the clashes between the microphones that aren't in `moving`.
fn clashes_without(show: Show, moving: [MicId], settings: [Hz]) -> List<Combination> {
  require show.knows_every_live_mic(), settings.size == show.mics.size
  claim are_unsolved(show, result, moving, settings)

  var all = List<Combination>()
  for scene in show.scenes {
    found = clashes.among(scene.live.filter(mic => not moving.has(mic)), settings, show.distances)
    prove every clash in found {
      every plan: List<Hz> {
        if is_clean_plan(show, plan) { not clash.is_unmoved(plan, settings) }
      }
    } by {
      clashes.a_clash_has_to_move(clash, scene.live, settings, plan, show.distances)
    }

    all.append(found)
  }

  all
}

// `settings` are today's, or the lowest channel of a microphone that can't stay.
type Start { settings: List<Hz>, work_limit: Int }

// Says whether `plan` is clean, and sets only those in `moving` and `extra` of those in
// `undecided`.
spec fn Start.leads_to(
  self,
  show: Show,
  plan: [Hz],
  extra: Int,
  moving: [MicId],
  undecided: [MicId],
) -> Bool {
  is_clean_plan(show, plan)
    and agree_but_for(moving + undecided, plan, @settings)
    and count_moved(undecided, plan, @settings) == extra
}

// Tries the plans that set the microphones in `moving`, and retune `extra` of those in `undecided`.
// `unsolved` has today's clashes that none of `moving` is in.
fn Start.move_more(
  self,
  extra: Int,
  moving: [MicId],
  take undecided: List<MicId>,
  unsolved: [Combination],
  edit solver: Solver,
) -> Outcome {
  proved require solver.show.allows_all_but(moving, @settings), are_different(moving + undecided)
  proved require every mic in undecided { mic < @settings.size }
  proved require extra >= 0, are_unsolved(solver.show, unsolved, moving, @settings)
  claim solver.show == old solver.show
  claim if result is :found(plan) { solver.show.allows_all(plan) }
  claim if extra == 0 and moving.is_empty() and result is not :impossible {
    result is :found(plan) and plan == @settings
  }

  claim if result is :impossible {
    every plan: List<Hz> {
      not @leads_to(solver.show, plan, extra, moving, old undecided)
    }
  }

  if extra == 0 {
    if not unsolved.is_empty() { return :impossible }
    return backtrack.search_around(@settings, moving, edit solver, @work_limit)
  }

  // A clash stays until one of its own microphones moves, so only those need trying.
  first = unsolved.first()
  while undecided.find_where(mic => first is not some(clash) or clash.involves(mic)) is some(at) {
    invariant solver.show == old solver.show and are_different(moving + undecided)
    invariant every mic in undecided { mic < @settings.size }

    // No clean plan retunes one that has been tried.
    invariant every plan: List<Hz> {
      if @leads_to(solver.show, plan, extra, moving, old undecided) {
        @leads_to(solver.show, plan, extra, moving, undecided)
      }
    }

    solver.work += work_per_choice + undecided.size + unsolved.size
    if solver.work > @work_limit { return :gave_up }

    mic = undecided.remove(at)
    rest = unsolved.filter(clash => not clash.involves(mic))
    outcome = @move_more(extra - 1, moving + [mic], copy undecided, rest, edit solver)
    if outcome is not :impossible { return outcome }
  }

  :impossible
}

const work_per_choice = 20
