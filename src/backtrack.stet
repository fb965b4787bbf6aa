// Tries every plan that could be clean. It always sets the microphone with the fewest channels
// left, and strikes out what that rules out for the rest. If it finishes without a plan, there is
// none.

import ./channels { Channels }
import ./clashes { is_clean_plan }
import ./equations { Exclusion }
import ./fitting { clean_plan_fits, clean_plan_fits_all }
import ./frequency { Hz }
import ./mic_lists { agree_but_for, agree_on, are_different }
import ./show { MicId, Show }
import ./solver { Solver }

// A plan that's found needn't be clean, since a search may overlook the clashes among microphones
// that it doesn't set.
pub type Outcome = found(List<Hz>) | impossible | gave_up

// A microphone that isn't set yet, and the channels that it could still use.
type Waiting { mic: MicId, free: Channels }

// Only the settings of the microphones in `placed` mean anything.
type Attempt { settings: List<Hz>, placed: List<MicId>, work_limit: Int }

// Each microphone is either placed or waiting, and only on channels that it's allowed.
spec fn Attempt.is_sound(self, show: Show, waiting: [Waiting]) -> Bool {
  show.allows_each(@placed, @settings)
    and are_allowed(show, waiting)
    and are_all_mics(show, @placed + mics_of(waiting))
}

spec fn are_allowed(show: Show, waiting: [Waiting]) -> Bool {
  every each in waiting {
    each.mic < show.mics.size and every x: Hz {
      if each.free.has(x) { show.allows(each.mic, x) }
    }
  }
}

spec fn mics_of(waiting: [Waiting]) -> [MicId] { waiting.map(each => each.mic) }

spec fn are_all_mics(show: Show, mics: [MicId]) -> Bool {
  are_different(mics) and every mic in 0..show.mics.size { mics.has(mic) }
}

// Says whether `plan` is clean, and keeps the settings that have been placed.
spec fn Attempt.leads_to(self, show: Show, plan: [Hz]) -> Bool {
  is_clean_plan(show, plan) and agree_on(@placed, plan, @settings)
}

// Says whether each waiting microphone still has the channel that `plan` gives it.
spec fn still_allow(waiting: [Waiting], plan: [Hz]) -> Bool {
  every each in waiting { each.mic < plan.size and each.free.has(plan[each.mic]) }
}

// Gives up once the solver's work has passed `work_limit`.
pub fn search(edit solver: Solver, work_limit: Int) -> Outcome {
  claim solver.show == old solver.show
  claim if result is :found(settings) { solver.show.allows_all(settings) }
  claim if result is :impossible {
    every plan: List<Hz> { not is_clean_plan(solver.show, plan) }
  }

  count = solver.usable.size
  var attempt = Attempt { settings: List.filled(count, Hz(0)), placed: [], work_limit }
  attempt.complete(
    List.filled_by(count, mic => Waiting { mic, free: solver.usable[mic] }),
    edit solver,
  )
}

// The same, but it overlooks clashes that are wholly among microphones that can't move.
pub fn search_movable(edit solver: Solver, work_limit: Int) -> Outcome {
  claim solver.show == old solver.show
  claim if result is :found(settings) { solver.show.allows_all(settings) }
  claim if result is :impossible {
    every plan: List<Hz> { not is_clean_plan(solver.show, plan) }
  }

  search_around(solver.lowest, solver.movable, edit solver, work_limit)
}

// The same, but only the microphones in `moving` are set, and the rest keep their `settings`. It
// doesn't look for clashes among those that stay.
pub fn search_around(
  settings: [Hz],
  moving: [MicId],
  edit solver: Solver,
  work_limit: Int,
) -> Outcome {
  proved require solver.show.allows_all_but(moving, settings), are_different(moving)
  claim solver.show == old solver.show
  claim if result is :found(plan) { solver.show.allows_all(plan) }
  claim if moving.is_empty() { result is :found(plan) and plan == settings }
  claim if result is :impossible {
    every plan: List<Hz> {
      not (is_clean_plan(solver.show, plan) and agree_but_for(moving, plan, settings))
    }
  }

  everyone: List<MicId> = List.filled_by(settings.size, mic => mic)
  placed = everyone.filter(mic => not moving.has(mic))
  prove every mic in 0..settings.size {
    everyone[mic] == mic and placed.has(mic) != moving.has(mic)
  }

  prove are_different(placed)

  var waiting = List<Waiting>()
  for at, mic in moving {
    invariant mics_of(waiting) == moving[..at] and are_allowed(solver.show, waiting)
    invariant every plan: List<Hz> {
      if is_clean_plan(solver.show, plan) and agree_on(placed, plan, settings) {
        still_allow(waiting, plan)
      }
    }

    if solver.work > work_limit { return :gave_up }
    free = solver.free_channels(mic, placed, settings)
    prove placed.filter(other => other != mic) == placed
    prove every plan: List<Hz> {
      if is_clean_plan(solver.show, plan) and agree_on(placed, plan, settings) {
        free.has(plan[mic])
      }
    } by {
      clean_plan_fits_all(solver.show, plan, mic, placed, settings)
    }

    if free.is_empty() { return :impossible }
    waiting.push(Waiting { mic, free })
  }

  var attempt = Attempt { settings, placed, work_limit }
  attempt.complete(waiting, edit solver)
}

fn Attempt.complete(edit self, take waiting: List<Waiting>, edit solver: Solver) -> Outcome {
  proved require @is_sound(solver.show, waiting)
  claim solver.show == old solver.show
  claim if result is :found(settings) { solver.show.allows_all(settings) }
  claim if (old waiting).is_empty() { result is :found(settings) and settings == old @settings }
  claim if result is :impossible {
    @placed == old @placed and agree_on(@placed, @settings, old @settings)
  }

  claim if result is :impossible {
    every plan: List<Hz> {
      not ((old self).leads_to(solver.show, plan) and still_allow(old waiting, plan))
    }
  }

  spec (start, all_waiting) = (self, waiting)
  tightest = waiting.find_min_by(each => each.free.count()) else return :found(@settings)
  next = waiting.remove(tightest)

  prove are_all_mics(solver.show, @placed + [next.mic] + mics_of(waiting))
  for at, run in next.free.runs {
    // No clean plan has this microphone on a channel that has been tried.
    invariant every plan: List<Hz> {
      if start.leads_to(solver.show, plan) and still_allow(all_waiting, plan) {
        not next.free.runs[..at].any(done => done.has(plan[next.mic]))
      }
    }

    invariant @placed == old @placed and agree_on(@placed, @settings, old @settings)

    for index in 0..run.count() {
      invariant every plan: List<Hz> {
        if start.leads_to(solver.show, plan)
            and still_allow(all_waiting, plan)
            and run.has(plan[next.mic]) {
          plan[next.mic] >= run.first + index * run.step
        }
      }

      if solver.work > @work_limit { return :gave_up }

      // Runs may overlap, and trying a channel twice would repeat the whole search below it.
      channel = run.channel(index)
      if next.free.runs[..at].any(done => done.has(channel)) { continue }

      @settings[next.mic] = channel
      rest = @narrowed(waiting, next.mic, edit solver) else continue

      @placed.push(next.mic)
      outcome = @complete(rest, edit solver)
      if outcome is not :impossible { return outcome }
      _ = @placed.pop()
    }
  }

  :impossible
}

// Returns what's left for the waiting microphones once `newest` is placed, or none if one of them
// has no channel left.
fn Attempt.narrowed(
  self,
  waiting: [Waiting],
  newest: MicId,
  edit solver: Solver,
) -> List<Waiting>? {
  proved require solver.show.allows_each(@placed + [newest], @settings),
    are_allowed(solver.show, waiting)
  proved require are_different(@placed + [newest] + mics_of(waiting))
  claim solver.show == old solver.show
  claim if result is some(rest) {
    mics_of(rest) == mics_of(waiting) and are_allowed(solver.show, rest)
  }

  claim every plan: List<Hz> {
    if @leads_to(solver.show, plan)
        and plan[newest] == @settings[newest]
        and still_allow(waiting, plan) {
      result is some(rest) and still_allow(rest, plan)
    }
  }

  var rest = List<Waiting>()
  for at, each in waiting {
    invariant mics_of(rest) == mics_of(waiting[..at]) and are_allowed(solver.show, rest)

    // Only channels that would clash are struck out, so a clean plan loses none of its own.
    invariant every plan: List<Hz> {
      if @leads_to(solver.show, plan)
          and plan[newest] == @settings[newest]
          and still_allow(waiting, plan) {
        still_allow(rest, plan)
      }
    }

    var exclusions = List<Exclusion>()
    solver.add_exclusions(each.mic, newest, @placed, @settings, edit exclusions)
    solver.work += each.free.runs.size
    free = each.free.without(exclusions.map(exclusion => exclusion.span))
    prove every plan: List<Hz> {
      if @leads_to(solver.show, plan)
          and plan[newest] == @settings[newest]
          and still_allow(waiting, plan) {
        free.has(plan[each.mic])
      }
    } by {
      clean_plan_fits(solver.show, plan, each.mic, newest, @placed, @settings)
    }

    if free.is_empty() { return none }
    rest.push(Waiting { mic: each.mic, free })
  }

  rest
}
