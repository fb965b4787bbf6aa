// Tries every plan that could be clean. It always sets the microphone with the fewest channels
// left, and strikes out what that rules out for the rest. If it finishes without a plan, there is
// none.

import ./channels { Channels }
import ./equations { Exclusion }
import ./frequency { Hz }
import ./show { MicId }
import ./solver { Solver }

pub type Outcome = clean(List<Hz>) | impossible | gave_up

// A microphone that isn't set yet, and the channels that it could still use.
type Waiting { mic: MicId, free: Channels }

// Only the settings of the microphones in `placed` mean anything.
type Attempt { settings: List<Hz>, placed: List<MicId>, work_limit: Int }

// Gives up once the solver's work has passed `work_limit`.
pub fn search(edit solver: Solver, work_limit: Int) -> Outcome {
  count = solver.usable.size
  var attempt = Attempt { settings: List.filled(count, Hz(0)), placed: [], work_limit }
  attempt.complete(
    List.filled_by(count, mic => Waiting { mic, free: solver.usable[mic] }),
    edit solver,
  )
}

fn Attempt.complete(edit self, take waiting: List<Waiting>, edit solver: Solver) -> Outcome {
  tightest = waiting.find_min_by(each => each.free.count()) else return :clean(@settings)
  next = waiting.remove(tightest)

  for run in next.free.runs {
    for index in 0..run.count() {
      if solver.work > @work_limit { return :gave_up }
      @settings[next.mic] = run.channel(index)
      rest = @narrowed(waiting, next.mic, edit solver) else continue

      @placed.push(next.mic)
      outcome = @complete(rest, edit solver)
      if outcome is not :impossible { return outcome }
      _ = @placed.pop()
    }
  }

  :impossible
}

// Returns what's left for the waiting microphones once `newest` is placed, or none if one of them
// has no channel left.
fn Attempt.narrowed(
  self,
  waiting: [Waiting],
  newest: MicId,
  edit solver: Solver,
) -> List<Waiting>? {
  var rest = List<Waiting>()
  for each in waiting {
    var exclusions = List<Exclusion>()
    solver.add_exclusions(each.mic, newest, @placed, @settings, edit exclusions)
    solver.work += each.free.runs.size
    free = each.free.without(exclusions.map(exclusion => exclusion.span))
    if free.is_empty() { return none }
    rest.push(Waiting { mic: each.mic, free })
  }

  rest
}
