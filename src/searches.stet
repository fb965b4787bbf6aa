// Runs the searches, group by group. They propose settings, and plan.stet decides what's said of
// them.

import ./anneal
import ./answers { Answer, Bound }
import ./backtrack
import ./clashes { is_clean_plan }
import ./effort
import ./fewest
import ./frequency { Hz }
import ./groups { are_different }
import ./harm
import ./keeping
import ./linking
import ./retunes
import ./room
import ./sharing
import ./show { Show }
import ./solver { Solver }

// Gives each group the whole of the work.
pub fn plan_groups(show: Show, work: Size) -> Answer {
  require show.knows_every_live_mic(), keeping.is_possible(show)
  claim result.is_true_of(show)

  (numbers, has_today) = (linking.group_numbers(show), show.has_today())
  var answer = Answer { settings: List.filled(show.mics.size, Hz(0)) }
  var waiting = show.mic_ids()
  while not waiting.is_empty() {
    invariant are_different(waiting) and answer.is_true_but_for(show, waiting)

    number = numbers[waiting[0]]
    group = waiting.filter(mic => numbers[mic] == number)
    rest = waiting.filter(mic => numbers[mic] != number)
    own = linking.own_show(show, group)
    found = plan_group(own, has_today, work)
    spec before = answer
    answer.add(group, found)
    proof answers.groups_add_up(show, own, waiting, group, rest, before, found, answer)
    waiting = rest
  }

  if Set.of(numbers).size > 1 {
    harm.separate_groups(keeping.pinned(show), edit answer.settings)
  }

  answer
}

// `show` is one group's own, and `has_today` is about the whole show.
fn plan_group(show: Show, has_today: Bool, work: Size) -> Answer {
  require show.knows_every_live_mic(), keeping.is_possible(show), has_today or not show.has_today()
  claim result.is_true_of(show)

  pinned = keeping.pinned(show)
  proof keeping.pinning_is_exact(pinned, show)
  Proposal { settings, bound } = if has_today {
    from_today(pinned, work)
  } else {
    from_scratch(pinned, work)
  }

  if keeping.kept_mics(show).is_empty() {
    return Answer { settings, of_all: bound, as_kept: bound }
  }

  as_kept = Bound { ..bound, is_hopeless: bound.is_hopeless or not room.is_enough(pinned) }
  Answer { of_all: if_kept_could_move(show, settings, as_kept, work), settings, as_kept }
}

// Tries to show that moving the kept microphones wouldn't give a clean plan either, or one with
// fewer retunes than `settings`.
fn if_kept_could_move(show: Show, settings: [Hz], as_kept: Bound, work: Size) -> Bound {
  require show.knows_every_live_mic(), settings.size == show.mics.size
  claim result.is_true_of(show)

  var solver = Solver(show)
  var bound = Bound { least_retunes: retunes.count_unavoidable(show) }
  limit = effort.for_moving_kept_mics(show, work)
  if as_kept.is_hopeless {
    bound.is_hopeless =
      not room.is_enough(show) or backtrack.search(edit solver, limit) is :impossible
  } else if bound.least_retunes < retunes.count(show, settings) <= as_kept.least_retunes {
    bound.least_retunes = fewest.search(show, edit solver, limit).at_least
  }

  bound
}

// What the searches make of a show in which the kept microphones are pinned.
type Proposal { settings: List<Hz>, bound: Bound }

spec fn Proposal.is_true_of(self, show: Show) -> Bool {
  show.allows_all(@settings) and @bound.is_true_of(show)
}

// Takes no notice of today's settings.
fn from_scratch(show: Show, work: Size) -> Proposal {
  require show.knows_every_live_mic()
  claim result.is_true_of(show)

  var solver = Solver(show)
  outcome = backtrack.search_movable(edit solver, effort.for_backtracking(work))
  var settings = if outcome is :clean(found) {
    found
  } else {
    anneal.search(show, edit solver, work)
  }

  sharing.separate(show, edit solver, edit settings, show.mic_ids())

  // At no effort, nothing is tried that could rule out a clean plan.
  is_hopeless = outcome is :impossible or (work > 0 and fewest.has_stuck_clash(show, solver))
  Proposal {
    settings,
    bound: Bound { is_hopeless, least_retunes: retunes.count_unavoidable(show) },
  }
}

fn from_today(show: Show, work: Size) -> Proposal {
  require show.knows_every_live_mic()
  claim result.is_true_of(show)
  claim every today: List<Hz> {
    if show.is_tuned_to(today) and is_clean_plan(show, today) { result.settings == today }
  }

  var solver = Solver(show)
  is_stuck = fewest.has_stuck_clash(show, solver)
  exact = fewest.search(show, edit solver, effort.for_fewest_retunes(show, work))
  if exact.outcome is :clean(found) {
    var settings = found
    sharing.separate(show, edit solver, edit settings, retunes.moved_mics(show, found))
    return Proposal {
      settings,
      bound: Bound { is_hopeless: is_stuck, least_retunes: exact.at_least },
    }
  }

  // This is the very search that runs without today's settings, so they never cost a clean plan.
  fresh = from_scratch(show, work)

  least_away = exact.at_least - retunes.count_unavoidable(show)
  near = anneal.search_near_today(
    show,
    effort.for_annealing_near_today(work),
    fresh.settings,
    least_away,
  )
  var plans: List<List<Hz>> = [near, fresh.settings]
  if show.unchanged_plan() is some(today) { plans.push(today) }

  var settings = harm.least(show, plans)
  harm.settle(show, edit solver, edit settings)
  is_hopeless = is_stuck or fresh.bound.is_hopeless or exact.outcome is :impossible
  Proposal { settings, bound: Bound { is_hopeless, least_retunes: exact.at_least } }
}
