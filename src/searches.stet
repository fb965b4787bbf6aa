// Runs the searches, group by group. They propose settings, and plan.stet decides what's said of
// them.

import ./anneal
import ./answers { Answer, Bound }
import ./backtrack
import ./clashes { is_clean_plan }
import ./effort
import ./fewest
import ./frequency { Hz }
import ./groups
import ./harm
import ./keeping
import ./mic_lists { are_different }
import ./moves
import ./retunes
import ./room
import ./show { Show }
import ./solver { Solver }

// Gives each group the whole of the work.
pub fn plan_groups(show: Show, work: Size) -> Answer {
  require show.knows_every_live_mic(), keeping.is_possible(show)
  claim result.is_true_of(show)

  (numbers, has_today) = (groups.numbers(show), show.has_today())
  var answer = Answer { settings: List.filled(show.mics.size, Hz(0)) }
  var waiting = show.mic_ids()
  while not waiting.is_empty() {
    invariant are_different(waiting) and answer.is_true_but_for(show, waiting)

    number = numbers[waiting[0]]
    group = waiting.filter(mic => numbers[mic] == number)
    rest = waiting.filter(mic => numbers[mic] != number)
    own = groups.own_show(show, group)
    found = plan_group(own, has_today, work)
    spec before = answer
    answer.add(group, found)
    proof answers.groups_add_up(show, own, waiting, group, rest, before, found, answer)
    waiting = rest
  }

  if Set.of(numbers).size > 1 {
    moves.separate_groups(keeping.pinned(show), edit answer.settings)
  }

  answer
}

// `show` is one group's own, and `has_today` is about the whole show.
fn plan_group(show: Show, has_today: Bool, work: Size) -> Answer {
  require show.knows_every_live_mic(), keeping.is_possible(show), has_today or not show.has_today()
  claim result.is_true_of(show)

  pinned = keeping.pinned(show)
  proof keeping.pinning_is_exact(pinned, show)
  var as_kept = Bound(pinned)
  settings = if has_today {
    from_today(pinned, work, edit as_kept)
  } else {
    from_scratch(pinned, work, edit as_kept)
  }

  // The searches overlook a clash that's wholly among microphones that can't move. From scratch at
  // no effort it isn't looked for here either, so that page may still suggest a higher --effort.
  if (has_today or work > 0) and fewest.has_stuck_clash(pinned) { as_kept.is_hopeless = true }

  if keeping.kept_mics(show).is_empty() { return Answer { settings, of_all: as_kept, as_kept } }

  as_kept.is_hopeless = as_kept.is_hopeless or not room.is_enough(pinned)
  Answer { of_all: if_kept_could_move(show, settings, as_kept, work), settings, as_kept }
}

// Takes no notice of today's settings.
fn from_scratch(show: Show, work: Size, edit bound: Bound) -> List<Hz> {
  proved require bound.is_true_of(show)
  claim show.allows_all(result) and bound.is_true_of(show)

  var solver = Solver(show)
  outcome = backtrack.search_movable(edit solver, effort.for_backtracking(work))
  if outcome is :impossible { bound.is_hopeless = true }
  var settings = if outcome is :found(plan) { plan } else { anneal.search(show, edit solver, work) }

  moves.separate(show, edit solver, edit settings, show.mic_ids())
  settings
}

fn from_today(show: Show, work: Size, edit bound: Bound) -> List<Hz> {
  require show.knows_every_live_mic()
  proved require bound.is_true_of(show)
  claim show.allows_all(result) and bound.is_true_of(show)
  claim every today: List<Hz> {
    if show.is_tuned_to(today) and is_clean_plan(show, today) { result == today }
  }

  var solver = Solver(show)
  limit = effort.for_fewest_retunes(show, work)
  if fewest.search(show, edit solver, limit, edit bound) is some(found) {
    var settings = found
    moves.separate(show, edit solver, edit settings, retunes.moved_mics(show, found))
    return settings
  }

  // This is the very search that runs without today's settings, so they never cost a clean plan.
  fresh = from_scratch(show, work, edit bound)

  least_away = bound.least_retunes - retunes.count_unavoidable(show)
  near = anneal.search_near_today(show, effort.for_annealing_near_today(work), fresh, least_away)
  var plans: List<List<Hz>> = [near, fresh]
  if show.unchanged_plan() is some(today) { plans.push(today) }

  var settings = harm.least(show, plans)
  moves.settle(show, edit solver, edit settings)
  settings
}

// Tries to show that moving the kept microphones wouldn't give a clean plan either, or one with
// fewer retunes than `settings`.
fn if_kept_could_move(show: Show, settings: [Hz], as_kept: Bound, work: Size) -> Bound {
  require show.knows_every_live_mic(), settings.size == show.mics.size
  claim result.is_true_of(show)

  var solver = Solver(show), bound = Bound(show)
  limit = effort.for_moving_kept_mics(show, work)
  if as_kept.is_hopeless {
    bound.is_hopeless =
      not room.is_enough(show) or backtrack.search(edit solver, limit) is :impossible
  } else if bound.least_retunes < retunes.count(show, settings) <= as_kept.least_retunes {
    _ = fewest.search(show, edit solver, limit, edit bound)
  }

  bound
}
