// Makes a plan. The searches only propose settings, and what's said of them is decided here.

import ./anneal
import ./answers { Answer, Bound }
import ./backtrack
import ./clashes { Combination, is_clean_plan, keep_their_distances }
import ./fewest
import ./frequency { Hz }
import ./groups { are_different }
import ./harm
import ./keeping
import ./linking
import ./retunes
import ./room
import ./sharing
import ./show { MicId, Show }
import ./solver { Solver }
import ./spares

pub type Verdict =
  | clean
  | impossible          // No plan is clean.
  | impossible_as_kept  // No plan that leaves the kept microphones alone is clean.
  | not_found           // A longer search might find a clean plan.

pub type Plan {
  pub readonly verdict: Verdict,
  pub readonly settings: List<Hz>,                // for each microphone
  pub readonly spares: List<List<Hz>>,            // for each microphone
  pub readonly clashes: List<List<Combination>>,  // for each scene
  pub readonly has_fewest_retunes: Bool,          // of any clean plan
  pub readonly has_fewest_as_kept: Bool,          // of any that leaves the kept ones alone
}

// Says whether each scene has just the clashes between its live microphones.
pub spec fn Plan.has_the_clashes_of(self, show: Show) -> Bool {
  @settings.size == show.mics.size
    and show.knows_every_live_mic()
    and @clashes.size == show.scenes.size
    and every at, scene in show.scenes {
      every x: Combination {
        @clashes[at].has(x) == (x.is_among(scene.live) and x.is_clash(@settings, show.distances))
      }
    }
}

// `work` says how long to search, in the solver's steps.
pub fn make(show: Show, work: Size, spare_count: Size) -> Plan {
  require every scene in show.scenes {
    every mic in scene.live { mic < show.mics.size }
  }

  require keeping.is_possible(show)

  // Every frequency is on its unit's tuning steps and inside a permitted range.
  claim result.settings.size == show.mics.size
  claim every mic, setting in result.settings { show.allows(mic, setting) }

  // So is every spare, and a microphone that moves to one of its spares is in no clash.
  claim result.spares.size == show.mics.size
  claim every mic, offered in result.spares {
    every spare in offered { spares.is_safe(show, result.settings, mic, spare) }
  }

  // A plan is called clean just when every combination keeps its distance in every scene.
  claim (result.verdict is :clean) == every scene in show.scenes {
    keep_their_distances(scene.live, result.settings, show.distances)
  }

  // No clean plan is said to exist only if no choice of allowed settings is clean.
  claim if result.verdict is :impossible {
    every settings: List<Hz> { not is_clean_plan(show, settings) }
  }

  // It's always said if two or three microphones of a scene can't keep the direct distance apart.
  claim result.verdict is :impossible or show.has_room_in_every_scene()

  // The retunes are called the fewest only if the plan is clean, and no clean plan has fewer.
  claim if result.has_fewest_retunes {
    result.verdict is :clean and every settings: List<Hz> {
      if is_clean_plan(show, settings) {
        retunes.needed_for(show, result.settings) <= retunes.needed_for(show, settings)
      }
    }
  }

  // They always are if a clean plan retunes only those that can't stay.
  claim if result.verdict is :clean
      and retunes.needed_for(show, result.settings) == retunes.unavoidable(show) {
    result.has_fewest_retunes
  }

  // If today's settings are a clean plan, nothing is retuned.
  claim every today: List<Hz> {
    if show.is_tuned_to(today) and is_clean_plan(show, today) { result.settings == today }
  }

  // Every kept microphone stays on today's setting.
  claim keeping.is_obeyed(show, result.settings)

  // What's said of the plans that leave the kept microphones alone is true of them all.
  claim every settings: List<Hz> {
    if is_clean_plan(show, settings) and keeping.is_obeyed(show, settings) {
      result.verdict is not :impossible_as_kept
    }
  }

  claim if result.has_fewest_as_kept {
    result.verdict is :clean and every settings: List<Hz> {
      if is_clean_plan(show, settings) and keeping.is_obeyed(show, settings) {
        retunes.needed_for(show, result.settings) <= retunes.needed_for(show, settings)
      }
    }
  }

  // Keeping is never blamed in a show that keeps nobody.
  claim if keeping.kept_mics(show).is_empty() {
    result.verdict is not :impossible_as_kept
      and result.has_fewest_as_kept == result.has_fewest_retunes
  }

  // A scene lists all the clashes between its live microphones, and blames no others.
  claim result.clashes.size == show.scenes.size
  claim every at, scene in show.scenes {
    every x: Combination {
      result.clashes[at].has(x)
        == (x.is_among(scene.live) and x.is_clash(result.settings, show.distances))
    }
  }

  // The settings and spares are checked too, and neither check ever stops a run.
  claim stop_for_forbidden_setting never called
  claim spares.stop_for_unsafe_spare never called

  answer = plan_groups(show, work)
  settings = answer.settings
  if not are_allowed(show, settings) { stop_for_forbidden_setting() }

  found = show.scenes.map(scene => clashes.among(scene.live, settings, show.distances))
  proof room.a_clean_plan_needs_room(show, settings)
  verdict: Verdict = if found.all(in_scene => in_scene.is_empty()) {
    :clean
  } else if answer.of_all.is_hopeless or not room.is_enough(show) {
    :impossible
  } else if answer.as_kept.is_hopeless {
    :impossible_as_kept
  } else {
    :not_found
  }

  count = retunes.count(show, settings)
  has_fewest_retunes = verdict is :clean and count <= answer.of_all.least_retunes
  has_fewest_as_kept = verdict is :clean and count <= answer.as_kept.least_retunes

  // The spares go by every channel that a kept microphone has.
  var solver = Solver(show)
  offered =
    List.filled_by(settings.size, mic => spares.pick(show, edit solver, settings, mic, spare_count))
  Plan {
    verdict,
    settings,
    spares: offered,
    clashes: found,
    has_fewest_retunes,
    has_fewest_as_kept,
  }
}

// Gives each group the whole of the work.
fn plan_groups(show: Show, work: Size) -> Answer {
  require show.knows_every_live_mic(), keeping.is_possible(show)
  claim result.is_true_of(show)

  (numbers, has_today) = (linking.group_numbers(show), show.has_today())
  var answer = Answer { settings: List.filled(show.mics.size, Hz(0)) }, waiting = show.mic_ids()
  while not waiting.is_empty() {
    invariant are_different(waiting) and answer.is_true_but_for(show, waiting)

    number = numbers[waiting[0]]
    group = waiting.filter(mic => numbers[mic] == number)
    rest = waiting.filter(mic => numbers[mic] != number)
    own = linking.own_show(show, group)
    found = plan_group(own, has_today, work)
    spec before = answer
    answer.add(group, found)
    proof answers.groups_add_up(show, own, waiting, group, rest, before, found, answer)
    waiting = rest
  }

  if Set.of(numbers).size > 1 {
    harm.separate_groups(keeping.pinned(show), edit answer.settings)
  }

  answer
}

// `show` is one group's own, and `has_today` is about the whole show.
fn plan_group(show: Show, has_today: Bool, work: Size) -> Answer {
  require show.knows_every_live_mic(), keeping.is_possible(show), has_today or not show.has_today()
  claim result.is_true_of(show)

  pinned = keeping.pinned(show)
  proof keeping.pinning_is_exact(pinned, show)
  var solver = Solver(pinned)
  Proposal { settings, bound } = if has_today {
    from_today(pinned, edit solver, work)
  } else {
    from_scratch(pinned, edit solver, work)
  }

  if keeping.kept_mics(show).is_empty() {
    return Answer { settings, of_all: bound, as_kept: bound }
  }

  as_kept = Bound { ..bound, is_hopeless: bound.is_hopeless or not room.is_enough(pinned) }
  Answer { of_all: if_kept_could_move(show, settings, as_kept, work), settings, as_kept }
}

// Tries to show that moving the kept microphones wouldn't give a clean plan either, or one with
// fewer retunes than `settings`. A sixth of the work is what `from_today` leaves of twice the
// effort.
fn if_kept_could_move(show: Show, settings: [Hz], as_kept: Bound, work: Size) -> Bound {
  require show.knows_every_live_mic(), settings.size == show.mics.size
  claim result.is_true_of(show)

  var solver = Solver(show), bound = Bound { least_retunes: retunes.count_unavoidable(show) }
  limit = exact_limit(show, work, work / 6)
  if as_kept.is_hopeless {
    bound.is_hopeless =
      not room.is_enough(show) or backtrack.search(edit solver, limit) is :impossible
  } else if bound.least_retunes < retunes.count(show, settings) <= as_kept.least_retunes {
    bound.least_retunes = fewest.search(show, edit solver, limit).at_least
  }

  bound
}

// What the searches make of a show in which the kept microphones are pinned.
type Proposal { settings: List<Hz>, bound: Bound }

spec fn Proposal.is_true_of(self, show: Show) -> Bool {
  show.allows_all(@settings) and @bound.is_true_of(show)
}

// Takes no notice of today's settings, or of the work that the solver has already done.
fn from_scratch(show: Show, edit solver: Solver, work: Size) -> Proposal {
  require show.knows_every_live_mic()
  proved require solver.show == show
  claim solver.show == show and result.is_true_of(show)

  solver.work = 0
  outcome = backtrack.search_movable(edit solver, work / 5)
  var settings = if outcome is :clean(found) {
    found
  } else {
    anneal.search(show, edit solver, work)
  }

  sharing.separate(show, edit solver, edit settings, show.mic_ids())

  // At no effort, nothing is tried that could rule out a clean plan.
  is_hopeless = outcome is :impossible or (work > 0 and fewest.has_stuck_clash(show, solver))
  Proposal {
    settings,
    bound: Bound { is_hopeless, least_retunes: retunes.count_unavoidable(show) },
  }
}

// From the default effort up, a small show is searched to the end, however many scenes it has.
const work_to_finish_small_shows = 1_000_000_000

// Returns the limit for an exact search, which is its `share` of the work unless it has to finish.
fn exact_limit(show: Show, work: Size, share: Int) -> Int {
  if work >= work_to_finish_small_shows and fewest.is_small(show) { Int.max_value() } else { share }
}

fn from_today(show: Show, edit solver: Solver, work: Size) -> Proposal {
  require show.knows_every_live_mic()
  proved require solver.show == show
  claim solver.show == show and result.is_true_of(show)
  claim every today: List<Hz> {
    if show.is_tuned_to(today) and is_clean_plan(show, today) { result.settings == today }
  }

  is_stuck = fewest.has_stuck_clash(show, solver)
  exact = fewest.search(show, edit solver, exact_limit(show, work, work / 3))
  if exact.outcome is :clean(found) {
    var settings = found
    sharing.separate(show, edit solver, edit settings, retunes.moved_mics(show, found))
    return Proposal {
      settings,
      bound: Bound { is_hopeless: is_stuck, least_retunes: exact.at_least },
    }
  }

  // This is the very search that runs without today's settings, so they never cost a clean plan.
  fresh = from_scratch(show, edit solver, work)

  solver.work = 0
  least_away = exact.at_least - retunes.count_unavoidable(show)
  near = anneal.search_near_today(show, edit solver, work / 2, fresh.settings, least_away)
  var plans: List<List<Hz>> = [near, fresh.settings]
  if show.unchanged_plan() is some(today) { plans.push(today) }

  var settings = harm.least(show, plans)
  harm.settle(show, edit solver, edit settings)
  is_hopeless = is_stuck or fresh.bound.is_hopeless or exact.outcome is :impossible
  Proposal { settings, bound: Bound { is_hopeless, least_retunes: exact.at_least } }
}

fn stop_for_forbidden_setting() -> never { panic("the search chose a channel that isn't allowed") }

fn are_allowed(show: Show, settings: [Hz]) -> Bool {
  settings.size == show.mics.size and show.mic_ids().all(mic => show.allows(mic, settings[mic]))
}
