// Makes a plan. The searches only propose settings, and what's said of them is decided here.

import ./anneal
import ./backtrack
import ./clashes { Combination, is_clean_plan, keep_their_distances }
import ./fewest
import ./frequency { Hz }
import ./harm
import ./keeping
import ./retunes
import ./room
import ./sharing
import ./show { MicId, Show }
import ./solver { Solver }
import ./spares

pub type Verdict =
  | clean
  | impossible          // No plan is clean.
  | impossible_as_kept  // No plan that leaves the kept microphones alone is clean.
  | not_found           // A longer search might find a clean plan.

pub type Plan {
  pub readonly verdict: Verdict,
  pub readonly settings: List<Hz>,                // for each microphone
  pub readonly spares: List<List<Hz>>,            // for each microphone
  pub readonly clashes: List<List<Combination>>,  // for each scene
  pub readonly has_fewest_retunes: Bool,          // of any clean plan
  pub readonly has_fewest_as_kept: Bool,          // of any that leaves the kept ones alone
}

// Says whether each scene has just the clashes between its live microphones.
pub spec fn Plan.has_the_clashes_of(self, show: Show) -> Bool {
  @settings.size == show.mics.size
    and show.knows_every_live_mic()
    and @clashes.size == show.scenes.size
    and every at, scene in show.scenes {
      every x: Combination {
        @clashes[at].has(x) == (x.is_among(scene.live) and x.is_clash(@settings, show.distances))
      }
    }
}

// `work` says how long to search, in the solver's steps.
pub fn make(show: Show, work: Size, spare_count: Size) -> Plan {
  require every scene in show.scenes {
    every mic in scene.live { mic < show.mics.size }
  }

  require keeping.is_possible(show)

  // Every frequency is on its unit's tuning steps and inside a permitted range.
  claim result.settings.size == show.mics.size
  claim every mic, setting in result.settings { show.allows(mic, setting) }

  // So is every spare, and a microphone that moves to one of its spares is in no clash.
  claim result.spares.size == show.mics.size
  claim every mic, offered in result.spares {
    every spare in offered { spares.is_safe(show, result.settings, mic, spare) }
  }

  // A plan is called clean just when every combination keeps its distance in every scene.
  claim (result.verdict is :clean) == every scene in show.scenes {
    keep_their_distances(scene.live, result.settings, show.distances)
  }

  // No clean plan is said to exist only if no choice of allowed settings is clean.
  claim if result.verdict is :impossible {
    every settings: List<Hz> { not is_clean_plan(show, settings) }
  }

  // It's always said if two or three microphones of a scene can't keep the direct distance apart.
  claim result.verdict is :impossible or show.has_room_in_every_scene()

  // The retunes are called the fewest only if the plan is clean, and no clean plan has fewer.
  claim if result.has_fewest_retunes {
    result.verdict is :clean and every settings: List<Hz> {
      if is_clean_plan(show, settings) {
        retunes.needed_for(show, result.settings) <= retunes.needed_for(show, settings)
      }
    }
  }

  // They always are if a clean plan retunes only those that can't stay.
  claim if result.verdict is :clean
      and retunes.needed_for(show, result.settings) == retunes.unavoidable(show) {
    result.has_fewest_retunes
  }

  // If today's settings are a clean plan, nothing is retuned.
  claim every today: List<Hz> {
    if show.is_tuned_to(today) and is_clean_plan(show, today) { result.settings == today }
  }

  // Every kept microphone stays on today's setting.
  claim keeping.is_obeyed(show, result.settings)

  // What's said of the plans that leave the kept microphones alone is true of them all.
  claim every settings: List<Hz> {
    if is_clean_plan(show, settings) and keeping.is_obeyed(show, settings) {
      result.verdict is not :impossible_as_kept
    }
  }

  claim if result.has_fewest_as_kept {
    result.verdict is :clean and every settings: List<Hz> {
      if is_clean_plan(show, settings) and keeping.is_obeyed(show, settings) {
        retunes.needed_for(show, result.settings) <= retunes.needed_for(show, settings)
      }
    }
  }

  // Keeping is never blamed in a show that keeps nobody.
  claim if keeping.kept_mics(show).is_empty() {
    result.verdict is not :impossible_as_kept
      and result.has_fewest_as_kept == result.has_fewest_retunes
  }

  // A scene lists all the clashes between its live microphones, and blames no others.
  claim result.clashes.size == show.scenes.size
  claim every at, scene in show.scenes {
    every x: Combination {
      result.clashes[at].has(x)
        == (x.is_among(scene.live) and x.is_clash(result.settings, show.distances))
    }
  }

  // The settings and spares are checked too, and neither check ever stops a run.
  claim stop_for_forbidden_setting never called
  claim spares.stop_for_unsafe_spare never called

  (kept, pinned) = (keeping.kept_mics(show), keeping.pinned(show))
  proof keeping.pinning_is_exact(pinned, show)
  proof keeping.pinning_adds_no_room(pinned, show)
  proposal = propose(pinned, work)
  settings = proposal.settings
  if not are_allowed(show, settings) { stop_for_forbidden_setting() }

  // The spares, and what's said of all plans, go by every channel that a kept microphone has.
  var solver = Solver(show)
  found = show.scenes.map(scene => clashes.among(scene.live, settings, show.distances))
  proof room.a_clean_plan_needs_room(show, settings)
  verdict: Verdict = if found.all(in_scene => in_scene.is_empty()) {
    :clean
  } else if not proposal.is_hopeless and room.is_enough(pinned) {
    // Without this step, the claim about room needs a long search.
    prove show.has_room_in_every_scene()
    :not_found
  } else if kept.is_empty() or rules_out_clean_plans(show, edit solver, work) {
    :impossible
  } else {
    :impossible_as_kept
  }

  count = retunes.count(show, settings)
  has_fewest_as_kept = verdict is :clean and count <= proposal.least_retunes
  has_fewest_retunes =
    has_fewest_as_kept and (kept.is_empty() or rules_out_fewer(show, edit solver, work, count))

  offered =
    List.filled_by(settings.size, mic => spares.pick(show, edit solver, settings, mic, spare_count))
  Plan {
    verdict,
    settings,
    spares: offered,
    clashes: found,
    has_fewest_retunes,
    has_fewest_as_kept,
  }
}

// Tries to show that moving the kept microphones wouldn't give a clean plan either. A sixth of the
// work is what `from_today` leaves of twice the effort.
fn rules_out_clean_plans(show: Show, edit solver: Solver, work: Size) -> Bool {
  require show.knows_every_live_mic()
  proved require solver.show == show
  claim solver.show == show
  claim result or show.has_room_in_every_scene()
  claim every plan: List<Hz> { not (result and is_clean_plan(show, plan)) }

  not room.is_enough(show)
    or backtrack.search(edit solver, exact_limit(show, work, work / 6)) is :impossible
}

// The same, for a clean plan with fewer than `count` retunes.
fn rules_out_fewer(show: Show, edit solver: Solver, work: Size, count: Int) -> Bool {
  require show.knows_every_live_mic()
  proved require solver.show == show
  claim solver.show == show
  claim result or count > retunes.unavoidable(show)
  claim every plan: List<Hz> {
    if result and is_clean_plan(show, plan) { count <= retunes.needed_for(show, plan) }
  }

  count <= retunes.count_unavoidable(show)
    or count <= fewest.search(show, edit solver, exact_limit(show, work, work / 6)).at_least
}

// `is_hopeless` says that no plan is clean, and no clean plan has fewer than `least_retunes`.
type Proposal { settings: List<Hz>, is_hopeless: Bool, least_retunes: Int }

spec fn Proposal.is_true_of(self, show: Show) -> Bool {
  show.allows_all(@settings)
    and @least_retunes >= retunes.unavoidable(show)
    and every plan: List<Hz> {
      if is_clean_plan(show, plan) {
        not @is_hopeless and retunes.needed_for(show, plan) >= @least_retunes
      }
    }
}

fn propose(show: Show, work: Size) -> Proposal {
  require show.knows_every_live_mic()
  claim result.is_true_of(show)
  claim every today: List<Hz> {
    if show.is_tuned_to(today) and is_clean_plan(show, today) { result.settings == today }
  }

  var solver = Solver(show)
  if show.has_today() {
    from_today(show, edit solver, work)
  } else {
    from_scratch(show, edit solver, work)
  }
}

// Takes no notice of today's settings, or of the work that the solver has already done.
fn from_scratch(show: Show, edit solver: Solver, work: Size) -> Proposal {
  require show.knows_every_live_mic()
  proved require solver.show == show
  claim solver.show == show and result.is_true_of(show)

  solver.work = 0
  outcome = backtrack.search_movable(edit solver, work / 5)
  var settings = if outcome is :clean(found) {
    found
  } else {
    anneal.search(show, edit solver, work)
  }

  sharing.separate(show, edit solver, edit settings, show.mic_ids())

  // At no effort, nothing is tried that could rule out a clean plan.
  is_hopeless = outcome is :impossible or (work > 0 and fewest.has_stuck_clash(show, solver))
  Proposal { settings, is_hopeless, least_retunes: retunes.count_unavoidable(show) }
}

// From the default effort up, a small show is searched to the end, however many scenes it has.
const work_to_finish_small_shows = 1_000_000_000

// Returns the limit for an exact search, which is its `share` of the work unless it has to finish.
fn exact_limit(show: Show, work: Size, share: Int) -> Int {
  if work >= work_to_finish_small_shows and fewest.is_small(show) { Int.max_value() } else { share }
}

fn from_today(show: Show, edit solver: Solver, work: Size) -> Proposal {
  require show.knows_every_live_mic()
  proved require solver.show == show
  claim solver.show == show and result.is_true_of(show)
  claim every today: List<Hz> {
    if show.is_tuned_to(today) and is_clean_plan(show, today) { result.settings == today }
  }

  is_stuck = fewest.has_stuck_clash(show, solver)
  exact = fewest.search(show, edit solver, exact_limit(show, work, work / 3))
  if exact.outcome is :clean(found) {
    var settings = found
    sharing.separate(show, edit solver, edit settings, retunes.moved_mics(show, found))
    return Proposal { settings, is_hopeless: is_stuck, least_retunes: exact.at_least }
  }

  // This is the very search that runs without today's settings, so they never cost a clean plan.
  fresh = from_scratch(show, edit solver, work)

  solver.work = 0
  least_away = exact.at_least - retunes.count_unavoidable(show)
  near = anneal.search_near_today(show, edit solver, work / 2, fresh.settings, least_away)
  var plans: List<List<Hz>> = [near, fresh.settings]
  if show.unchanged_plan() is some(today) { plans.push(today) }

  var settings = harm.least(show, plans)
  harm.settle(show, edit solver, edit settings)
  is_hopeless = is_stuck or fresh.is_hopeless or exact.outcome is :impossible
  Proposal { settings, is_hopeless, least_retunes: exact.at_least }
}

fn stop_for_forbidden_setting() -> never { panic("the search chose a channel that isn't allowed") }

fn are_allowed(show: Show, settings: [Hz]) -> Bool {
  settings.size == show.mics.size and show.mic_ids().all(mic => show.allows(mic, settings[mic]))
}
