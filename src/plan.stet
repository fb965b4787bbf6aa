// Makes a plan. The searches only propose settings, and what's said of them is decided here.

import ./anneal
import ./backtrack
import ./clashes { Combination, is_clean_plan, keep_their_distances }
import ./fewest
import ./frequency { Hz }
import ./harm
import ./retunes
import ./room
import ./sharing
import ./show { Show }
import ./solver { Solver }
import ./spares

pub type Verdict =
  | clean
  | impossible  // No plan is clean.
  | not_found   // A longer search might find a clean plan.

pub type Plan {
  pub readonly verdict: Verdict,
  pub readonly settings: List<Hz>,                // for each microphone
  pub readonly spares: List<List<Hz>>,            // for each microphone
  pub readonly clashes: List<List<Combination>>,  // for each scene
  pub readonly has_fewest_retunes: Bool,          // of any clean plan
}

// Says whether each scene has just the clashes between its live microphones.
pub spec fn Plan.has_the_clashes_of(self, show: Show) -> Bool {
  @settings.size == show.mics.size
    and show.knows_every_live_mic()
    and @clashes.size == show.scenes.size
    and every at, scene in show.scenes {
      every x: Combination {
        @clashes[at].has(x) == (x.is_among(scene.live) and x.is_clash(@settings, show.distances))
      }
    }
}

// `work` says how long to search, in the solver's steps.
pub fn make(show: Show, work: Size, spare_count: Size) -> Plan {
  require every scene in show.scenes {
    every mic in scene.live { mic < show.mics.size }
  }

  // Every frequency is on its unit's tuning steps and inside a permitted range.
  claim result.settings.size == show.mics.size
  claim every mic, setting in result.settings { show.allows(mic, setting) }

  // So is every spare, and a microphone that moves to one of its spares is in no clash.
  claim result.spares.size == show.mics.size
  claim every mic, offered in result.spares {
    every spare in offered { spares.is_safe(show, result.settings, mic, spare) }
  }

  // A plan is called clean just when every combination keeps its distance in every scene.
  claim (result.verdict is :clean) == every scene in show.scenes {
    keep_their_distances(scene.live, result.settings, show.distances)
  }

  // No clean plan is said to exist only if no choice of allowed settings is clean.
  claim if result.verdict is :impossible {
    every settings: List<Hz> { not is_clean_plan(show, settings) }
  }

  // It's always said if two or three microphones of a scene can't keep the direct distance apart.
  claim result.verdict is :impossible or show.has_room_in_every_scene()

  // The retunes are called the fewest only if the plan is clean, and no clean plan has fewer.
  claim if result.has_fewest_retunes {
    result.verdict is :clean and every settings: List<Hz> {
      if is_clean_plan(show, settings) {
        retunes.needed_for(show, result.settings) <= retunes.needed_for(show, settings)
      }
    }
  }

  // They always are if a clean plan retunes only those that can't stay.
  claim if result.verdict is :clean
      and retunes.needed_for(show, result.settings) == retunes.unavoidable(show) {
    result.has_fewest_retunes
  }

  // If today's settings are a clean plan, nothing is retuned.
  claim every today: List<Hz> {
    if show.is_tuned_to(today) and is_clean_plan(show, today) { result.settings == today }
  }

  // A scene lists all the clashes between its live microphones, and blames no others.
  claim result.clashes.size == show.scenes.size
  claim every at, scene in show.scenes {
    every x: Combination {
      result.clashes[at].has(x)
        == (x.is_among(scene.live) and x.is_clash(result.settings, show.distances))
    }
  }

  // The settings and spares are checked too, and neither check ever stops a run.
  claim stop_for_forbidden_setting never called
  claim spares.stop_for_unsafe_spare never called

  var solver = Solver(show)
  proposal = if show.has_today() {
    from_today(show, edit solver, work)
  } else {
    from_scratch(show, edit solver, work)
  }

  settings = proposal.settings
  if not are_allowed(show, settings) { stop_for_forbidden_setting() }

  found = show.scenes.map(scene => clashes.among(scene.live, settings, show.distances))
  proof room.a_clean_plan_needs_room(show, settings)
  verdict: Verdict = if found.all(in_scene => in_scene.is_empty()) {
    :clean
  } else if proposal.is_hopeless or not room.is_enough(show) {
    :impossible
  } else {
    :not_found
  }

  offered =
    List.filled_by(settings.size, mic => spares.pick(show, edit solver, settings, mic, spare_count))
  has_fewest_retunes = verdict is :clean and retunes.count(show, settings) <= proposal.least_retunes
  Plan { verdict, settings, spares: offered, clashes: found, has_fewest_retunes }
}

// `is_hopeless` says that no plan is clean, and no clean plan has fewer than `least_retunes`.
type Proposal { settings: List<Hz>, is_hopeless: Bool, least_retunes: Int }

spec fn Proposal.is_true_of(self, show: Show) -> Bool {
  show.allows_all(@settings)
    and @least_retunes >= retunes.unavoidable(show)
    and every plan: List<Hz> {
      if is_clean_plan(show, plan) {
        not @is_hopeless and retunes.needed_for(show, plan) >= @least_retunes
      }
    }
}

// Takes no notice of today's settings, or of the work that the solver has already done.
fn from_scratch(show: Show, edit solver: Solver, work: Size) -> Proposal {
  proved require solver.show == show
  claim solver.show == show and result.is_true_of(show)

  solver.work = 0
  outcome = backtrack.search(edit solver, work / 5)
  var settings = if outcome is :clean(found) {
    found
  } else {
    anneal.search(show, edit solver, work)
  }

  sharing.separate(show, edit solver, edit settings, show.mic_ids())
  Proposal {
    settings,
    is_hopeless: outcome is :impossible,
    least_retunes: retunes.count_unavoidable(show),
  }
}

// From the default effort up, a small show is searched to the end, however many scenes it has.
const work_to_finish_small_shows = 1_000_000_000

fn from_today(show: Show, edit solver: Solver, work: Size) -> Proposal {
  require show.knows_every_live_mic()
  proved require solver.show == show
  claim solver.show == show and result.is_true_of(show)
  claim every today: List<Hz> {
    if show.is_tuned_to(today) and is_clean_plan(show, today) { result.settings == today }
  }

  must_finish = work >= work_to_finish_small_shows and fewest.is_small(show)
  exact = fewest.search(show, edit solver, if must_finish { Int.max_value() } else { work / 3 })
  if exact.outcome is :clean(found) {
    var settings = found
    sharing.separate(show, edit solver, edit settings, retunes.moved_mics(show, found))
    return Proposal { settings, is_hopeless: false, least_retunes: exact.at_least }
  }

  // This is the very search that runs without today's settings, so they never cost a clean plan.
  fresh = from_scratch(show, edit solver, work)

  solver.work = 0
  least_away = exact.at_least - retunes.count_unavoidable(show)
  near = anneal.search_near_today(show, edit solver, work / 2, fresh.settings, least_away)
  var plans: List<List<Hz>> = [near, fresh.settings]
  if show.unchanged_plan() is some(today) { plans.push(today) }

  var settings = harm.least(show, plans)
  harm.settle(show, edit solver, edit settings)
  is_hopeless = fresh.is_hopeless or exact.outcome is :impossible
  Proposal { settings, is_hopeless, least_retunes: exact.at_least }
}

fn stop_for_forbidden_setting() -> never { panic("the search chose a channel that isn't allowed") }

fn are_allowed(show: Show, settings: [Hz]) -> Bool {
  settings.size == show.mics.size and show.mic_ids().all(mic => show.allows(mic, settings[mic]))
}
