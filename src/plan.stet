// Makes a plan. The searches only propose settings, and what's said of them is decided here.

import ./clashes { Combination, is_clean_plan, keep_their_distances }
import ./frequency { Hz }
import ./keeping
import ./retunes
import ./room
import ./searches
import ./show { Show }
import ./solver { Solver }
import ./spares

pub type Verdict =
  | clean
  | impossible          // No plan is clean.
  | impossible_as_kept  // No plan that leaves the kept microphones alone is clean.
  | not_found           // A longer search might find a clean plan.

pub type Plan {
  pub readonly verdict: Verdict,
  pub readonly settings: List<Hz>,                // for each microphone
  pub readonly spares: List<List<Hz>>,            // for each microphone
  pub readonly clashes: List<List<Combination>>,  // for each scene
  pub readonly has_fewest_retunes: Bool,          // of any clean plan
  pub readonly has_fewest_as_kept: Bool,          // of any that leaves the kept ones alone
}

// Says whether each scene has just the clashes between its live microphones.
pub spec fn Plan.has_the_clashes_of(self, show: Show) -> Bool {
  @settings.size == show.mics.size
    and show.knows_every_live_mic()
    and @clashes.size == show.scenes.size
    and every at, scene in show.scenes {
      every x: Combination {
        @clashes[at].has(x) == (x.is_among(scene.live) and x.is_clash(@settings, show.distances))
      }
    }
}

// `work` says how long to search, in the solver's steps.
pub fn make(show: Show, work: Size, spare_count: Size) -> Plan {
  require every scene in show.scenes {
    every mic in scene.live { mic < show.mics.size }
  }

  require keeping.is_possible(show)

  // Every frequency is on its unit's tuning steps and inside a permitted range.
  claim result.settings.size == show.mics.size
  claim every mic, setting in result.settings { show.allows(mic, setting) }

  // So is every spare, and a microphone that moves to one of its spares is in no clash.
  claim result.spares.size == show.mics.size
  claim every mic, offered in result.spares {
    every spare in offered { spares.is_safe(show, result.settings, mic, spare) }
  }

  // A plan is called clean just when every combination keeps its distance in every scene.
  claim (result.verdict is :clean) == every scene in show.scenes {
    keep_their_distances(scene.live, result.settings, show.distances)
  }

  // No clean plan is said to exist only if no choice of allowed settings is clean.
  claim if result.verdict is :impossible {
    every settings: List<Hz> { not is_clean_plan(show, settings) }
  }

  // It's always said if two or three microphones of a scene can't keep the direct distance apart.
  claim result.verdict is :impossible or show.has_room_in_every_scene()

  // The retunes are called the fewest only if the plan is clean, and no clean plan has fewer.
  claim if result.has_fewest_retunes {
    result.verdict is :clean and every settings: List<Hz> {
      if is_clean_plan(show, settings) {
        retunes.needed_for(show, result.settings) <= retunes.needed_for(show, settings)
      }
    }
  }

  // They always are if a clean plan retunes only those that can't stay.
  claim if result.verdict is :clean
      and retunes.needed_for(show, result.settings) == retunes.unavoidable(show) {
    result.has_fewest_retunes
  }

  // If today's settings are a clean plan, nothing is retuned.
  claim every today: List<Hz> {
    if show.is_tuned_to(today) and is_clean_plan(show, today) { result.settings == today }
  }

  // Every kept microphone stays on today's setting.
  claim keeping.is_obeyed(show, result.settings)

  // What's said of the plans that leave the kept microphones alone is true of them all.
  claim every settings: List<Hz> {
    if is_clean_plan(show, settings) and keeping.is_obeyed(show, settings) {
      result.verdict is not :impossible_as_kept
    }
  }

  claim if result.has_fewest_as_kept {
    result.verdict is :clean and every settings: List<Hz> {
      if is_clean_plan(show, settings) and keeping.is_obeyed(show, settings) {
        retunes.needed_for(show, result.settings) <= retunes.needed_for(show, settings)
      }
    }
  }

  // Keeping is never blamed in a show that keeps nobody.
  claim if keeping.kept_mics(show).is_empty() {
    result.verdict is not :impossible_as_kept
      and result.has_fewest_as_kept == result.has_fewest_retunes
  }

  // A scene lists all the clashes between its live microphones, and blames no others.
  claim result.clashes.size == show.scenes.size
  claim every at, scene in show.scenes {
    every x: Combination {
      result.clashes[at].has(x)
        == (x.is_among(scene.live) and x.is_clash(result.settings, show.distances))
    }
  }

  // The settings and spares are checked too, and neither check ever stops a run.
  claim stop_for_forbidden_setting never called
  claim spares.stop_for_unsafe_spare never called

  answer = searches.plan_groups(show, work)
  settings = answer.settings
  if not are_allowed(show, settings) { stop_for_forbidden_setting() }

  found = show.scenes.map(scene => clashes.among(scene.live, settings, show.distances))
  proof room.a_clean_plan_needs_room(show, settings)
  verdict: Verdict = if found.all(in_scene => in_scene.is_empty()) {
    :clean
  } else if answer.of_all.is_hopeless or not room.is_enough(show) {
    :impossible
  } else if answer.as_kept.is_hopeless {
    :impossible_as_kept
  } else {
    :not_found
  }

  count = retunes.count(show, settings)
  has_fewest_retunes = verdict is :clean and count <= answer.of_all.least_retunes
  has_fewest_as_kept = verdict is :clean and count <= answer.as_kept.least_retunes

  // The spares go by every channel that a kept microphone has.
  var solver = Solver(show)
  offered =
    List.filled_by(settings.size, mic => spares.pick(show, edit solver, settings, mic, spare_count))
  Plan {
    verdict,
    settings,
    spares: offered,
    clashes: found,
    has_fewest_retunes,
    has_fewest_as_kept,
  }
}

fn stop_for_forbidden_setting() -> never { panic("the search chose a channel that isn't allowed") }

fn are_allowed(show: Show, settings: [Hz]) -> Bool {
  settings.size == show.mics.size and show.mic_ids().all(mic => show.allows(mic, settings[mic]))
}
