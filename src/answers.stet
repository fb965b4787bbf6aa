// What the searches have found out about a show, and how that adds up over its groups.

import ./clashes { is_clean_plan }
import ./frequency { Hz }
import ./groups
import ./keeping
import ./mic_lists { agree_but_for, are_different }
import ./retunes
import ./show { MicId, Show }

// What's known of the clean plans: that there's none, or that none has fewer than `least_retunes`.
// A search returns its settings, and records in a Bound whatever it has ruled out.
pub data Bound { is_hopeless: Bool = false, least_retunes: Int = 0 }

// Returns what's known before any search.
pub fn Bound.new(show: Show) -> Bound {
  claim result.is_true_of(show)

  Bound { least_retunes: retunes.count_unavoidable(show) }
}

spec fn Bound.admits(self, count: Int) -> Bool { not @is_hopeless and count >= @least_retunes }

pub spec fn Bound.is_true_of(self, show: Show) -> Bool {
  @least_retunes >= retunes.unavoidable(show) and every plan: List<Hz> {
    if is_clean_plan(show, plan) { @admits(retunes.needed_for(show, plan)) }
  }
}

// Takes in what's known of one more group.
fn Bound.add(edit self, other: Bound) {
  @is_hopeless = @is_hopeless or other.is_hopeless
  @least_retunes += other.least_retunes
}

// `of_all` is about every clean plan, and `as_kept` about those that leave the kept ones alone.
pub data Answer { settings: List<Hz>, of_all: Bound = Bound {}, as_kept: Bound = Bound {} }

// Says whether `plan` could be clean and have `count` retunes.
spec fn Answer.admits(self, show: Show, plan: [Hz], count: Int) -> Bool {
  @of_all.admits(count) and (not keeping.is_obeyed(show, plan) or @as_kept.admits(count))
}

pub spec fn Answer.is_true_of(self, show: Show) -> Bool {
  show.allows_all(@settings)
    and keeping.is_obeyed(show, @settings)
    and @of_all.least_retunes >= retunes.unavoidable(show)
    and (@of_all == @as_kept or any mic in show.mics { mic.is_kept() })
    and every plan: List<Hz> {
      if is_clean_plan(show, plan) {
        @admits(show, plan, retunes.needed_for(show, plan))
          and (not show.is_tuned_to(plan) or @settings == plan)
      }
    }
}

// The same, partway through, when the microphones in `waiting` are still to be planned.
pub spec fn Answer.is_true_but_for(self, show: Show, waiting: [MicId]) -> Bool {
  show.allows_all_but(waiting, @settings)
    and (every id, mic in show.mics {
      waiting.has(id) or not mic.is_kept() or mic.today == @settings[id]
    })
    and @of_all.least_retunes + retunes.unavoidable_among(show, waiting)
      >= retunes.unavoidable(show)
    and (@of_all == @as_kept or any mic in show.mics { mic.is_kept() })
    and every plan: List<Hz> {
      if is_clean_plan(show, plan) {
        @admits(
          show,
          plan,
          retunes.needed_for(show, plan) - retunes.needed_among(show, waiting, plan),
        ) and (not show.is_tuned_to(plan) or agree_but_for(waiting, @settings, plan))
      }
    }
}

// Takes in what was found for the group's own show.
pub fn Answer.add(edit self, group: [MicId], found: Answer) {
  proved require are_different(group)
  claim @is_sum_of(old self, group, found)

  for at, mic in group { @settings[mic] = found.settings[at] }

  @of_all.add(found.of_all)
  @as_kept.add(found.as_kept)
}

spec fn Answer.is_sum_of(self, before: Answer, group: [MicId], found: Answer) -> Bool {
  agree_but_for(group, @settings, before.settings)
    and (every at, mic in group { @settings.get(mic) == found.settings.get(at) })
    and @of_all.is_sum_of(before.of_all, found.of_all)
    and @as_kept.is_sum_of(before.as_kept, found.as_kept)
}

spec fn Bound.is_sum_of(self, a: Bound, b: Bound) -> Bool {
  @is_hopeless == (a.is_hopeless or b.is_hopeless)
    and @least_retunes == a.least_retunes + b.least_retunes
}

// What's true of a group's own show is true of the whole, so that group is no longer waiting.
pub proof fn groups_add_up(
  show: Show,
  own: Show,
  waiting: [MicId],
  group: [MicId],
  rest: [MicId],
  before: Answer,
  found: Answer,
  after: Answer,
) {
  require groups.is_own_show(own, show, group), found.is_true_of(own)
  require before.is_true_but_for(show, waiting), is_permutation(waiting, group + rest)
  require after.is_sum_of(before, group, found)
  claim after.is_true_but_for(show, rest)

  prove every mic: MicId { waiting.has(mic) == (group.has(mic) or rest.has(mic)) }
  prove show.allows_all_but(rest, after.settings)

  groups.the_same_cannot_stay(own, show, group)
  prove retunes.unavoidable_among(show, waiting)
    == retunes.unavoidable_among(show, group) + retunes.unavoidable_among(show, rest)
  prove after.of_all == after.as_kept or any mic in show.mics { mic.is_kept() }
  prove every plan: List<Hz> {
    if is_clean_plan(show, plan) {
      after.admits(
        show,
        plan,
        retunes.needed_for(show, plan) - retunes.needed_among(show, rest, plan),
      ) and (not show.is_tuned_to(plan) or agree_but_for(rest, after.settings, plan))
    }
  } by {
    part: List<Hz> = group.map(mic => plan[mic])
    groups.a_clean_plan_has_clean_parts(own, show, group, plan, part)
    prove found.admits(show, plan, retunes.needed_among(show, group, plan))
    prove not show.is_tuned_to(plan) or found.settings == part
    prove retunes.needed_among(show, waiting, plan)
      == retunes.needed_among(show, group, plan) + retunes.needed_among(show, rest, plan)
  }
}
