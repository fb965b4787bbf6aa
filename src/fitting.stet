// The search sets one microphone at a time, and looks at the pairs, trios and fours that it
// completes. This module is only for proofs, and ties that view to what "clean" means.

import ./clashes {
  Combination, four_are_clear, is_clean_plan, keep_their_distances, three_are_clear, two_are_clear,
}
import ./frequency { Hz }
import ./mic_lists { agree_on, are_different }
import ./mix { Distances }
import ./show { MicId, Show }

// Says whether `mic`, on the frequency x, is clear in every pair, trio and four that it forms with
// `others`.
pub spec fn fits(show: Show, mic: MicId, x: Hz, others: [MicId], f: [Hz]) -> Bool {
  require show.allows_each(others, f)

  every at in 0..others.size { fits_newest(show, mic, x, others[at], others[..at], f) }
}

// The same, for just those that have `newest`, and any of `earlier`.
pub spec fn fits_newest(
  show: Show,
  mic: MicId,
  x: Hz,
  newest: MicId,
  earlier: [MicId],
  f: [Hz],
) -> Bool {
  require newest < f.size, show.allows_each(earlier, f)

  (not show.has_together(mic, newest, newest, newest)
      or two_are_clear(x, f[newest], show.distances))
    and every at in 0..earlier.size {
      fits_trio(show, mic, x, newest, earlier[at], earlier[..at], f)
    }
}

// The same, for just those that have both p and q.
pub spec fn fits_trio(
  show: Show,
  mic: MicId,
  x: Hz,
  p: MicId,
  q: MicId,
  earlier: [MicId],
  f: [Hz],
) -> Bool {
  require p < f.size, q < f.size, show.allows_each(earlier, f)

  (not show.has_together(mic, p, q, q) or three_are_clear(x, f[p], f[q], show.distances))
    and every r in earlier {
      not show.has_together(mic, p, q, r) or four_are_clear(x, f[p], f[q], f[r], show.distances)
    }
}

// A clean plan is never ruled out by some of its own settings.
pub proof fn clean_plan_fits(
  show: Show,
  plan: [Hz],
  mic: MicId,
  newest: MicId,
  earlier: [MicId],
  f: [Hz],
) {
  require is_clean_plan(show, plan),
    mic < plan.size,
    show.allows_each(earlier, f),
    agree_on(earlier + [newest], plan, f)
  require are_different(earlier), not earlier.has(newest), not earlier.has(mic), mic != newest
  claim fits_newest(show, mic, plan[mic], newest, earlier, f)

  prove every scene in show.scenes {
    every q in [newest] + earlier {
      every r in [newest] + earlier {
        are_clear_together(scene.live, mic, newest, q, r, plan, show.distances)
      }
    }
  } by {
    a_clean_scene_is_clear(scene.live, mic, newest, q, r, plan, show.distances)
  }
}

pub proof fn clean_plan_fits_all(show: Show, plan: [Hz], mic: MicId, others: [MicId], f: [Hz]) {
  require is_clean_plan(show, plan), mic < plan.size, show.allows_each(others, f)
  require agree_on(others, plan, f), are_different(others), not others.has(mic)
  claim fits(show, mic, plan[mic], others, f)

  prove every at in 0..others.size {
    fits_newest(show, mic, plan[mic], others[at], others[..at], f)
  } by {
    clean_plan_fits(show, plan, mic, others[at], others[..at], f)
  }
}

spec fn are_clear_together(
  live: [MicId],
  m: MicId,
  p: MicId,
  q: MicId,
  r: MicId,
  f: [Hz],
  d: Distances,
) -> Bool {
  require m < f.size, p < f.size, q < f.size, r < f.size

  is_pair = live.has(m) and live.has(p) and m != p
  is_trio = is_pair and live.has(q) and q != m and q != p
  is_four = is_trio and live.has(r) and r != m and r != p and r != q
  (not is_pair or two_are_clear(f[m], f[p], d))
    and (not is_trio or three_are_clear(f[m], f[p], f[q], d))
    and (not is_four or four_are_clear(f[m], f[p], f[q], f[r], d))
}

proof fn a_clean_scene_is_clear(
  live: [MicId],
  m: MicId,
  p: MicId,
  q: MicId,
  r: MicId,
  f: [Hz],
  d: Distances,
) {
  require keep_their_distances(live, f, d), m < f.size, p < f.size, q < f.size, r < f.size
  claim are_clear_together(live, m, p, q, r, f, d)
}

// A microphone that fits with all the others is in no clash. `plan` has it on its new frequency.
pub proof fn what_fits_is_in_no_clash(
  show: Show,
  live: [MicId],
  mic: MicId,
  others: [MicId],
  f: [Hz],
  plan: [Hz],
  x: Combination,
) {
  require fits_in_scene(show, live, mic, others, f, plan)
  claim if x.involves(mic) and x.is_among(live) { not x.is_clash(plan, show.distances) }

  if x.involves(mic) and x.is_among(live) {
    // The microphone is in one of four roles.
    what_fits_is_clear(show, live, mic, x.a, x.b, x.c, others, f, plan)
    what_fits_is_clear(show, live, mic, x.victim, x.b, x.c, others, f, plan)
    what_fits_is_clear(show, live, mic, x.victim, x.a, x.c, others, f, plan)
    what_fits_is_clear(show, live, mic, x.victim, x.a, x.b, others, f, plan)
    what_is_clear_is_no_clash(live, mic, x, plan, show.distances)
  }
}

spec fn fits_in_scene(
  show: Show,
  live: [MicId],
  mic: MicId,
  others: [MicId],
  f: [Hz],
  plan: [Hz],
) -> Bool {
  show.allows_each(others, f)
    and agree_on(others, f, plan)
    and mic < plan.size
    and fits(show, mic, plan[mic], others, f)
    and (any scene in show.scenes { scene.live == live })
    and every each in live { each == mic or others.has(each) }
}

proof fn what_is_clear_is_no_clash(
  live: [MicId],
  mic: MicId,
  x: Combination,
  f: [Hz],
  d: Distances,
) {
  require x.involves(mic),
    x.is_among(live),
    x.a < f.size,
    x.b < f.size,
    x.c < f.size,
    x.victim < f.size
  require are_clear_together(live, mic, x.a, x.b, x.c, f, d),
    are_clear_together(live, mic, x.victim, x.b, x.c, f, d)
  require are_clear_together(live, mic, x.victim, x.a, x.c, f, d),
    are_clear_together(live, mic, x.victim, x.a, x.b, f, d)
  claim not x.is_clash(f, d)
}

proof fn what_fits_is_clear(
  show: Show,
  live: [MicId],
  mic: MicId,
  p: MicId,
  q: MicId,
  r: MicId,
  others: [MicId],
  f: [Hz],
  plan: [Hz],
) {
  require fits_in_scene(show, live, mic, others, f, plan), live.has(p), live.has(q), live.has(r)
  claim are_clear_together(live, mic, p, q, r, plan, show.distances)

  order_is_ignored(plan[mic], plan[p], plan[q], plan[r], show.distances)
}

proof fn order_is_ignored(x: Hz, p: Hz, q: Hz, r: Hz, d: Distances) {
  claim three_are_clear(x, p, q, d) == three_are_clear(x, q, p, d)
  claim four_are_clear(x, p, q, r, d) == four_are_clear(x, p, r, q, d)
  claim four_are_clear(x, p, q, r, d) == four_are_clear(x, q, p, r, d)
  claim four_are_clear(x, p, q, r, d) == four_are_clear(x, q, r, p, d)
  claim four_are_clear(x, p, q, r, d) == four_are_clear(x, r, p, q, d)
  claim four_are_clear(x, p, q, r, d) == four_are_clear(x, r, q, p, d)
}
