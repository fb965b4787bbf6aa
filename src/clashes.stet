// Finds the clashes in a plan by trying every combination. This module alone decides what's clean,
// and uses none of the search's algebra.

import ./frequency { Hz }
import ./mix { Distances, Mix }
import ./show { MicId, Show }

// The signal that the sources a, b and c make, set against one more microphone, the victim. A mix
// with fewer than three sources repeats its last one.
pub data Combination { mix: Mix, a: MicId, b: MicId, c: MicId, victim: MicId }

pub fn Combination.involves(self, mic: MicId) -> Bool {
  @a == mic or @b == mic or @c == mic or @victim == mic
}

// The weighted sum of the sources, which may be negative.
pub fn Combination.sum(self, settings: [Hz]) -> Int {
  @mix.a * settings[@a] + @mix.b * settings[@b] + @mix.c * settings[@c]
}

pub fn Combination.gap(self, settings: [Hz]) -> Int {
  (@sum(settings).abs() - settings[@victim]).abs()
}

// Says whether the microphones are all different. Where two of them could swap places and mean the
// same, it accepts just one order.
fn Combination.is_checked(self) -> Bool {
  if @victim == @a or @victim == @b or @victim == @c { return false }

  match @mix {
    :direct => @a == @b and @b == @c and @a < @victim
    :double | :triple => @a == @b and @b == @c
    :difference => @a < @b and @b == @c
    :twice_minus_one | :fifth_order => @a != @b and @b == @c
    :two_minus_one => @a < @b and @c != @a and @c != @b
  }
}

pub fn Combination.is_clash(self, settings: [Hz], distances: Distances) -> Bool {
  @is_checked() and @gap(settings) < distances.get(@mix)
}

pub spec fn Combination.is_among(self, live: [MicId]) -> Bool {
  live.has(@a) and live.has(@b) and live.has(@c) and live.has(@victim)
}

// Says whether two plans give each of its microphones the same setting.
pub spec fn Combination.is_unmoved(self, f: [Hz], g: [Hz]) -> Bool {
  every mic in [@a, @b, @c, @victim] { mic < f.size and mic < g.size and f[mic] == g[mic] }
}

pub spec fn all_have_settings(mics: [MicId], settings: [Hz]) -> Bool {
  every mic in mics { mic < settings.size }
}

spec fn is_apart(signal: Int, victim: Int, distance: Int) -> Bool {
  max(signal, -signal) <= victim - distance or max(signal, -signal) >= victim + distance
}

// What "clean" means for microphones that are live together. It spells out each formula, so that a
// slip in the table of mixes or in `is_checked` can't hide a clash.
pub spec fn keep_their_distances(live: [MicId], f: [Hz], distances: Distances) -> Bool {
  all_have_settings(live, f) and every v in live {
    every a in live {
      every b in live {
        every c in live { is_victim_clear(v, a, b, c, f, distances) }
      }
    }
  }
}

// What the technician is after: every setting is allowed, and every scene is clean.
pub spec fn is_clean_plan(show: Show, f: [Hz]) -> Bool {
  show.allows_all(f)
    and every scene in show.scenes { keep_their_distances(scene.live, f, show.distances) }
}

spec fn is_victim_clear(v: MicId, a: MicId, b: MicId, c: MicId, f: [Hz], d: Distances) -> Bool {
  if v == a or v == b or v == c { return true }

  is_clear_of_one(f[v], f[a], d)
    and (a == b or is_clear_of_two(f[v], f[a], f[b], d))
    and (a == b or a == c or b == c or is_clear_of_three(f[v], f[a], f[b], f[c], d))
}

spec fn is_clear_of_one(v: Hz, a: Hz, d: Distances) -> Bool {
  is_apart(a, v, d.get(:direct))
    and is_apart(2 * a, v, d.get(:double))
    and is_apart(3 * a, v, d.get(:triple))
}

spec fn is_clear_of_two(v: Hz, a: Hz, b: Hz, d: Distances) -> Bool {
  is_apart(a - b, v, d.get(:difference))
    and is_apart(2 * a - b, v, d.get(:twice_minus_one))
    and is_apart(3 * a - 2 * b, v, d.get(:fifth_order))
}

spec fn is_clear_of_three(v: Hz, a: Hz, b: Hz, c: Hz, d: Distances) -> Bool {
  is_apart(a + b - c, v, d.get(:two_minus_one))
}

// The same rule as the search sees it: no clash takes just these frequencies, in any roles.
pub spec fn two_are_clear(w: Hz, x: Hz, d: Distances) -> Bool {
  opaque
  is_clear_of_one(w, x, d) and is_clear_of_one(x, w, d)
}

pub spec fn three_are_clear(w: Hz, x: Hz, y: Hz, d: Distances) -> Bool {
  opaque
  is_clear_of_two(w, x, y, d)
    and is_clear_of_two(w, y, x, d)
    and is_clear_of_two(x, w, y, d)
    and is_clear_of_two(x, y, w, d)
    and is_clear_of_two(y, w, x, d)
    and is_clear_of_two(y, x, w, d)
}

pub spec fn four_are_clear(w: Hz, x: Hz, y: Hz, z: Hz, d: Distances) -> Bool {
  opaque
  is_clear_of_trio(w, x, y, z, d)
    and is_clear_of_trio(x, w, y, z, d)
    and is_clear_of_trio(y, w, x, z, d)
    and is_clear_of_trio(z, w, x, y, d)
}

spec fn is_clear_of_trio(v: Hz, a: Hz, b: Hz, c: Hz, d: Distances) -> Bool {
  is_clear_of_three(v, a, b, c, d)
    and is_clear_of_three(v, a, c, b, d)
    and is_clear_of_three(v, b, c, a, d)
}

// No mix is a plain sum, but a clean plan keeps those clear too.
pub proof fn sums_are_clear(
  live: [MicId],
  v: MicId,
  a: MicId,
  b: MicId,
  c: MicId,
  f: [Hz],
  d: Distances,
) {
  require keep_their_distances(live, f, d), live.has(v), live.has(a), live.has(b), live.has(c)
  require v != a, v != b, a != b
  claim is_apart(f[a] + f[b], f[v], d.get(:difference))
  claim is_apart(2 * f[a] + f[b], f[v], d.get(:twice_minus_one))
  claim if c != v and c != a and c != b {
    is_apart(f[a] + f[b] + f[c], f[v], d.get(:two_minus_one))
  }
}

// Returns the clashes between microphones that are all switched on.
pub fn among(live: [MicId], settings: [Hz], distances: Distances) -> List<Combination> {
  proved require all_have_settings(live, settings)
  claim every x: Combination {
    result.has(x) == (x.is_among(live) and x.is_clash(settings, distances))
  }

  claim result.is_empty() == keep_their_distances(live, settings, distances)

  found = with_roles(live, live, live, live, settings, distances)
  prove every v in live {
    every a in live {
      every b in live {
        every c in live {
          if found.is_empty() { is_victim_clear(v, a, b, c, settings, distances) }
        }
      }
    }
  } by {
    clear_without_clashes(live, v, a, b, c, settings, distances)
  }

  proof if not found.is_empty() { not_clear_with_clash(found[0], settings, distances) }

  found
}

// Each formula in `is_victim_clear` is one of the combinations that are checked.
proof fn clear_without_clashes(
  live: [MicId],
  v: MicId,
  a: MicId,
  b: MicId,
  c: MicId,
  f: [Hz],
  d: Distances,
) {
  require all_have_settings(live, f), live.has(v), live.has(a), live.has(b), live.has(c)
  require every x: Combination { not (x.is_among(live) and x.is_clash(f, d)) }
  claim is_victim_clear(v, a, b, c, f, d)

  (low, high) = (min(a, b), max(a, b))
  covering = [
    Combination { mix: :direct, a, b: a, c: a, victim: v },
    Combination { mix: :direct, a: v, b: v, c: v, victim: a },
    Combination { mix: :double, a, b: a, c: a, victim: v },
    Combination { mix: :triple, a, b: a, c: a, victim: v },
    Combination { mix: :difference, a: low, b: high, c: high, victim: v },
    Combination { mix: :twice_minus_one, a, b, c: b, victim: v },
    Combination { mix: :fifth_order, a, b, c: b, victim: v },
    Combination { mix: :two_minus_one, a: low, b: high, c, victim: v },
  ]

  prove every x in covering { x.is_among(live) }
  prove every x in covering { not x.is_clash(f, d) }
}

// Each combination that's checked is one of the formulas in `is_victim_clear`.
proof fn not_clear_with_clash(x: Combination, f: [Hz], d: Distances) {
  require x.victim < f.size, x.a < f.size, x.b < f.size, x.c < f.size, x.is_clash(f, d)
  claim not is_victim_clear(x.victim, x.a, x.b, x.c, f, d)
}

// A clean plan retunes at least one microphone of a clash.
pub proof fn a_clash_has_to_move(x: Combination, live: [MicId], f: [Hz], plan: [Hz], d: Distances) {
  require all_have_settings(live, f), x.is_among(live), x.is_clash(f, d)
  require keep_their_distances(live, plan, d)
  claim not x.is_unmoved(plan, f)

  if x.is_unmoved(plan, f) { not_clear_with_clash(x, plan, d) }
}

// The claims about lists of clashes call `is_clash`. This says what it accepts, signal by signal,
// so that it can't leave out one clash of several.
pub proof fn each_signal_too_close_is_a_clash(
  v: MicId,
  a: MicId,
  b: MicId,
  c: MicId,
  f: [Hz],
  d: Distances,
) {
  require v < f.size, a < f.size, b < f.size, c < f.size, v != a, v != b, v != c
  claim hits(:direct, min(a, v), min(a, v), min(a, v), max(a, v), f, d)
    != is_apart(f[a], f[v], d.get(:direct))
  claim hits(:double, a, a, a, v, f, d) != is_apart(2 * f[a], f[v], d.get(:double))
  claim hits(:triple, a, a, a, v, f, d) != is_apart(3 * f[a], f[v], d.get(:triple))
  claim if a != b {
    hits(:twice_minus_one, a, b, b, v, f, d)
        != is_apart(2 * f[a] - f[b], f[v], d.get(:twice_minus_one))
      and hits(:fifth_order, a, b, b, v, f, d)
        != is_apart(3 * f[a] - 2 * f[b], f[v], d.get(:fifth_order))
  }

  // In these two, a and b can swap places and make the same signal.
  claim if a < b {
    hits(:difference, a, b, b, v, f, d) != is_apart(f[a] - f[b], f[v], d.get(:difference))
  }

  claim if a < b and c != a and c != b {
    hits(:two_minus_one, a, b, c, v, f, d)
      != is_apart(f[a] + f[b] - f[c], f[v], d.get(:two_minus_one))
  }
}

spec fn hits(mix: Mix, a: MicId, b: MicId, c: MicId, victim: MicId, f: [Hz], d: Distances) -> Bool {
  Combination { mix, a, b, c, victim }.is_clash(f, d)
}

// A clean scene stays clean if only `mic` is retuned, and is then in no clash.
pub proof fn stays_clean(live: [MicId], mic: MicId, f: [Hz], moved: [Hz], d: Distances) {
  require keep_their_distances(live, f, d), moved.size == f.size
  require every other in 0..f.size { other == mic or moved[other] == f[other] }
  require every x: Combination {
    if x.involves(mic) and x.is_among(live) { not x.is_clash(moved, d) }
  }

  claim keep_their_distances(live, moved, d)

  prove every x: Combination { not (x.is_among(live) and x.is_clash(moved, d)) } by {
    if x.is_among(live) and x.is_clash(f, d) { not_clear_with_clash(x, f, d) }
  }

  prove every v in live {
    every a in live {
      every b in live {
        every c in live { is_victim_clear(v, a, b, c, moved, d) }
      }
    }
  } by {
    clear_without_clashes(live, v, a, b, c, moved, d)
  }
}

// Says whether one microphone is in a clash, which is much quicker than finding them all.
pub fn is_in_any(mic: MicId, live: [MicId], settings: [Hz], distances: Distances) -> Bool {
  proved require all_have_settings(live, settings)
  claim result != every x: Combination {
    if x.involves(mic) and x.is_among(live) { not x.is_clash(settings, distances) }
  }

  found = of_mic(mic, live, settings, distances)
  prove if not found.is_empty() {
    found.has(found[0])
      and found[0].involves(mic)
      and found[0].is_among(live)
      and found[0].is_clash(settings, distances)
  }

  not found.is_empty()
}

// Returns the clashes that one microphone is in, some of them more than once.
pub fn of_mic(
  mic: MicId,
  live: [MicId],
  settings: [Hz],
  distances: Distances,
) -> List<Combination> {
  proved require all_have_settings(live, settings)
  claim every x: Combination {
    result.has(x) == (x.involves(mic) and x.is_among(live) and x.is_clash(settings, distances))
  }

  if not live.has(mic) { return [] }
  with_roles([mic], live, live, live, settings, distances)
    + with_roles(live, [mic], live, live, settings, distances)
    + with_roles(live, live, [mic], live, settings, distances)
    + with_roles(live, live, live, [mic], settings, distances)
}

// Returns the clashes whose victim and sources come from these four lists.
fn with_roles(
  victims: [MicId],
  firsts: [MicId],
  seconds: [MicId],
  thirds: [MicId],
  settings: [Hz],
  distances: Distances,
) -> List<Combination> {
  proved require all_have_settings(victims, settings), all_have_settings(firsts, settings)
  proved require all_have_settings(seconds, settings), all_have_settings(thirds, settings)
  claim every x: Combination {
    result.has(x)
      == (victims.has(x.victim)
        and firsts.has(x.a)
        and seconds.has(x.b)
        and thirds.has(x.c)
        and x.is_clash(settings, distances))
  }

  var found = List<Combination>()
  for victim in victims {
    found.append(on_victim(victim, firsts, seconds, thirds, settings, distances))
  }

  found
}

fn on_victim(
  victim: MicId,
  firsts: [MicId],
  seconds: [MicId],
  thirds: [MicId],
  settings: [Hz],
  distances: Distances,
) -> List<Combination> {
  proved require victim < settings.size, all_have_settings(firsts, settings)
  proved require all_have_settings(seconds, settings), all_have_settings(thirds, settings)
  claim every x: Combination {
    result.has(x)
      == (x.victim == victim
        and firsts.has(x.a)
        and seconds.has(x.b)
        and thirds.has(x.c)
        and x.is_clash(settings, distances))
  }

  firsts.flat_map(
    a => seconds.flat_map(b => with_two_sources(victim, a, b, thirds, settings, distances))
  )
}

fn with_two_sources(
  victim: MicId,
  a: MicId,
  b: MicId,
  thirds: [MicId],
  settings: [Hz],
  distances: Distances,
) -> List<Combination> {
  proved require victim < settings.size, a < settings.size, b < settings.size
  proved require all_have_settings(thirds, settings)
  claim every x: Combination {
    result.has(x)
      == (x.victim == victim
        and x.a == a
        and x.b == b
        and thirds.has(x.c)
        and x.is_clash(settings, distances))
  }

  // Only one mix has a third source of its own.
  var found = thirds.filter_map(c => {
    Combination { mix: :two_minus_one, a, b, c, victim }.if_clash(settings, distances)
  })

  if thirds.has(b) {
    found.append(Mix.all.filter_map(each => {
      Combination { mix: each, a, b, c: b, victim }.if_clash(settings, distances)
    }))
  }

  found
}

fn Combination.if_clash(self, settings: [Hz], distances: Distances) -> Combination? {
  if @is_clash(settings, distances) { self } else { none }
}
