// The search sets one microphone at a time, and looks at the groups of two, three and four that it
// completes. This module is only for proofs, and ties that view to what "clean" means.

import ./clashes { four_are_clear, three_are_clear, two_are_clear }
import ./frequency { Hz }
import ./show { MicId, Show }

// Says whether `mic`, on the frequency x, is clear in every group that it forms with `others`.
pub spec fn fits(show: Show, mic: MicId, x: Hz, others: [MicId], f: [Hz]) -> Bool {
  require show.allows_each(others, f)

  every at in 0..others.size { fits_newest(show, mic, x, others[at], others[..at], f) }
}

// The same, for just the groups that have `newest`, and any of `earlier`.
pub spec fn fits_newest(
  show: Show,
  mic: MicId,
  x: Hz,
  newest: MicId,
  earlier: [MicId],
  f: [Hz],
) -> Bool {
  require newest < f.size, show.allows_each(earlier, f)

  (not show.has_together(mic, newest, newest, newest)
      or two_are_clear(x, f[newest], show.distances))
    and every at in 0..earlier.size {
      fits_trio(show, mic, x, newest, earlier[at], earlier[..at], f)
    }
}

// The same, for just the groups that have both p and q.
pub spec fn fits_trio(
  show: Show,
  mic: MicId,
  x: Hz,
  p: MicId,
  q: MicId,
  earlier: [MicId],
  f: [Hz],
) -> Bool {
  require p < f.size, q < f.size, show.allows_each(earlier, f)

  (not show.has_together(mic, p, q, q) or three_are_clear(x, f[p], f[q], show.distances))
    and every r in earlier {
      not show.has_together(mic, p, q, r) or four_are_clear(x, f[p], f[q], f[r], show.distances)
    }
}

pub proof fn apart_means_fit(show: Show, mic: MicId, newest: MicId, earlier: [MicId], f: [Hz]) {
  require newest < f.size,
    show.allows_each(earlier, f),
    not show.has_together(mic, newest, newest, newest)
  claim every x: Hz { fits_newest(show, mic, x, newest, earlier, f) }
}

pub spec fn are_different(mics: [MicId]) -> Bool {
  every later in 0..mics.size {
    every at in 0..later { mics[at] != mics[later] }
  }
}

// Says whether two plans give each of `mics` the same setting.
pub spec fn agree_on(mics: [MicId], f: [Hz], g: [Hz]) -> Bool {
  f.size == g.size and every mic in mics { mic < f.size and f[mic] == g[mic] }
}
