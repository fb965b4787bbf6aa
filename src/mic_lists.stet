// General terms for claims about lists of microphones.

import ./frequency { Hz }
import ./show { MicId }

pub spec fn are_different(mics: [MicId]) -> Bool {
  every later in 0..mics.size {
    every at in 0..later { mics[at] != mics[later] }
  }
}

// Says whether two plans give each of `mics` the same setting.
pub spec fn agree_on(mics: [MicId], f: [Hz], g: [Hz]) -> Bool {
  f.size == g.size and every mic in mics { mic < f.size and f[mic] == g[mic] }
}

// Says whether two plans differ only for the microphones in `moving`.
pub spec fn agree_but_for(moving: [MicId], f: [Hz], g: [Hz]) -> Bool {
  f.size == g.size and every mic in 0..f.size { moving.has(mic) or f[mic] == g[mic] }
}
