// Microphones that are never live together may share a channel. That's no clash, but it goes wrong
// if an actor forgets to switch off, so a plan avoids it where that's easy and points out the rest.

import ./frequency { Hz }
import ./show { MicId, Show }
import ./solver { Solver }

// Moves each microphone that's close to another onto a free channel of its own, if it has one.
pub fn separate(show: Show, edit solver: Solver, edit settings: List<Hz>) {
  proved require solver.show == show, show.allows_all(settings)
  claim solver.show == show and show.allows_all(settings)

  spacing = show.distances.get(:direct)

  // One move may make room for another. This ends, since nothing comes close to one that has moved.
  var has_moved = true
  while has_moved {
    has_moved = false
    for mic in show.mic_ids() {
      others = settings[..mic] + settings[mic + 1..]
      if others.all(other => (other - settings[mic]).abs() >= spacing) { continue }

      free = solver.free_channels(mic, show.mic_ids(), settings)
      settings[mic] = free.farthest_from(others, spacing) else continue
      has_moved = true
    }
  }
}

// Returns the later microphones that are close to `mic`, and are never live with it.
pub fn sharers(show: Show, settings: [Hz], mic: MicId) -> List<MicId> {
  show.mic_ids()[mic + 1..].filter(other => {
    (settings[other] - settings[mic]).abs() < show.distances.get(:direct)
      and not show.scenes.any(scene => scene.live.has(mic) and scene.live.has(other))
  })
}
