// Picks the channels that a microphone can fall back on.

import ./clashes { Combination }
import ./frequency { Hz }
import ./show { MicId, Show }
import ./solver { Solver }

// A spare is allowed, and gives its microphone no clash while the others keep their settings.
pub spec fn is_safe(show: Show, settings: [Hz], mic: MicId, spare: Hz) -> Bool {
  moved = settings[..mic] + [spare] + settings[mic + 1..]
  show.allows(mic, spare) and every scene in show.scenes {
    every x: Combination {
      if x.involves(mic) and x.is_among(scene.live) { not x.is_clash(moved, show.distances) }
    }
  }
}

// Returns up to `count` spares, lowest first. Each is picked far from the setting and the rest,
// since whatever spoils one channel tends to spoil its neighbors.
pub fn pick(show: Show, edit solver: Solver, settings: [Hz], mic: MicId, count: Size) -> List<Hz> {
  require show.knows_every_live_mic(), mic < settings.size, settings.size == show.mics.size
  proved require solver.show == show, show.allows_all(settings)
  claim solver.show == show
  claim every spare in result { is_safe(show, settings, mic, spare) }

  free = solver.free_channels(mic, show.mic_ids(), settings)
  spacing = max(show.distances.get(:direct), 1)
  var picked = List<Hz>(), taken: List<Hz> = [settings[mic]]
  while picked.size < count {
    invariant every spare in picked { is_safe(show, settings, mic, spare) }

    spare = free.farthest_from(taken, spacing) else break
    if not passes_check(show, settings, mic, spare) { panic("the solver offered an unsafe spare") }
    picked.push(spare)
    taken.push(spare)
  }

  picked.sorted()
}

fn passes_check(show: Show, settings: [Hz], mic: MicId, spare: Hz) -> Bool {
  require show.knows_every_live_mic(), mic < settings.size, settings.size == show.mics.size
  claim if result { is_safe(show, settings, mic, spare) }

  moved = settings[..mic] + [spare] + settings[mic + 1..]
  show.allows(mic, spare)
    and show.scenes.all(scene => not clashes.involve(mic, scene.live, moved, show.distances))
}
