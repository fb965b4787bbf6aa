// Picks the channels that a microphone can fall back on.

import ./clashes { Combination, is_clean_plan }
import ./fitting { fits, what_fits_is_in_no_clash }
import ./frequency { Hz }
import ./show { MicId, Show }
import ./solver { Solver }

// A spare is allowed, and gives its microphone no clash while the others keep their settings.
pub spec fn is_safe(show: Show, settings: [Hz], mic: MicId, spare: Hz) -> Bool {
  moved = settings[..mic] + [spare] + settings[mic + 1..]
  show.allows(mic, spare) and every scene in show.scenes {
    every x: Combination {
      if x.involves(mic) and x.is_among(scene.live) { not x.is_clash(moved, show.distances) }
    }
  }
}

// What the technician relies on, said without `involves` or `is_clash`.
pub proof fn a_spare_keeps_a_plan_clean(show: Show, settings: [Hz], mic: MicId, spare: Hz) {
  require mic < settings.size, is_clean_plan(show, settings), is_safe(show, settings, mic, spare)
  claim is_clean_plan(show, settings[..mic] + [spare] + settings[mic + 1..])

  moved = settings[..mic] + [spare] + settings[mic + 1..]
  prove every scene in show.scenes {
    clashes.keep_their_distances(scene.live, moved, show.distances)
  } by {
    clashes.stays_clean(scene.live, mic, settings, moved, show.distances)
  }
}

// Returns up to `count` spares, lowest first. Each is picked far from the setting and the rest,
// since whatever spoils one channel tends to spoil its neighbors.
pub fn pick(show: Show, edit solver: Solver, settings: [Hz], mic: MicId, count: Size) -> List<Hz> {
  require show.knows_every_live_mic(), mic < settings.size, settings.size == show.mics.size
  proved require solver.show == show, show.allows_all(settings)
  claim solver.show == show
  claim every spare in result { is_safe(show, settings, mic, spare) }

  // The check on each spare never fails.
  claim stop_for_unsafe_spare never called

  free = solver.free_channels(mic, show.mic_ids(), settings)
  spacing = max(show.distances.get(:direct), 1)
  var picked = List<Hz>(), taken: List<Hz> = [settings[mic]]
  while picked.size < count {
    spare = free.farthest_from(taken, spacing) else break
    proof what_fits_is_safe(show, settings, mic, spare)
    if not passes_check(show, settings, mic, spare) { stop_for_unsafe_spare() }
    picked.push(spare)
    taken.push(spare)
  }

  picked.sorted()
}

fn stop_for_unsafe_spare() -> never { panic("the solver offered an unsafe spare") }

proof fn what_fits_is_safe(show: Show, f: [Hz], mic: MicId, spare: Hz) {
  require show.allows_all(f), mic < f.size, show.allows(mic, spare), show.knows_every_live_mic()
  require fits(show, mic, spare, show.mic_ids().filter(other => other != mic), f)
  claim is_safe(show, f, mic, spare)

  others = show.mic_ids().filter(other => other != mic)
  moved = f[..mic] + [spare] + f[mic + 1..]
  prove every each in 0..f.size {
    show.mic_ids()[each] == each and others.has(each) == (each != mic)
  }

  prove every scene in show.scenes {
    every x: Combination {
      if x.involves(mic) and x.is_among(scene.live) { not x.is_clash(moved, show.distances) }
    }
  } by {
    what_fits_is_in_no_clash(show, scene.live, mic, others, f, moved, x)
  }
}

fn passes_check(show: Show, settings: [Hz], mic: MicId, spare: Hz) -> Bool {
  require show.knows_every_live_mic(), mic < settings.size, settings.size == show.mics.size
  claim result == is_safe(show, settings, mic, spare)

  moved = settings[..mic] + [spare] + settings[mic + 1..]
  show.allows(mic, spare)
    and show.scenes.all(scene => not clashes.is_in_any(mic, scene.live, moved, show.distances))
}
