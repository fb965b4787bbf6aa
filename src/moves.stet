// Improves a plan that a search has found, by moving one microphone at a time.

import ./frequency { Hz }
import ./harm
import ./retunes
import ./show { MicId, Show }
import ./solver { Solver }

// Moves one microphone at a time, until none has a needless retune, or a clash that a free channel
// would spare it.
pub fn settle(show: Show, edit solver: Solver, edit settings: List<Hz>) {
  proved require solver.show == show, show.allows_all(settings)
  claim solver.show == show and show.allows_all(settings)

  // This ends, since each move takes away harm, or else a retune, and separating adds neither.
  var has_moved = true
  while has_moved {
    has_moved = false
    separate(show, edit solver, edit settings, retunes.moved_mics(show, settings))
    for mic in show.mic_ids() {
      settings[mic] = better_channel(show, edit solver, settings, mic) else continue
      has_moved = true
    }
  }
}

fn better_channel(show: Show, edit solver: Solver, settings: [Hz], mic: MicId) -> Hz? {
  proved require solver.show == show, show.allows_all(settings), mic < settings.size
  claim solver.show == show
  claim if result is some(channel) { show.allows(mic, channel) }

  way_back = if show.stays(mic, settings) { none } else { show.home(mic) }
  free = solver.free_channels(mic, show.mic_ids(), settings)
  if way_back is some(home) and free.has(home) { return home }
  if free.has(settings[mic]) { return none }
  if not free.is_empty() { return free.ends().low }

  home = try way_back
  if harm.is_no_worse(show, settings, mic, home) { home } else { none }
}

// Moves each of `mics` that's close to another onto a free channel of its own, if it has one. A
// move is taken back if it leaves a better channel for one of `watched` that's live with it.
pub fn separate(
  show: Show,
  edit solver: Solver,
  edit settings: List<Hz>,
  mics: [MicId],
  watched: [MicId] = [],
) {
  proved require solver.show == show, show.allows_all(settings)
  proved require every mic in mics + watched { mic < settings.size }
  claim solver.show == show and show.allows_all(settings)
  claim if mics.is_empty() { settings == old settings }

  // One move may make room for another. This ends, since nothing comes close to one that has moved.
  var has_moved = true
  while has_moved {
    has_moved = false
    for mic in mics {
      before = settings[mic]
      settings[mic] = own_channel(show, edit solver, settings, mic) else continue
      affected = watched.filter(other => show.are_live_together(mic, other))
      if affected.all(other => better_channel(show, edit solver, settings, other) is none) {
        has_moved = true
      } else {
        settings[mic] = before
      }
    }
  }
}

// If `mic` is close to another microphone, returns a free channel that's close to none.
fn own_channel(show: Show, edit solver: Solver, settings: [Hz], mic: MicId) -> Hz? {
  proved require solver.show == show, show.allows_all(settings), mic < settings.size
  claim solver.show == show
  claim if result is some(channel) { show.allows(mic, channel) }

  spacing = show.distances.get(:direct)
  others = settings[..mic] + settings[mic + 1..]
  if others.all(other => (other - settings[mic]).abs() >= spacing) { return none }
  solver.free_channels(mic, show.mic_ids(), settings).farthest_from(others, spacing)
}

// Moves apart the microphones of groups that were planned separately. No group's harm or retunes
// may depend on the others, even by luck. So this moves none that's in a clash, and with today's
// settings, none that would leave another to be settled again.
pub fn separate_groups(show: Show, edit settings: List<Hz>) {
  proved require show.allows_all(settings)
  claim show.allows_all(settings)
  claim if show.is_tuned_to(old settings) { settings == old settings }

  moved = retunes.moved_mics(show, settings)
  if moved.is_empty() { return }

  var solver = Solver(show)
  everyone = show.mic_ids()
  is_clear = everyone.map(mic => solver.free_channels(mic, everyone, settings).has(settings[mic]))

  // These would take a better channel if one came free.
  watched = everyone.filter(mic => {
    show.has_today() and (not is_clear[mic] or (moved.has(mic) and show.home(mic) is not none))
  })

  separate(show, edit solver, edit settings, moved.filter(mic => is_clear[mic]), watched)
}
