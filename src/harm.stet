// Weighs plans by their clashes, counted exactly as the page lists them.

import ./clashes { Combination }
import ./frequency { Hz }
import ./retunes
import ./sharing
import ./show { MicId, Show }
import ./solver { Solver }

// What the direct clashes count for matters first, and then the length of the list.
data Harm { direct: Int, total: Int }

Harm is Ordered

// A direct clash counts once for each of these parts of the direct distance that its gap is under:
// the whole, a half, a quarter and an eighth.
pub const direct_parts: [Int; 4] = [1, 2, 4, 8]

fn direct_count(show: Show, gap: Int) -> Int {
  direct_parts.count(part => gap * part < show.distances.get(:direct))
}

// A clash is listed once, however many scenes it's in.
fn Harm.new(show: Show, settings: [Hz], found: [Combination]) -> Harm {
  listed = Set.of(found).keys()
  direct = listed.filter(clash => clash.mix is :direct)
  Harm { direct: direct.sum(clash => direct_count(show, clash.gap(settings))), total: listed.size }
}

fn of_plan(show: Show, settings: [Hz]) -> Harm {
  require show.knows_every_live_mic(), settings.size == show.mics.size

  found = show.scenes.flat_map(scene => clashes.among(scene.live, settings, show.distances))
  Harm(show, settings, found)
}

// Counts just the clashes that `mic` would be in on `channel`.
fn of_channel(show: Show, settings: [Hz], mic: MicId, channel: Hz) -> Harm {
  require show.knows_every_live_mic(), settings.size == show.mics.size

  var moved = copy settings
  moved[mic] = channel
  found = show.scenes.flat_map(scene => clashes.of_mic(mic, scene.live, moved, show.distances))
  Harm(show, moved, found)
}

// Returns the least harmful plan, and of those the one with the fewest retunes.
pub fn least(show: Show, plans: [List<Hz>]) -> List<Hz> {
  require not plans.is_empty()
  claim plans.has(result)

  plans.min_by(plan => (of_plan(show, plan), retunes.count(show, plan))) else panic("there's one")
}

// Moves one microphone at a time, until none has a needless retune, or a clash that a free channel
// would spare it.
pub fn settle(show: Show, edit solver: Solver, edit settings: List<Hz>) {
  proved require solver.show == show, show.allows_all(settings)
  claim solver.show == show and show.allows_all(settings)

  // This ends, since each move takes away harm, or else a retune, and separating adds neither.
  var has_moved = true
  while has_moved {
    has_moved = false
    sharing.separate(show, edit solver, edit settings, retunes.moved_mics(show, settings))
    for mic in show.mic_ids() {
      settings[mic] = better_channel(show, edit solver, settings, mic) else continue
      has_moved = true
    }
  }
}

// Moves apart the microphones of groups that were planned separately. No group's harm or retunes
// may depend on the others, even by luck. So this moves none that's in a clash, and with today's
// settings, none that would leave another to be settled again.
pub fn separate_groups(show: Show, edit settings: List<Hz>) {
  proved require show.allows_all(settings)
  claim show.allows_all(settings)
  claim if show.is_tuned_to(old settings) { settings == old settings }

  moved = retunes.moved_mics(show, settings)
  if moved.is_empty() { return }

  var solver = Solver(show)
  everyone = show.mic_ids()
  is_clear = everyone.map(mic => solver.free_channels(mic, everyone, settings).has(settings[mic]))

  // These would take a better channel if one came free.
  watched = everyone.filter(mic => {
    show.has_today() and (not is_clear[mic] or (moved.has(mic) and show.home(mic) is not none))
  })

  // This ends, since nothing comes close to one that has moved.
  var has_moved = true
  while has_moved {
    has_moved = false
    for mic in moved.filter(mic => is_clear[mic]) {
      var tried = copy settings
      tried[mic] = sharing.own_channel(show, edit solver, settings, mic) else continue
      affected = watched.filter(other => show.are_live_together(mic, other))
      if affected.all(other => better_channel(show, edit solver, tried, other) is none) {
        (settings, has_moved) = (tried, true)
      }
    }
  }
}

fn better_channel(show: Show, edit solver: Solver, settings: [Hz], mic: MicId) -> Hz? {
  proved require solver.show == show, show.allows_all(settings), mic < settings.size
  claim solver.show == show
  claim if result is some(channel) { show.allows(mic, channel) }

  way_back = if show.stays(mic, settings) { none } else { show.home(mic) }
  free = solver.free_channels(mic, show.mic_ids(), settings)
  if way_back is some(home) and free.has(home) { return home }
  if free.has(settings[mic]) { return none }
  if not free.is_empty() { return free.ends().low }

  home = try way_back
  if is_no_worse(show, settings, mic, home) { home } else { none }
}

// Says whether moving `mic` to `channel` would add no harm.
fn is_no_worse(show: Show, settings: [Hz], mic: MicId, channel: Hz) -> Bool {
  // The direct clashes often decide it, and they're far quicker to count.
  there = count_direct(show, settings, mic, channel)
  here = count_direct(show, settings, mic, settings[mic])
  if there != here { return there < here }

  of_channel(show, settings, mic, channel) <= of_channel(show, settings, mic, settings[mic])
}

fn count_direct(show: Show, settings: [Hz], mic: MicId, channel: Hz) -> Int {
  others = show.mic_ids().filter(other => other != mic and show.are_live_together(mic, other))
  others.sum(other => direct_count(show, (settings[other] - channel).abs()))
}
