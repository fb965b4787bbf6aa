// Weighs plans by their clashes, counted exactly as the page lists them.

import ./clashes { Combination }
import ./frequency { Hz }
import ./retunes
import ./show { MicId, Show }

// What the direct clashes count for matters first, and then the length of the list.
data Harm { direct: Int, total: Int }

Harm is Ordered

// A direct clash counts once for each of these parts of the direct distance that its gap is under:
// the whole, a half, a quarter and an eighth.
pub const direct_parts: [Int; 4] = [1, 2, 4, 8]

fn direct_count(show: Show, gap: Int) -> Int {
  direct_parts.count(part => gap * part < show.distances.get(:direct))
}

// A clash is listed once, however many scenes it's in.
fn Harm.new(show: Show, settings: [Hz], found: [Combination]) -> Harm {
  listed = Set.of(found).keys()
  direct = listed.filter(clash => clash.mix is :direct)
  Harm { direct: direct.sum(clash => direct_count(show, clash.gap(settings))), total: listed.size }
}

fn of_plan(show: Show, settings: [Hz]) -> Harm {
  require show.knows_every_live_mic(), settings.size == show.mics.size

  found = show.scenes.flat_map(scene => clashes.among(scene.live, settings, show.distances))
  Harm(show, settings, found)
}

// Counts just the clashes that `mic` would be in on `channel`.
fn of_channel(show: Show, settings: [Hz], mic: MicId, channel: Hz) -> Harm {
  require show.knows_every_live_mic(), settings.size == show.mics.size

  var moved = copy settings
  moved[mic] = channel
  found = show.scenes.flat_map(scene => clashes.of_mic(mic, scene.live, moved, show.distances))
  Harm(show, moved, found)
}

// Returns the least harmful plan, and of those the one with the fewest retunes.
pub fn least(show: Show, plans: [List<Hz>]) -> List<Hz> {
  require not plans.is_empty()
  claim plans.has(result)

  plans.min_by(plan => (of_plan(show, plan), retunes.count(show, plan))) else panic("there's one")
}

// Says whether moving `mic` to `channel` would add no harm.
pub fn is_no_worse(show: Show, settings: [Hz], mic: MicId, channel: Hz) -> Bool {
  // The direct clashes often decide it, and they're far quicker to count.
  there = count_direct(show, settings, mic, channel)
  here = count_direct(show, settings, mic, settings[mic])
  if there != here { return there < here }

  of_channel(show, settings, mic, channel) <= of_channel(show, settings, mic, settings[mic])
}

fn count_direct(show: Show, settings: [Hz], mic: MicId, channel: Hz) -> Int {
  others = show.mic_ids().filter(other => other != mic and show.are_live_together(mic, other))
  others.sum(other => direct_count(show, (settings[other] - channel).abs()))
}
