// Generates shows, and variations on them.

import random
import ../channels { Channels, Run }
import ../frequency { Hz, Span }
import ../mix { Distances }
import ../show { Mic, Scene, Show }
import ./model { model_channels }
import ./typist { default_distances }

pub fn pick<T: Copy>(edit rng: random.Rng, items: [T]) -> T {
  rng.choice(items) else panic("there's a choice")
}

// No small show has a channel above this.
pub const small_show_top = 70

// A direct distance for a small show, from none to one that leaves little room.
pub type Spacing = Int where 0 <= it <= 12

// A show that's small enough to try every plan. Its frequencies are a few hertz, so that every mix
// often lands on or beside a microphone.
pub fn small_show(seed: Int) -> Show {
  var rng = random.new(seed)
  lowest = if rng.chance(0.5) { 1 } else { 45 }
  mics = List.filled_by(rng.between(1, 5), id => {
    runs = List.filled_by(rng.between(1, 2), _ => {
      (first, step) = (rng.between(lowest, 60), rng.between(1, 5))
      Run { first, step, limit: first + rng.below(2 * step + 1) }
    })

    Mic { name: "M{id}", tuning: Channels { runs } }
  })

  // One range for each microphone makes sure that it has a permitted channel.
  permitted = mics.map(mic => {
    Span { low: mic.tuning.runs[0].first, high: mic.tuning.runs[0].first + rng.below(12) }
  })

  scenes = List.filled_by(rng.between(1, 3), id => {
    var live: List<Size> = List.filled_by(mics.size, mic => mic)
    live.retain(_ => rng.chance(0.8))
    rng.shuffle(edit live)
    Scene { name: "S{id}", live }
  })

  var distances = Distances { by_mix: [0; 7] }
  for edit distance in distances.by_mix { distance = rng.below(4) }
  Show { permitted, mics, scenes, distances }
}

// Some of these look like keywords, numbers or each other.
const mic_names: List<Text> = [
  "Ann", "Anne", "Zoë", "Zoe", "Lead vocal", "7", "863.5", "mic", "Ready to step up", "Bo (lead)",
  "M1", "M10",
]

const scene_names: List<Text> = [
  "Finale", "Act 1: Dawn", "Act 1", "2", "Rain, again", "Ann", "permit", "Act 1; Finale", "Wait;",
]

// A show on real frequencies. The bands are near multiples of 200 MHz, so that ghosts from one
// often land in another.
pub fn theater_show(seed: Int) -> Show {
  var rng = random.new(seed), names = copy mic_names, titles = copy scene_names
  rng.shuffle(edit names)
  rng.shuffle(edit titles)
  bands: List<Int> = if rng.chance(0.4) { [600] } else { [200, 400, 600, 800] }
  spread = pick(edit rng, [8, 40, 160])
  mics = List.filled_by(rng.between(1, 10), id => {
    band = pick(edit rng, bands) * 1_000_000
    runs = List.filled_by(rng.between(1, 3), _ => {
      first = band + 12_500 * rng.below(spread) + pick(edit rng, [0, 0, 0, 1, 999])
      if rng.chance(0.5) { return Run { first, step: 1, limit: first } }
      step = pick(edit rng, [6_250, 25_000, 125_000, 1_000_000, 33_333])
      Run { first, step, limit: first + rng.below(4 * step) }
    })

    Mic { name: names[id], tuning: Channels { runs } }
  })

  // One range for each microphone makes sure that it has a permitted channel.
  permitted = mics.map(mic => {
    first = mic.tuning.runs[0].first
    Span { low: first - 10_000 * rng.below(20), high: first + 10_000 * rng.below(100) }
  })

  scenes = List.filled_by(rng.between(1, 5), id => {
    var live: List<Size> = List.filled_by(mics.size, mic => mic)
    share = pick(edit rng, [0.2, 0.6, 0.9])
    live.retain(_ => rng.chance(share))
    rng.shuffle(edit live)
    Scene { name: titles[id], live }
  })

  var distances = Distances { by_mix: [0; 7] }
  for at in 0..7 {
    distances.by_mix[at] =
      pick(edit rng, [default_distances[at], default_distances[at], 0, 12_500, 200_001])
  }

  Show { permitted, mics, scenes, distances }
}

// Each scene draws on every second microphone, so that there are several groups on the same bands.
pub fn divided_show(seed: Int) -> Show {
  var drawn = theater_show(seed)
  for at in 0..drawn.scenes.size { drawn.scenes[at].live.retain(mic => mic % 2 == at % 2) }
  drawn
}

// Each microphone can reach a slot of its own, and the slots are just the direct distance apart.
// Its other channels are there to mislead the search.
pub fn tightly_packed_show(seed: Int) -> Show {
  var rng = random.new(seed)
  count = rng.between(3, 6)
  band = Span { low: 863_000_000, high: 863_000_000 + 350_000 * (count - 1) }
  every_step = Run { first: band.low, step: 25_000, limit: band.high }
  var mics = List.filled_by(count, slot => {
    var runs = List.filled_by(3, _ => Run.only(every_step.channel(rng.below(every_step.count()))))
    runs.push(if rng.chance(0.3) { every_step } else { Run.only(band.low + 350_000 * slot) })
    Mic { name: "M{slot}", tuning: Channels { runs } }
  })

  rng.shuffle(edit mics)
  everyone: List<Size> = List.filled_by(count, mic => mic)
  scenes =
    List.filled_by(2, id => Scene { name: "S{id}", live: everyone.filter(_ => rng.chance(0.9)) })
  Show { permitted: [band], mics, scenes, distances: Distances.usual() }
}

// Writes the lines for M1, M2 and so on, and a scene that has them all. The scene's line comes
// last, so that more names can follow.
pub fn finale_of(count: Size, tuning: Str = "606 to 630 step 25 kHz") -> Text {
  names = List.filled_by(count, at => "M{at + 1}")
  mics = names.map(name => "mic {name}: {tuning}").join("\n")
  "{mics}\nscene Finale: {names.join(", ")}"
}

pub fn random_settings(show: Show, seed: Int) -> List<Hz> {
  var rng = random.stream(seed, 1)
  List.filled_by(
    show.mics.size,
    mic => rng.choice(model_channels(show, mic)) else panic("it has one"),
  )
}

// Gives most microphones a setting for today. Some of those are off their steps or not permitted.
pub fn with_today(take show: Show, seed: Int) -> Show {
  var rng = random.stream(seed, 3)
  (new, nudged) = (0.3 * F64(rng.below(2)), 0.3 * F64(rng.below(2)))
  for mic, setting in random_settings(show, seed) {
    if rng.chance(new) { continue }
    show.mics[mic].today = if rng.chance(nudged) { setting + rng.between(1, 5) } else { setting }
  }

  show
}

// The same, and keeps about half of those that are allowed to stay.
pub fn with_keeps(take show: Show, seed: Int) -> Show {
  var rng = random.stream(seed, 4), tuned = with_today(show, seed)
  for mic in tuned.mic_ids() {
    today = tuned.mics[mic].today else continue
    if model_channels(tuned, mic).has(today) and rng.chance(0.5) { tuned.mics[mic].keep_line = 1 }
  }

  tuned
}

// Adds two packs to every scene. Both are kept, or else have just one channel.
pub fn with_stuck_pair(take show: Show, channels: [Hz; 2], are_kept: Bool) -> Show {
  for channel in channels {
    var mic = Mic { name: "On {channel}", tuning: Channels { runs: [Run.only(channel)] } }
    if are_kept {
      mic = Mic { ..mic, today: channel, keep_line: 1 }
      mic.tuning.runs.push(Run.only(channel + 9_000_000))
    }

    for edit scene in show.scenes { scene.live.push(show.mics.size) }
    show.mics.push(mic)
    show.permitted.push(Span { low: channel, high: channel + 9_000_000 })
  }

  show
}
