// A slow, plain model of the rules, for any kind of show. Keep it separate from the code that it
// checks, however alike they look.

import ../frequency { Hz }
import ../mix { Mix }
import ../show { Scene, Show }

pub fn model_channels(show: Show, mic: Int) -> List<Hz> {
  var channels = List<Hz>()
  for run in show.mics[mic].tuning.runs {
    var channel = Int(run.first)
    while channel <= run.limit {
      if show.permitted.any(range => range.low <= channel <= range.high) {
        channels.push_unique(channel)
      }

      channel += run.step
    }
  }

  channels.sorted()
}

// Returns the microphones of each clash, once for each scene that it's in.
pub fn model_clashes(show: Show, f: [Hz]) -> List<List<Int>> {
  var found = List<List<Int>>()
  for scene in show.scenes {
    for v in scene.live {
      for a in scene.live.filter(mic => mic != v) {
        if hits(show, :direct, f[a], f[v])
            or hits(show, :double, 2 * f[a], f[v])
            or hits(show, :triple, 3 * f[a], f[v]) {
          found.push([v, a])
        }

        for b in scene.live.filter(mic => mic != v and mic != a) {
          if hits(show, :difference, f[a] - f[b], f[v])
              or hits(show, :twice_minus_one, 2 * f[a] - f[b], f[v])
              or hits(show, :fifth_order, 3 * f[a] - 2 * f[b], f[v]) {
            found.push([v, a, b])
          }

          for c in scene.live.filter(mic => mic != v and mic != a and mic != b) {
            if hits(show, :two_minus_one, f[a] + f[b] - f[c], f[v]) { found.push([v, a, b, c]) }
          }
        }
      }
    }
  }

  found
}

// The same, without those that are wholly among microphones that are kept or have one channel.
pub fn model_unstuck_clashes(show: Show, f: [Hz]) -> List<List<Int>> {
  movable = show.mic_ids().filter(mic => {
    show.mics[mic].keep_line is none and model_channels(show, mic).size > 1
  })

  model_clashes(show, f).filter(mics => mics.any(mic => movable.has(mic)))
}

// Returns what the direct clashes count for, and how many clashes the page would list in all.
pub fn model_harm(show: Show, f: [Hz]) -> (Int, Int) {
  var listed = Set<(Mix, List<Int>)>()
  for scene in show.scenes {
    for v in scene.live {
      for a in scene.live.filter(mic => mic != v) {
        if a < v and hits(show, :direct, f[a], f[v]) { listed.add((:direct, [v, a])) }
        if hits(show, :double, 2 * f[a], f[v]) { listed.add((:double, [v, a])) }
        if hits(show, :triple, 3 * f[a], f[v]) { listed.add((:triple, [v, a])) }

        for b in scene.live.filter(mic => mic != v and mic != a) {
          if a < b and hits(show, :difference, f[a] - f[b], f[v]) {
            listed.add((:difference, [v, a, b]))
          }

          if hits(show, :twice_minus_one, 2 * f[a] - f[b], f[v]) {
            listed.add((:twice_minus_one, [v, a, b]))
          }

          if hits(show, :fifth_order, 3 * f[a] - 2 * f[b], f[v]) {
            listed.add((:fifth_order, [v, a, b]))
          }

          for c in scene.live.filter(mic => a < b and mic != v and mic != a and mic != b) {
            if hits(show, :two_minus_one, f[a] + f[b] - f[c], f[v]) {
              listed.add((:two_minus_one, [v, a, b, c]))
            }
          }
        }
      }
    }
  }

  direct = listed.keys().filter(clash => clash.0 is :direct)
  (direct.sum(((_, pair)) => model_direct_count(show, f[pair[0]], f[pair[1]])), listed.size)
}

fn model_direct_count(show: Show, x: Hz, y: Hz) -> Int {
  share = F64((x - y).abs()) / F64(show.distances.get(:direct))
  if share < 0.125 { 4 } else if share < 0.25 { 3 } else if share < 0.5 { 2 } else { 1 }
}

fn hits(show: Show, kind: Mix, signal: Int, victim: Int) -> Bool {
  (signal.abs() - victim).abs() < show.distances.get(kind)
}

// Returns the channels that `mic` could move to and be in no clash.
pub fn model_free_channels(show: Show, settings: [Hz], mic: Int) -> List<Hz> {
  model_channels(show, mic).filter(channel => {
    var moved = copy settings
    moved[mic] = channel
    not model_clashes(show, moved).any(clash => clash.has(mic))
  })
}

pub fn model_leaves_kept_alone(show: Show, settings: [Hz]) -> Bool {
  show.mic_ids().all(id => show.mics[id].keep_line is none or show.mics[id].today == settings[id])
}

pub fn model_plans(show: Show) -> List<List<Hz>> {
  var plans: List<List<Hz>> = [[]]
  for mic in 0..show.mics.size {
    channels = model_channels(show, mic)
    plans = plans.flat_map(plan => channels.map(channel => plan + [channel]))
  }

  plans
}

pub fn model_has_clean_plan(show: Show) -> Bool {
  model_plans(show).any(plan => model_clashes(show, plan).is_empty())
}

pub fn model_retunes(show: Show, settings: [Hz]) -> Int {
  var count = 0
  for id, mic in show.mics {
    if mic.today is some(today) and today != settings[id] { count += 1 }
  }

  count
}

// Says whether one microphone could be put back, and do no more harm.
pub fn model_has_needless_retune(show: Show, settings: [Hz]) -> Bool {
  show.mic_ids().any(mic => {
    today = show.mics[mic].today else return false
    var put_back = copy settings
    put_back[mic] = today
    today != settings[mic]
      and model_channels(show, mic).has(today)
      and model_harm(show, put_back) <= model_harm(show, settings)
  })
}

// Returns none if no plan is clean.
pub fn model_fewest_retunes(show: Show) -> Int? {
  plans = model_plans(show).sorted_by(plan => model_retunes(show, plan))
  model_retunes(show, try plans.first_where(plan => model_clashes(show, plan).is_empty()))
}

// The same, of the plans that move no kept microphone.
pub fn model_fewest_as_kept(show: Show) -> Int? {
  model_plans(show)
    .filter(plan => model_leaves_kept_alone(show, plan) and model_clashes(show, plan).is_empty())
    .map(plan => model_retunes(show, plan))
    .min()
}

// Says whether two or three microphones of one scene can't keep the direct distance apart.
pub fn model_is_cramped(show: Show) -> Bool {
  for scene in show.scenes {
    for a in scene.live {
      for b in scene.live.filter(mic => mic != a) {
        if not can_be_spaced(show, [a, b], []) { return true }
        for c in scene.live.filter(mic => mic != a and mic != b) {
          if not can_be_spaced(show, [a, b, c], []) { return true }
        }
      }
    }
  }

  false
}

// Tries every channel for each of `mics`, away from those that are `taken`.
fn can_be_spaced(show: Show, mics: [Size], taken: [Hz]) -> Bool {
  mic = mics.first() else return true
  model_channels(show, mic).any(channel => {
    taken.all(other => not hits(show, :direct, other, channel))
      and can_be_spaced(show, mics[1..], taken + [channel])
  })
}

// Returns the microphones that scenes link to `mic`, directly or through others, in the show's
// order.
pub fn model_group(show: Show, mic: Size) -> List<Size> {
  var linked = Set.of([mic])
  for _ in show.scenes {
    for scene in show.scenes {
      if scene.live.any(other => linked.has(other)) { linked.extend(scene.live) }
    }
  }

  linked.keys().sorted()
}

// Returns the show that's left when the other microphones are struck out. Their scenes stay, empty.
pub fn with_only(show: Show, mics: [Size]) -> Show {
  scenes = show.scenes.map(scene => {
    Scene { name: scene.name, live: scene.live.filter_map(mic => mics.find(mic)) }
  })

  Show { ..show, mics: mics.map(mic => copy show.mics[mic]), scenes }
}
