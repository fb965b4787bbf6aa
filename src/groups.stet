// Microphones are a group if scenes link them, directly or through others. No clash can span two
// groups, so each is planned as a show of its own.

import graph
import ./clashes { is_clean_plan, keep_their_distances }
import ./frequency { Hz }
import ./mic_lists { are_different }
import ./mix { Distances }
import ./retunes
import ./show { MicId, Scene, Show }

// Returns a number for each microphone, which it shares with just the rest of its group.
pub fn numbers(show: Show) -> List<Size> {
  var linked = graph.UnionFind()
  for scene in show.scenes {
    for mic in scene.live { _ = linked.union(scene.live[0], mic) }
  }

  linked.labels(show.mics.size)
}

// Returns a show of just the microphones in `group`, in that order, and the scenes that they're in.
pub fn own_show(show: Show, group: [MicId]) -> Show {
  proved require are_different(group), every mic in group { mic < show.mics.size }
  claim is_own_show(result, show, group)

  scenes = show.scenes.filter(scene => scene.live.any(mic => group.has(mic)))
  Show {
    permitted: show.permitted,
    mics: group.map(mic => copy show.mics[mic]),
    scenes: scenes.map(scene => Scene {
      name: scene.name,
      live: scene.live.filter_map(mic => group.find(mic)),
    }),
    distances: show.distances,
  }
}

pub spec fn is_own_show(own: Show, show: Show, group: [MicId]) -> Bool {
  own.permitted == show.permitted
    and own.distances == show.distances
    and own.mics.size == group.size
    and are_different(group)
    and (every at, mic in group { mic < show.mics.size and own.mics[at] == show.mics[mic] })
    and every part in own.scenes {
      any scene in show.scenes { is_part_of(part.live, scene.live, group) }
    }
}

// `part` has positions in `group`.
spec fn is_part_of(part: [MicId], live: [MicId], group: [MicId]) -> Bool {
  every at in part { at < group.size and live.has(group[at]) }
}

// What's ruled out for a group is ruled out for the whole show, since any clean plan of that has
// one for the group in it, with the same retunes.
pub proof fn a_clean_plan_has_clean_parts(
  own: Show,
  show: Show,
  group: [MicId],
  plan: [Hz],
  part: [Hz],
) {
  require is_own_show(own, show, group), is_clean_plan(show, plan)
  require part == group.map(mic => plan[mic])
  claim is_clean_plan(own, part)
  claim retunes.needed_for(own, part) == retunes.needed_among(show, group, plan)

  prove every each in own.scenes {
    every scene in show.scenes {
      if is_part_of(each.live, scene.live, group) {
        keep_their_distances(each.live, part, show.distances)
      }
    }
  } by {
    a_clean_scene_has_clean_parts(each.live, scene.live, group, plan, part, show.distances)
  }
}

proof fn a_clean_scene_has_clean_parts(
  part: [MicId],
  live: [MicId],
  group: [MicId],
  f: [Hz],
  g: [Hz],
  d: Distances,
) {
  require is_part_of(part, live, group), are_different(group), keep_their_distances(live, f, d)
  require g.size == group.size, every at, mic in group { mic < f.size and g[at] == f[mic] }
  claim keep_their_distances(part, g, d)
}

pub proof fn the_same_cannot_stay(own: Show, show: Show, group: [MicId]) {
  require is_own_show(own, show, group)
  claim retunes.unavoidable(own) == retunes.unavoidable_among(show, group)
}
