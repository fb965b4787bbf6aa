// Microphones are a group if scenes link them, directly or through others. No clash can span two
// groups, so each is planned as a show of its own.

import graph
import ./show { MicId, Scene, Show }

// Returns a number for each microphone, which it shares with just the rest of its group.
pub fn group_numbers(show: Show) -> List<Size> {
  var linked = graph.UnionFind()
  for scene in show.scenes {
    for mic in scene.live { _ = linked.union(scene.live[0], mic) }
  }

  linked.labels(show.mics.size)
}

// Returns a show of just the microphones in `group`, in that order, and the scenes that they're in.
pub fn own_show(show: Show, group: [MicId]) -> Show {
  scenes = show.scenes.filter(scene => scene.live.any(mic => group.has(mic)))
  Show {
    permitted: show.permitted,
    mics: group.map(mic => copy show.mics[mic]),
    scenes: scenes.map(scene => Scene {
      name: scene.name,
      live: scene.live.filter_map(mic => group.find(mic)),
    }),
    distances: show.distances,
  }
}
