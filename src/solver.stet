// Solves for the channels that each combination rules out.

import ./channels { Channels }
import ./equations { Equations, Exclusion }
import ./frequency { Hz, Span }
import ./show { MicId, Show }

pub type Solver {
  pub readonly usable: List<Channels>,  // for each microphone
  bounds: List<Span>,                   // of each microphone's usable channels
  scenes_of: List<List<Int>>,           // for each microphone
  is_live: List<List<Bool>>,            // for each microphone, and then each scene
  equations: Equations,

  // Roughly how many steps have been taken. The searches stop by this and not by the clock, so that
  // a show gets the same plan on a fast machine and a slow one.
  pub work: Int = 0,
}

// Every microphone has to have a usable channel.
pub fn Solver.new(show: Show) -> Solver {
  usable = List.filled_by(show.mics.size, mic => show.usable_channels(mic))
  band = Channels { runs: usable.flat_map(each => each.runs) }.bounds()
  is_live = List.filled_by(show.mics.size, mic => show.scenes.map(scene => scene.live.has(mic)))
  scenes = List.filled_by(show.scenes.size, scene => scene)
  Solver {
    bounds: usable.map(each => each.bounds()),
    usable,
    scenes_of: is_live.map(is_in => scenes.filter(scene => is_in[scene])),
    is_live,
    equations: Equations(band, show.distances),
  }
}

// Returns what the microphones in `others` rule out for `mic`, which is skipped if it's among them.
pub fn Solver.exclusions(
  edit self,
  mic: MicId,
  others: [MicId],
  settings: [Hz],
) -> List<Exclusion> {
  placed = others.filter(other => other != mic)
  var found = List<Exclusion>()
  for at, newest in placed {
    @add_exclusions(mic, newest, placed[..at], settings, edit found)
  }

  found
}

// Adds what's ruled out for `mic` once `newest` joins the microphones in `earlier`.
pub fn Solver.add_exclusions(
  edit self,
  mic: MicId,
  newest: MicId,
  earlier: [MicId],
  settings: [Hz],
  edit found: List<Exclusion>,
) {
  pair_scenes = @scenes_of[mic].filter(scene => @is_live[newest][scene])
  @work += 1 + @scenes_of[mic].size
  if pair_scenes.is_empty() { return }
  found_before = found.size
  bounds = @bounds[mic]
  @equations.solve_two(settings[newest], bounds, edit found)

  for at, second in earlier {
    trio_scenes = pair_scenes.filter(scene => @is_live[second][scene])
    @work += 1 + pair_scenes.size
    if trio_scenes.is_empty() { continue }
    @work += at
    @equations.solve_three(settings[newest], settings[second], bounds, edit found)

    for third in earlier[..at] {
      if trio_scenes.any(scene => @is_live[third][scene]) {
        @equations.solve_four(
          settings[newest],
          settings[second],
          settings[third],
          bounds,
          edit found,
        )
      }
    }
  }

  @work += work_per_exclusion * (found.size - found_before)
}

// Every caller goes on to sort the exclusions, which takes longer than finding them.
const work_per_exclusion = 8

// Returns the channels that `mic` can use with no clash, while `others` keep their settings.
pub fn Solver.free_channels(edit self, mic: MicId, others: [MicId], settings: [Hz]) -> Channels {
  spans = @exclusions(mic, others, settings).map(exclusion => exclusion.span)
  @usable[mic].without(spans)
}
