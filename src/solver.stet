// Solves for the channels that each combination rules out.

import ./channels { Channels }
import ./equations { Equations, Exclusion, rule_out }
import ./fitting { fits, fits_newest, fits_trio }
import ./frequency { Hz, Span }
import ./mic_lists { are_different }
import ./show { MicId, Show }

pub type Solver {
  pub readonly show: ProofOnly<Show>,
  pub readonly usable: List<Channels>,  // for each microphone
  pub readonly lowest: List<Hz>,        // of each microphone's usable channels
  pub readonly movable: List<MicId>,    // those that have more than one. The rest are stuck.
  bounds: List<Span>,                   // of each microphone's usable channels
  scenes_of: List<List<Int>>,           // for each microphone
  is_live: List<List<Bool>>,            // for each microphone, and then each scene
  equations: Equations,

  // Roughly how many steps have been taken. The searches stop by this and not by the clock, so that
  // a show gets the same plan on a fast machine and a slow one.
  pub work: Int = 0,
}
  // Everything that it keeps is true of the show.
  claim @usable.size == @show.mics.size and @bounds.size == @show.mics.size
  claim @scenes_of.size == @show.mics.size and @is_live.size == @show.mics.size
  claim @show.allows_all(@lowest) and are_different(@movable)
  claim every mic in @movable { mic < @show.mics.size }
  claim every mic in 0..@lowest.size {
    @movable.has(mic) or every x: Hz { not @show.allows(mic, x) or x == @lowest[mic] }
  }
  claim @equations.distances == @show.distances
  claim every mic in 0..@usable.size {
    every x: Hz { @usable[mic].has(x) == @show.allows(mic, x) }
  }
  claim every mic in 0..@usable.size {
    every x: Hz {
      if @usable[mic].has(x) { @bounds[mic].has(x) and @equations.band.has(x) }
    }
  }
  claim every mic, is_in in @is_live {
    is_in.size == @show.scenes.size
      and every at, scene in @show.scenes { is_in[at] == scene.live.has(mic) }
  }
  claim every mic, scenes in @scenes_of {
    every at: Int {
      scenes.has(at) == (0 <= at < @show.scenes.size and @show.scenes[at].live.has(mic))
    }
  }

// Every microphone has to have a usable channel.
pub fn Solver.new(show: Show) -> Solver {
  claim result.show == show

  usable = List.filled_by(show.mics.size, mic => show.usable_channels(mic))
  ends = usable.map(each => each.ends())
  band = Channels { runs: usable.flat_map(each => each.runs) }.bounds()
  is_live = List.filled_by(show.mics.size, mic => show.scenes.map(scene => scene.live.has(mic)))
  scenes = List.filled_by(show.scenes.size, scene => scene)
  Solver {
    show: proof_only(show),
    bounds: usable.map(each => each.bounds()),
    usable,
    lowest: ends.map(each => each.low),
    movable: show.mic_ids().filter(mic => ends[mic].low < ends[mic].high),
    scenes_of: is_live.map(is_in => scenes.filter(scene => is_in[scene])),
    is_live,
    equations: Equations(band, show.distances),
  }
}

pub fn Solver.stuck_mics(self) -> List<MicId> {
  claim every mic: MicId {
    result.has(mic) == (mic < @usable.size and not @movable.has(mic))
  }

  everyone: List<MicId> = List.filled_by(@usable.size, mic => mic)
  everyone.filter(mic => not @movable.has(mic))
}

// Returns what the microphones in `others` rule out for `mic`, which is skipped if it's among them.
pub fn Solver.exclusions(
  edit self,
  mic: MicId,
  others: [MicId],
  settings: [Hz],
) -> List<Exclusion> {
  proved require mic < @usable.size, @show.allows_each(others, settings)
  claim @show == old @show
  claim every x: Hz {
    if @show.allows(mic, x) {
      rule_out(result, x) != fits(@show, mic, x, others.filter(other => other != mic), settings)
    }
  }

  placed = others.filter(other => other != mic)
  var found = List<Exclusion>()
  for at, newest in placed {
    invariant @show == old @show
    invariant every x: Hz {
      if @show.allows(mic, x) {
        rule_out(found, x) != fits(@show, mic, x, placed[..at], settings)
      }
    }

    @add_exclusions(mic, newest, placed[..at], settings, edit found)
  }

  found
}

// Adds what's ruled out for `mic` once `newest` joins the microphones in `earlier`.
pub fn Solver.add_exclusions(
  edit self,
  mic: MicId,
  newest: MicId,
  earlier: [MicId],
  settings: [Hz],
  edit found: List<Exclusion>,
) {
  proved require mic < @usable.size,
    @show.allows_each([newest], settings),
    @show.allows_each(earlier, settings)
  claim @show == old @show
  claim every x: Hz {
    if @show.allows(mic, x) {
      rule_out(found, x)
        == (rule_out(old found, x) or not fits_newest(@show, mic, x, newest, earlier, settings))
    }
  }

  pair_scenes = @scenes_of[mic].filter(scene => @is_live[newest][scene])
  prove are_scenes_with(@show, pair_scenes, mic, newest, newest)
  @work += 1 + @scenes_of[mic].size
  if pair_scenes.is_empty() { return }

  prove @show.has_together(mic, newest, newest, newest) by { prove pair_scenes.has(pair_scenes[0]) }
  found_before = found.size
  @equations.solve_two(settings[newest], @bounds[mic], edit found)

  for at, second in earlier {
    invariant every x: Hz {
      if @show.allows(mic, x) {
        rule_out(found, x)
          == (rule_out(old found, x)
            or not fits_newest(@show, mic, x, newest, earlier[..at], settings))
      }
    }

    trio_scenes = pair_scenes.filter(scene => @is_live[second][scene])
    prove are_scenes_with(@show, trio_scenes, mic, newest, second)
    @work += 1 + pair_scenes.size
    if not trio_scenes.is_empty() { @work += at }
    @add_for_trio(mic, newest, second, trio_scenes, earlier[..at], settings, edit found)
  }

  @work += work_per_exclusion * (found.size - found_before)
}

// Adds what's ruled out for `mic` by p and q together, and by those two with each of `earlier`.
fn Solver.add_for_trio(
  self,
  mic: MicId,
  p: MicId,
  q: MicId,
  trio_scenes: [Int],
  earlier: [MicId],
  settings: [Hz],
  edit found: List<Exclusion>,
) {
  proved require mic < @usable.size,
    @show.allows_each([p, q], settings),
    @show.allows_each(earlier, settings)
  proved require are_scenes_with(@show, trio_scenes, mic, p, q)
  claim every x: Hz {
    if @show.allows(mic, x) {
      rule_out(found, x)
        == (rule_out(old found, x) or not fits_trio(@show, mic, x, p, q, earlier, settings))
    }
  }

  if trio_scenes.is_empty() { return }
  prove @show.has_together(mic, p, q, q) by { prove trio_scenes.has(trio_scenes[0]) }
  bounds = @bounds[mic]
  @equations.solve_three(settings[p], settings[q], bounds, edit found)
  for at, r in earlier {
    invariant every x: Hz {
      if @show.allows(mic, x) {
        rule_out(found, x)
          == (rule_out(old found, x) or not fits_trio(@show, mic, x, p, q, earlier[..at], settings))
      }
    }

    prove trio_scenes.any(scene => @is_live[r][scene]) == @show.has_together(mic, p, q, r)
    if trio_scenes.any(scene => @is_live[r][scene]) {
      @equations.solve_four(settings[p], settings[q], settings[r], bounds, edit found)
    }
  }
}

spec fn are_scenes_with(show: Show, scenes: [Int], a: MicId, b: MicId, c: MicId) -> Bool {
  (every at in scenes { 0 <= at < show.scenes.size }) and every at, scene in show.scenes {
    scenes.has(at) == (scene.live.has(a) and scene.live.has(b) and scene.live.has(c))
  }
}

// Every caller goes on to sort the exclusions, which takes longer than finding them.
const work_per_exclusion = 8

// Returns the channels that `mic` can use with no clash, while `others` keep their settings.
pub fn Solver.free_channels(edit self, mic: MicId, others: [MicId], settings: [Hz]) -> Channels {
  proved require mic < @usable.size, @show.allows_each(others, settings)
  claim @show == old @show
  claim every x: Hz {
    result.has(x)
      == (@show.allows(mic, x)
        and fits(@show, mic, x, others.filter(other => other != mic), settings))
  }

  spans = @exclusions(mic, others, settings).map(exclusion => exclusion.span)
  @usable[mic].without(spans)
}
