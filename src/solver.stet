// Solves for the channels that each combination rules out.
//
// A clash is |w × x + rest| < distance, where x is one microphone's frequency, w is its weight, and
// rest is the weighted sum of the others. Once the others are set, that's one span of x.

import ./channels { Channels }
import ./frequency { Hz, Span }
import ./mix { Distances, Mix }
import ./show { MicId, Show }

type OwnWeight = Int where 1 <= it <= 3
type Rest = Int where -(1 << 60) <= it <= 1 << 60

// Returns the values of x that bring weight × x + rest closer to 0 than `distance`.
fn solve(weight: OwnWeight, rest: Rest, distance: Hz) -> Span {
  claim every x: Hz { result.has(x) == (-distance < weight * x + rest < distance) }

  Span {
    low: (-distance - rest).floor_div(weight) + 1,
    high: (distance - rest).ceil_div(weight) - 1,
  }
}

// A mix with its victim moved to the same side, as one of its microphones sees it. `others` has the
// weights of up to three more microphones, and then zeros.
type Equation { mix: Mix, distance: Hz, own: OwnWeight, others: [Int; 3] }

// Returns the different equations that the mixes give when a microphone meets `other_count` others,
// with each of them in every role.
fn equations_for(other_count: Int, distances: Distances, band: Span) -> List<Equation> {
  var equations = List<Equation>()
  for mix in Mix.all {
    distance = distances.get(mix)
    sources: List<Int> = [mix.a, mix.b, mix.c].filter(weight => weight != 0).map(w => Int(w))
    if distance == 0 or sources.size != other_count { continue }

    // The victim has the weight 1 for a ghost whose sum is negative.
    for weights in orderings(sources + [-1]) + orderings(sources + [1]) {
      if not can_cancel(weights, band, distance) { continue }
      sign = weights[0].sign()
      var others = [0; 3]
      for at, weight in weights[1..] { others[at] = sign * weight }
      equations.push_unique(Equation { mix, distance, own: sign * weights[0], others })
    }
  }

  equations
}

fn orderings(items: [Int]) -> List<List<Int>> {
  if items.is_empty() { return [[]] }
  var all = List<List<Int>>()
  for at, first in items {
    for rest in orderings(items[..at] + items[at + 1..]) { all.push([first] + rest) }
  }

  all
}

// Says whether frequencies in `band` could bring a weighted sum near 0. In a show that's all on
// UHF, most equations can't, and leaving them out saves time.
fn can_cancel(weights: [Int], band: Span, distance: Hz) -> Bool {
  least = weights.sum(weight => min(weight * band.low, weight * band.high))
  most = weights.sum(weight => max(weight * band.low, weight * band.high))
  least < distance and most > -distance
}

// The frequencies that one combination rules out.
pub data Exclusion { span: Span, mix: Mix }

pub type Solver {
  pub readonly usable: List<Channels>,  // for each microphone
  bounds: List<Span>,                   // of each microphone's usable channels
  scenes_of: List<List<Int>>,           // for each microphone
  is_live: List<List<Bool>>,            // for each microphone, and then each scene
  with_one: List<Equation>,
  with_two: List<Equation>,
  with_three: List<Equation>,

  // Roughly how many steps have been taken. The searches stop by this and not by the clock, so that
  // a show gets the same plan on a fast machine and a slow one.
  pub work: Int = 0,
}

// Every microphone has to have a usable channel.
pub fn Solver.new(show: Show) -> Solver {
  usable = List.filled_by(show.mics.size, mic => show.usable_channels(mic))
  band = Channels { runs: usable.flat_map(each => each.runs) }.bounds()
  is_live = List.filled_by(show.mics.size, mic => show.scenes.map(scene => scene.live.has(mic)))
  scenes = List.filled_by(show.scenes.size, scene => scene)
  Solver {
    bounds: usable.map(each => each.bounds()),
    usable,
    scenes_of: is_live.map(is_in => scenes.filter(scene => is_in[scene])),
    is_live,
    with_one: equations_for(1, show.distances, band),
    with_two: equations_for(2, show.distances, band),
    with_three: equations_for(3, show.distances, band),
  }
}

// Returns what the microphones in `others` rule out for `mic`, which is skipped if it's among them.
pub fn Solver.exclusions(
  edit self,
  mic: MicId,
  others: [MicId],
  settings: [Hz],
) -> List<Exclusion> {
  placed = others.filter(other => other != mic)
  var found = List<Exclusion>()
  for at, newest in placed {
    @add_exclusions(mic, newest, placed[..at], settings, edit found)
  }

  found
}

// Adds what's ruled out for `mic` once `newest` joins the microphones in `earlier`.
pub fn Solver.add_exclusions(
  edit self,
  mic: MicId,
  newest: MicId,
  earlier: [MicId],
  settings: [Hz],
  edit found: List<Exclusion>,
) {
  pair_scenes = @scenes_of[mic].filter(scene => @is_live[newest][scene])
  @work += 1 + @scenes_of[mic].size
  if pair_scenes.is_empty() { return }
  found_before = found.size
  bounds = @bounds[mic]
  solve_all(@with_one, [settings[newest], 0, 0], bounds, edit found)

  for at, second in earlier {
    trio_scenes = pair_scenes.filter(scene => @is_live[second][scene])
    @work += 1 + pair_scenes.size
    if trio_scenes.is_empty() { continue }
    @work += at
    solve_all(@with_two, [settings[newest], settings[second], 0], bounds, edit found)

    for third in earlier[..at] {
      if trio_scenes.any(scene => @is_live[third][scene]) {
        solve_all(
          @with_three,
          [settings[newest], settings[second], settings[third]],
          bounds,
          edit found,
        )
      }
    }
  }

  @work += work_per_exclusion * (found.size - found_before)
}

// Every caller goes on to sort the exclusions, which takes longer than finding them.
const work_per_exclusion = 8

fn solve_all(equations: [Equation], others: [Hz; 3], bounds: Span, edit found: List<Exclusion>) {
  for equation in equations {
    weights = equation.others
    rest = weights[0] * others[0] + weights[1] * others[1] + weights[2] * others[2]
    span = solve(equation.own, rest, equation.distance)
    if max(span.low, bounds.low) <= min(span.high, bounds.high) {
      found.push(Exclusion { span, mix: equation.mix })
    }
  }
}

// Returns the channels that `mic` can use with no clash, while `others` keep their settings.
pub fn Solver.free_channels(edit self, mic: MicId, others: [MicId], settings: [Hz]) -> Channels {
  spans = @exclusions(mic, others, settings).map(exclusion => exclusion.span)
  @usable[mic].without(spans)
}
