// The algebra that the search rests on.
//
// A clash is |w × x + rest| < distance, where x is one microphone's frequency, w is its weight, and
// rest is the weighted sum of the others. Once the others are set, that's one span of x.

import ./clashes { four_are_clear, three_are_clear, two_are_clear }
import ./frequency { Hz, Span }
import ./mix { Distances, Mix, Weight }

type OwnWeight = Int where 1 <= it <= 3
type Rest = Int where -(1 << 60) <= it <= 1 << 60

// Returns the values of x that bring weight × x + rest closer to 0 than `distance`.
fn solve(weight: OwnWeight, rest: Rest, distance: Hz) -> Span {
  claim every x: Hz { result.has(x) == (-distance < weight * x + rest < distance) }

  Span {
    low: (-distance - rest).floor_div(weight) + 1,
    high: (distance - rest).ceil_div(weight) - 1,
  }
}

// A mix with its victim moved to the same side, as one of its microphones sees it. `p`, `q` and `r`
// are the weights of up to three more microphones, and then zeros.
type Equation { mix: Mix, own: OwnWeight, p: Weight, q: Weight, r: Weight }

spec fn Equation.is_clash(self, x: Hz, p: Hz, q: Hz, r: Hz, d: Distances) -> Bool {
  -d.get(@mix) < @own * x + @p * p + @q * q + @r * r < d.get(@mix)
}

spec fn any_clash(equations: [Equation], x: Hz, p: Hz, q: Hz, r: Hz, d: Distances) -> Bool {
  any equation in equations { equation.is_clash(x, p, q, r, d) }
}

const all_with_one: List<Equation> = equations_for(1)
const all_with_two: List<Equation> = equations_for(2)
const all_with_three: List<Equation> = equations_for(3)

// The equations find every clash that a clean plan rules out, and no others.
proof fn equations_are_exact(x: Hz, p: Hz, q: Hz, r: Hz, d: Distances) {
  claim any_clash(all_with_one, x, p, p, p, d) != two_are_clear(x, p, d)
  claim any_clash(all_with_two, x, p, q, q, d) != three_are_clear(x, p, q, d)
  claim any_clash(all_with_three, x, p, q, r, d) != four_are_clear(x, p, q, r, d)
}

// Returns the different equations that the mixes give when a microphone meets `other_count` others,
// with each of them in every role.
fn equations_for(other_count: Int) -> List<Equation> {
  var equations = List<Equation>()
  for mix in Mix.all {
    sources: List<Int> = [mix.a, mix.b, mix.c].filter(weight => weight != 0).map(w => Int(w))
    if sources.size != other_count { continue }

    // The victim has the weight 1 for a ghost whose sum is negative.
    for weights in orderings(sources + [-1]) + orderings(sources + [1]) {
      w = weights.map(weight => weights[0].sign() * weight) + [0, 0]
      equations.push_unique(Equation { mix, own: w[0], p: w[1], q: w[2], r: w[3] })
    }
  }

  equations
}

fn orderings(items: [Int]) -> List<List<Int>> {
  if items.is_empty() { return [[]] }
  var all = List<List<Int>>()
  for at, first in items {
    for rest in orderings(items[..at] + items[at + 1..]) { all.push([first] + rest) }
  }

  all
}

// Leaves out the equations that no frequencies in `band` could make clash. In a show that's all on
// UHF that's many of them, and it saves time.
fn possible_in(band: Span, equations: [Equation], distances: Distances) -> List<Equation> {
  claim find_the_same(result, equations, band, distances)

  equations.filter(equation => equation.can_clash(band, distances))
}

spec fn find_the_same(kept: [Equation], all: [Equation], band: Span, d: Distances) -> Bool {
  every x: Hz, p: Hz, q: Hz, r: Hz {
    if band.has(x) and band.has(p) and band.has(q) and band.has(r) {
      any_clash(kept, x, p, q, r, d) == any_clash(all, x, p, q, r, d)
    }
  }
}

fn Equation.can_clash(self, band: Span, distances: Distances) -> Bool {
  claim every x: Hz, p: Hz, q: Hz, r: Hz {
    if not result and band.has(x) and band.has(p) and band.has(q) and band.has(r) {
      not @is_clash(x, p, q, r, distances)
    }
  }

  distance = distances.get(@mix)
  weights: [Int; 4] = [@own, @p, @q, @r]
  least = weights.sum(weight => min(weight * band.low, weight * band.high))
  most = weights.sum(weight => max(weight * band.low, weight * band.high))
  distance > 0 and least < distance and most > -distance
}

// The frequencies that one combination rules out.
pub data Exclusion { span: Span, mix: Mix }

pub spec fn rule_out(exclusions: [Exclusion], x: Hz) -> Bool {
  any exclusion in exclusions { exclusion.span.has(x) }
}

// The equations that matter to a show whose channels are all in `band`.
pub type Equations {
  pub readonly band: Span,
  pub readonly distances: Distances,
  with_one: List<Equation>,
  with_two: List<Equation>,
  with_three: List<Equation>,
}
  claim find_the_same(@with_one, all_with_one, @band, @distances)
  claim find_the_same(@with_two, all_with_two, @band, @distances)
  claim find_the_same(@with_three, all_with_three, @band, @distances)

pub fn Equations.new(band: Span, distances: Distances) -> Equations {
  claim result.band == band and result.distances == distances

  Equations {
    band,
    distances,
    with_one: possible_in(band, all_with_one, distances),
    with_two: possible_in(band, all_with_two, distances),
    with_three: possible_in(band, all_with_three, distances),
  }
}

// Adds the frequencies within `bounds` that would clash with a microphone on p.
pub fn Equations.solve_two(self, p: Hz, bounds: Span, edit found: List<Exclusion>) {
  claim every x: Hz {
    if bounds.has(x) and @band.has(x) and @band.has(p) {
      rule_out(found, x) == (rule_out(old found, x) or not two_are_clear(x, p, @distances))
    }
  } by {
    equations_are_exact(x, p, p, p, @distances)
  }

  solve_all(@with_one, p, p, p, @distances, bounds, edit found)
}

// Adds those that would be in a clash with both p and q.
pub fn Equations.solve_three(self, p: Hz, q: Hz, bounds: Span, edit found: List<Exclusion>) {
  claim every x: Hz {
    if bounds.has(x) and @band.has(x) and @band.has(p) and @band.has(q) {
      rule_out(found, x) == (rule_out(old found, x) or not three_are_clear(x, p, q, @distances))
    }
  } by {
    equations_are_exact(x, p, q, q, @distances)
  }

  solve_all(@with_two, p, q, q, @distances, bounds, edit found)
}

// Adds those that would be in a clash with all of p, q and r.
pub fn Equations.solve_four(self, p: Hz, q: Hz, r: Hz, bounds: Span, edit found: List<Exclusion>) {
  claim every x: Hz {
    if bounds.has(x) and @band.has(x) and @band.has(p) and @band.has(q) and @band.has(r) {
      rule_out(found, x) == (rule_out(old found, x) or not four_are_clear(x, p, q, r, @distances))
    }
  } by {
    equations_are_exact(x, p, q, r, @distances)
  }

  solve_all(@with_three, p, q, r, @distances, bounds, edit found)
}

fn solve_all(
  equations: [Equation],
  p: Hz,
  q: Hz,
  r: Hz,
  distances: Distances,
  bounds: Span,
  edit found: List<Exclusion>,
) {
  claim every x: Hz {
    if bounds.has(x) {
      rule_out(found, x) == (rule_out(old found, x) or any_clash(equations, x, p, q, r, distances))
    }
  }

  for equation in equations {
    rest = equation.p * p + equation.q * q + equation.r * r
    span = solve(equation.own, rest, distances.get(equation.mix))
    if max(span.low, bounds.low) <= min(span.high, bounds.high) {
      found.push(Exclusion { span, mix: equation.mix })
    }
  }
}
